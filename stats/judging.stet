// Judges whether the clock really timed a finished comparison, since a candidate's work can vanish
// after calibration. That decides whether there's a report, and which costs a check may trust.
//
// A name that ends in `_spec` is what the claims hold the code of that name to, so the two mustn't
// share any code.

import ../plan/measurement { Measurement }
import ./report { Confidence, Report }

// Why there's no report, and which candidate is at fault.
pub data Refusal { flaw: Flaw, name: Text }
pub type Flaw = unmeasurable | disturbed

// Works out a report without a check, unless the clock couldn't time a candidate well enough.
pub fn timed_report(names: [Text], measured: Measurement, confidence: Confidence) -> Report
    fails Refusal {
  proved require names.size == measured.plan.sizes.size
  proved require measured.is_finished() and measured.plan.blocks >= 2

  if measured.too_brief.find(true) is some(candidate) {
    fail Refusal { flaw: :unmeasurable, name: names[candidate] }
  }

  found = report.analyze(names, measured, confidence)
  flaws = List.filled_by(names.size, candidate => flaw_in_win(found, measured, candidate))

  // Running again won't cure an unmeasurable candidate, so it's named first.
  if flaws.find(:unmeasurable) is some(candidate) {
    fail Refusal { flaw: :unmeasurable, name: names[candidate] }
  }

  if flaws.find(:disturbed) is some(candidate) {
    fail Refusal { flaw: :disturbed, name: names[candidate] }
  }

  found
}

// Says what's wrong, if the candidate beats another with a cost that's too small for the clock, or
// only noise. That's how work that has vanished looks, if a noisy overhead keeps its batches from
// reading alike. But if its work showed steadily, then a pause or a rare slow call has swamped it.
fn flaw_in_win(found: Report, measured: Measurement, candidate: Size) -> Flaw? {
  proved require found.names.size == measured.plan.sizes.size and candidate < found.names.size

  claim (result is not none) == is_untimed_winner(found, measured, candidate)
  claim if result is some(flaw) {
    (flaw is :disturbed) == run_shows_work_spec(measured, candidate)
  }

  claim if result is none and measured.plan.resolution_ns >= 1 {
    if wins_a_pair(found, candidate) { found.costs_ns[candidate].value > 0.0 }
  }

  if is_timed(found, measured, candidate) { return none }
  for other in 0..found.names.size {
    if found.verdict_between(candidate, other) == :winner(candidate)
        or found.verdict_between(other, candidate) == :winner(candidate) {
      return if run_shows_work(measured, candidate) { :disturbed } else { :unmeasurable }
    }
  }

  none
}

// Whether the candidate's cost is neither too small for the clock nor only noise.
pub fn is_timed(found: Report, measured: Measurement, candidate: Size) -> Bool {
  proved require found.names.size == measured.plan.sizes.size and candidate < found.names.size

  claim result == is_timed_spec(found, measured, candidate)

  // Stalls can stretch a sound cost's range down to 0, but they seldom hide a block's work.
  cost = found.costs_ns[candidate]
  cost.value >= measured.plan.least_cost_ns(candidate)
    and (cost.low > 0.0 or run_shows_work(measured, candidate))
}

// Whether the candidate's cost puts its long batches ten ticks beyond its short ones, and isn't
// only noise: its range excludes 0, or its work showed in over three quarters of the blocks.
pub spec fn is_timed_spec(found: Report, measured: Measurement, candidate: Size) -> Bool {
  found.costs_ns.get(candidate) is some(cost)
    and measured.plan.sizes.get(candidate) is some(sizes)
    and cost.value >= 10.0 * F64(measured.plan.resolution_ns) / F64(sizes.long - sizes.short)
    and (cost.low > 0.0 or run_shows_work_spec(measured, candidate))
}

// Whether `Readings.block_shows_work` held for the candidate in over three quarters of the blocks.
fn run_shows_work(measured: Measurement, candidate: Size) -> Bool {
  proved require candidate < measured.plan.sizes.size

  4 * measured.blocks_showing_work[candidate] > 3 * measured.plan.blocks
}

pub spec fn run_shows_work_spec(measured: Measurement, candidate: Size) -> Bool {
  measured.blocks_showing_work.get(candidate) is some(count)
    and 4 * count > 3 * measured.plan.blocks
}

pub spec fn is_untimed_winner(found: Report, measured: Measurement, candidate: Size) -> Bool {
  wins_a_pair(found, candidate) and not is_timed_spec(found, measured, candidate)
}

spec fn wins_a_pair(found: Report, candidate: Size) -> Bool {
  candidate < found.names.size and any other in 0..found.names.size {
    found.verdict_between(candidate, other) == :winner(candidate)
      or found.verdict_between(other, candidate) == :winner(candidate)
  }
}
