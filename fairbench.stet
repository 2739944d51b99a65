// Directs a fair timing comparison. It says which candidate to run next and how many times, takes
// the elapsed readings, and then says which is faster, or that the evidence is insufficient.
//
//     var comparison = fairbench.Comparison.new(["old", "new"], resolution_ns: 100)
//     while comparison.next() is some(batch) {
//       comparison.record(batch, time_calls(batch.candidate, batch.calls))
//     }
//
//     verdict = comparison.report().verdict()
//
// With `Options.baseline`, the report also has a check that a build can pass or fail on. To fit a
// time limit, read `block_forecast_ns` when calibration ends, and call `set_blocks`.
//
// It runs nothing and reads no clock itself. All times are in nanoseconds.

pub module

import ./plan/batches { Plan }
import ./plan/calibration { Calibrated, Calibration, Sizes }
import ./plan/forecast
import ./plan/measurement { Measurement }
import ./plan/schedule
import ./plan/sharing
import ./stats/check
import ./stats/estimate
import ./stats/guarantees
import ./stats/judging
import ./stats/report

pub type Check = check.Check
pub type Estimate = estimate.Estimate
pub type Finding = check.Finding
pub type Outcome = check.Outcome
pub type Place = batches.Place
pub type Report = report.Report
pub type Verdict = report.Verdict

// Calibration makes a long batch outlast a short one by at least this many of the clock's ticks.
const min_ticks = 100

// With a baseline, the margin's share of that time also has to span this many ticks. Otherwise the
// ticks alone could outweigh the margin, however many blocks were run.
const ticks_per_margin = 20.0

// The length of the clock's tick, in nanoseconds. It's safe to overstate it.
pub type Resolution = Int where 1 <= it <= Int.max_value() / min_ticks

// It takes two blocks to see how much they vary.
pub type BlockCount = Size where it >= 2
pub type CallLimit = calibration.CallLimit
pub type Confidence = report.Confidence
pub type Margin = check.Margin
pub type Nanoseconds = calibration.Nanoseconds

pub data Options {
  // How many blocks of rounds to measure. Four times as many about halves the effect of noise.
  blocks: BlockCount = 30,

  // How likely it should be that the ranges of all the ratios hold, and likewise of all the costs.
  confidence: Confidence = 0.95,

  // How much longer a long batch has to take than a short one, if the clock doesn't need more.
  min_batch_ns: Nanoseconds = 2_000_000,

  // The most calls that a batch may have.
  max_calls: CallLimit = 1 << 40,

  // Decides the order of the rounds within each block, and their extra calls.
  seed: Int = 0,

  // The name of a candidate to check the others against.
  baseline: Text? = none,

  // By what fraction a candidate may be slower than the baseline. It has no effect without one.
  margin: Margin = 0.05,
}

// A request to call one candidate `calls` times in a row, and to time them together.
pub data Batch {
  // How many batches came before this one.
  number: Size,

  // An index into the comparison's names.
  candidate: Size,
  calls: Int,

  // Where it falls in the measured rounds, or none if it's for calibration.
  place: Place?,
}

pub type SetupError =
  | too_few_candidates
  | duplicate_name(Text)
  | too_many_rounds
  | unknown_baseline(Text)
  | margin_too_fine

pub type BlocksError = too_many_rounds | already_measuring
pub type RecordError = unexpected_batch | negative_reading(Int)
pub type ReportError = unfinished | unmeasurable(Text) | disturbed(Text)

SetupError is Shown {
  fn text(self) -> LogLine {
    match self {
      :too_few_candidates => "a comparison needs at least two candidates"
      :duplicate_name(name) => "two candidates are named {name}"
      :too_many_rounds => "Options.blocks asks for more rounds than an Int can count"
      :unknown_baseline(name) => "{name} is Options.baseline, but no candidate has that name"
      :margin_too_fine =>
        "on this clock, Options.margin needs batches of more nanoseconds than an Int can count"
    }
  }
}

BlocksError is Shown {
  fn text(self) -> LogLine {
    match self {
      :too_many_rounds => SetupError.too_many_rounds.text()
      :already_measuring => "the blocks can't change once a measured batch has been recorded, or the number of rounds could depend on who is ahead"
    }
  }
}

RecordError is Shown {
  fn text(self) -> LogLine {
    match self {
      :unexpected_batch => "the comparison isn't waiting for that batch"
      :negative_reading(elapsed_ns) => "a batch can't take {elapsed_ns} ns"
    }
  }
}

ReportError is Shown {
  fn text(self) -> LogLine {
    match self {
      :unfinished => "the planned rounds haven't all been run"
      :unmeasurable(name) => "{name} is too fast or too uneven to time within Options.max_calls, or became so after calibration. Raise that limit if you set one, and check that its work isn't optimized away"
      :disturbed(name) => {
        quoted: LogLine = "{name}"  // A plain word is only quoted at the start of a line.
        "the timing of {quoted} was swamped by a pause, other noise or its own rare slow calls. Run the comparison again, and if this comes back, raise Options.blocks or Options.min_batch_ns"
      }
    }
  }
}

// Candidates are calibrated one at a time, and `settled` has those that are done.
data Calibrating { settled: List<Calibrated>, current: Calibration }

type Stage = calibrating(Calibrating) | measuring(Measurement) | unmeasurable(Text)

// Whether a measured reading has been recorded, so that the caller may know who is ahead.
spec fn Stage.has_measured(self) -> Bool {
  self is :measuring(measured)
    and measured.place.block + measured.place.round + measured.place.position > 0
}

pub type Comparison {
  pub readonly names: List<Text>,

  // How many rounds will be measured. A round has one batch of each candidate.
  pub readonly planned_rounds: Int,

  // How long one block should take, going by calibration. It's no promise. It's none until every
  // candidate is calibrated, or if an Int can't count it.
  pub readonly block_forecast_ns: Nanoseconds?,
  resolution_ns: Resolution,
  options: Options,

  // The index of the candidate that the options name.
  baseline: Size?,

  // How much longer calibration makes a long batch than a short one.
  target_ns: Nanoseconds,
  recorded: Size,
  stage: Stage,
}
  claim @names.size >= 2
  claim @planned_rounds == @options.blocks * schedule.rounds_per_block(@names.size)
  claim (@baseline is none) == (@options.baseline is none)
  claim if @baseline is some(index) { index < @names.size and @options.baseline == @names[index] }
  claim is_target(@target_ns, @resolution_ns, @options)
  claim if @stage is :calibrating(state) {
    state.settled.size < @names.size
      and (every own in state.settled { own.sizes.long <= @options.max_calls })
      and state.current.target_ns == @target_ns
      and state.current.max_calls == @options.max_calls
  }
  claim if @stage is :measuring(measured) {
    measured.plan.sizes.size == @names.size
      and measured.plan.blocks == @options.blocks
      and measured.plan.seed == @options.seed
      and measured.plan.resolution_ns == @resolution_ns
      and measured.plan.max_calls == @options.max_calls
      and measured.plan.target_ticks == @target_ns / @resolution_ns
  }

  // Batches that were always the same size could stay in step with a candidate's periodic work.
  claim if @stage is :measuring(measured) {
    every sizes in measured.plan.sizes { measured.plan.can_vary(sizes) }
  }

  // Nothing can cut the rounds short or add to them once a candidate could be seen to be ahead.
  claim every method {
    if (old @stage).has_measured() {
      @stage.has_measured() and @planned_rounds == old @planned_rounds
    }
  }

  // A caller can divide its time by the forecast.
  claim @block_forecast_ns != 0

  // There's no forecast until every candidate is calibrated, and then it stays the same.
  claim if @block_forecast_ns is not none { @stage is :measuring(_) }
  claim every method {
    if old @stage is :measuring(_) {
      @stage is :measuring(_) and @block_forecast_ns == old @block_forecast_ns
    }
  }

pub fn Comparison.new(
  take names: List<Text>,
  resolution_ns: Resolution,
  options: Options = Options {},
) -> Comparison fails SetupError {
  claim if succeeds {
    result.names == old names
      and identical(result.options, options)
      and result.resolution_ns == resolution_ns
      and result.stage is :calibrating(state)
      and state.settled.is_empty()
      and state.current.is_fresh()
  }

  if names.size < 2 { fail :too_few_candidates }
  for index, name in names {
    if names[..index].has(name) { fail :duplicate_name(name) }
  }

  planned_rounds = rounds_in(options.blocks, names.size) else fail :too_many_rounds
  baseline = find_baseline(names, options)
  target_ns = calibration_target(resolution_ns, options) else fail :margin_too_fine
  stage = calibrating([], target_ns, options.max_calls)
  Comparison {
    names,
    planned_rounds,
    block_forecast_ns: none,
    resolution_ns,
    options,
    baseline,
    target_ns,
    recorded: 0,
    stage,
  }
}

// Returns none if there are too many to count.
fn rounds_in(blocks: BlockCount, candidates: schedule.CandidateCount) -> Int? {
  blocks.checked_mul(schedule.rounds_per_block(candidates))
}

fn find_baseline(names: [Text], options: Options) -> Size? fails SetupError {
  name = try options.baseline
  names.find(name) else fail :unknown_baseline(name)
}

// Returns none if the time is too large to count.
fn calibration_target(resolution_ns: Resolution, options: Options) -> Nanoseconds? {
  claim if result is some(target_ns) { is_target(target_ns, resolution_ns, options) }
  claim if options.baseline is none { result is not none }

  var ticks = min_ticks
  if options.baseline is not none {
    ticks = max(ticks, try (ticks_per_margin / options.margin).ceil().to_int())
  }

  max(options.min_batch_ns, try ticks.checked_mul(resolution_ns))
}

// The margin only counts if there's a baseline, and it doesn't matter which candidate that is.
spec fn is_target(target_ns: Int, tick: Int, options: Options) -> Bool {
  usual_ns = max(options.min_batch_ns, 100 * tick)
  if options.baseline is none { return target_ns == usual_ns }
  (20.0 / options.margin).ceil().to_int() is some(ticks)
    and target_ns == max(usual_ns, ticks * tick)
}

// Changes the number of blocks, and keeps the calibration. It's refused once a measured batch has
// been recorded, since stopping early or going on while one candidate looks ahead would name false
// winners. If it fails, nothing has changed.
pub fn Comparison.set_blocks(edit self, blocks: BlockCount) fails BlocksError {
  spec rounds = blocks * schedule.rounds_per_block(old @names.size)

  claim if rounds > Int.max_value() {
    fails :too_many_rounds
  } else if (old @stage).has_measured() and rounds != old @planned_rounds {
    fails :already_measuring
  } else {
    succeeds and @planned_rounds == rounds
  }

  claim if fails or (old @stage).has_measured() { identical(self, old self) }

  planned_rounds = rounds_in(blocks, @names.size) else fail :too_many_rounds
  if blocks == @options.blocks { return }
  if @stage is :measuring(measured) {
    if measured.has_begun() { fail :already_measuring }
    @stage = :measuring(Measurement.new(@plan(copy measured.plan.sizes, blocks)))
  }

  @options.blocks = blocks
  @planned_rounds = planned_rounds
}

// Returns the batch to run now, which stays the same until it's recorded. Returns none when it's
// time to call `report`.
pub fn Comparison.next(self) -> Batch? {
  // The order of the measured batches is the balanced schedule's, which no reading affects.
  claim if result is some(batch) and batch.place is some(place) {
    schedule.block(@names.size, @options.seed, place.block).get(place.round) is some(round)
      and round.order.get(place.position) == batch.candidate
  }

  // A candidate is measured at its planned sizes, plus the round's extra calls.
  claim if result is some(batch) and batch.place is some(place) {
    schedule.block(@names.size, @options.seed, place.block).get(place.round) is some(round)
      and @stage is :measuring(measured)
      and measured.plan.sizes.get(batch.candidate) is some(sizes)
      and batch.calls - measured.plan.added_calls(sizes, round)
        == if round.length is :short { sizes.short } else { sizes.long }
  }

  // Calibration runs the first candidate that has no sizes yet.
  claim if result is some(batch) and @stage is :calibrating(state) {
    batch.candidate == state.settled.size and batch.calls == state.current.calls()
  }

  // A caller can run any batch that it's given.
  claim if result is some(batch) {
    batch.candidate < @names.size and 1 <= batch.calls <= @options.max_calls
  }

  // Once the rounds have begun, nothing else is run between them.
  claim if result is some(batch) {
    if @stage is :measuring(measured) { batch.place == measured.place } else { batch.place is none }
  }

  claim (result is none) == (@completed_rounds() == @planned_rounds or @stage is :unmeasurable(_))

  match @stage {
    :calibrating(state) => Batch {
      number: @recorded,
      candidate: state.settled.size,
      calls: state.current.calls(),
      place: none,
    }
    :measuring(measured) => {
      turn = try measured.next()
      Batch {
        number: @recorded,
        candidate: turn.candidate,
        calls: turn.calls,
        place: measured.place,
      }
    }
    :unmeasurable(_) => none
  }
}

// Takes the time of the whole batch that `next` returned. If it fails, nothing has changed.
pub fn Comparison.record(edit self, batch: Batch, elapsed_ns: Int) fails RecordError {
  claim succeeds == ((old self).next() == batch and elapsed_ns >= 0)
  claim if fails { identical(self, old self) }

  // A batch's number is used up, so it can't be recorded again.
  claim if succeeds {
    batch.number == old @recorded and @recorded == batch.number + 1
  }

  // No reading changes the plan.
  claim @planned_rounds == old @planned_rounds
    and @names == old @names
    and @resolution_ns == old @resolution_ns
    and identical(@options, old @options)

  // A candidate is calibrated by its own readings, which change nothing that's known of another.
  // The measured sizes and the forecast are made from the readings that settled each one, and no
  // others.
  claim if succeeds and old @stage is :calibrating(before) {
    match calibration.with_reading(before.current, elapsed_ns) {
      (current, :unsettled) => @stage is :calibrating(after)
        and after.settled == before.settled
        and identical(after.current, current)
      (_, :settled(own)) => {
        settled = before.settled + [own]
        match @stage {
          :calibrating(after) => after.settled == settled and after.current.is_fresh()
          :measuring(measured) => measured.plan.sizes == sharing.shared_sizes(settled)
            and @block_forecast_ns == forecast.block_ns(settled, measured.plan)
          :unmeasurable(_) => false
        }
      }
      (_, :unmeasurable) => @stage is :unmeasurable(name) and name == @names[batch.candidate]
    }
  }

  // A calibration reading leaves nothing in what the report is made from.
  claim if succeeds and batch.place is none and @stage is :measuring(measured) {
    measured.has_no_readings()
  }

  // A measured one moves on by exactly one place.
  claim if succeeds and batch.place is some(place) {
    @stage is :measuring(measured) and measurement.follows(measured.place, place, @names.size)
  }

  // The measured rounds are given that reading, and nothing else.
  claim if succeeds and old @stage is :measuring(before) {
    @stage is :measuring(after) and identical(after, measurement.with_reading(before, elapsed_ns))
  }

  if @next() != batch { fail :unexpected_batch }
  if elapsed_ns < 0 { fail :negative_reading(elapsed_ns) }
  @recorded += 1
  match edit @stage {
    :calibrating(state) => match state.current.record(elapsed_ns) {
      :unsettled => {}
      :unmeasurable => @stage = :unmeasurable(@names[batch.candidate])
      :settled(own) => {
        settled = state.settled + [own]
        if settled.size < @names.size {
          @stage = calibrating(settled, @target_ns, @options.max_calls)
        } else {
          plan = @plan(sharing.shared_sizes(settled), @options.blocks)
          forecast_ns = forecast.block_ns(settled, plan)
          @stage = :measuring(Measurement.new(plan))
          @block_forecast_ns = forecast_ns
        }
      }
    }
    :measuring(measured) => measured.record(elapsed_ns)
    :unmeasurable(_) => panic("a stopped comparison asks for no batch")
  }
}

fn Comparison.plan(self, take sizes: List<Sizes>, blocks: BlockCount) -> Plan {
  Plan {
    sizes,
    blocks,
    seed: @options.seed,
    resolution_ns: @resolution_ns,
    max_calls: @options.max_calls,
    target_ticks: @target_ns / @resolution_ns,
  }
}

fn calibrating(
  take settled: List<Calibrated>,
  target_ns: Nanoseconds,
  max_calls: CallLimit,
) -> Stage {
  :calibrating(Calibrating { settled, current: Calibration.new(target_ns, max_calls) })
}

// How many of the planned rounds have been run. It's 0 during calibration.
pub fn Comparison.completed_rounds(self) -> Int {
  :measuring(measured) = @stage else return 0
  measured.place.block * schedule.rounds_per_block(@names.size) + measured.place.round
}

// There's no report before the last planned round, since stopping as soon as one candidate looks
// ahead would name false winners.
pub fn Comparison.report(self) -> Report fails ReportError {
  claim if @stage is :unmeasurable(stopped) {
    fails :unmeasurable(name) and name == stopped
  } else {
    (fails :unfinished) == (@completed_rounds() != @planned_rounds)
  }

  // After the last round, it's made from the measured rounds alone. It's refused only if the clock
  // couldn't time a candidate, and the error names one that's at fault.
  claim if @stage is :measuring(measured) and @completed_rounds() == @planned_rounds {
    if report.analyze(@names, measured, @options.confidence) returns found {
      succeeds == guarantees.is_reportable(found, measured)
        and (if succeeds { report.has_same_ranges(result, found) })
        and (if fails :unmeasurable(name) { guarantees.names_unmeasurable(found, measured, name) })
        and (if fails :disturbed(name) { guarantees.names_disturbed(found, measured, name) })
    }
  }

  claim if succeeds { guarantees.has_no_free_winner(result) }

  // It has a check exactly if one was asked for, with that baseline and that margin.
  claim if succeeds { (result.check is none) == (@options.baseline is none) }
  claim if succeeds and result.check is some(checked) {
    @options.baseline == @names[checked.baseline] and identical(checked.margin, @options.margin)
  }

  // The check follows from the report's own ranges.
  claim if succeeds and result.check is some(checked) and @stage is :measuring(measured) {
    guarantees.findings_fit_ranges(result, checked, measured)
  }

  claim if succeeds and result.check is some(checked) and @stage is :measuring(measured) {
    (checked.outcome is :passed) == guarantees.deserves_to_pass(result, checked, measured)
  }

  claim if succeeds and result.check is some(checked) {
    guarantees.findings_fit_verdicts(result, checked)
  }

  // More blocks aren't suggested when a cost is untimed, nor too few to help, nor too many to run.
  claim if succeeds
      and result.check?.suggested_blocks is some(suggested)
      and @stage is :measuring(measured) {
    2 * @options.blocks <= suggested <= 100_000 and guarantees.are_all_timed(result, measured)
  }

  match @stage {
    :measuring(measured) if measured.is_finished() => {
      found = judging.timed_report(@names, measured, @options.confidence) catch refusal {
        match refusal.flaw {
          :unmeasurable => fail :unmeasurable(refusal.name)
          :disturbed => fail :disturbed(refusal.name)
        }
      }

      baseline = @baseline else return found
      timed = List.filled_by(@names.size, candidate => judging.is_timed(found, measured, candidate))
      report.with_check(found, timed, baseline, @options.margin, @options.blocks)
    }
    :calibrating(_) | :measuring(_) => fail :unfinished
    :unmeasurable(name) => fail :unmeasurable(name)
  }
}
