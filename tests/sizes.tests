// Compares candidates whose calls cost more or less by how far into a batch they come. They have no
// one cost, so they can only be compared at the same sizes.

import fairbench { Batch, Comparison, Options }
import ./helpers { drive, ms, old_and_new, overhead_ns, readings_of, tick }

// The time of a batch whose i-th call takes i ns.
fn filling_ns(calls: Int) -> Int { calls * (calls + 1) / 2 }

test "a filling collection that's 60% slower on every call fails the check" {
  var comparison =
    Comparison.new(old_and_new, tick, Options { baseline: "old", seed: each(0..100) })
  _ = drive(edit comparison, batch => {
    overhead_ns + filling_ns(batch.calls) * [10, 16][batch.candidate] / 10
  })

  report = comparison.report()
  expect 1.5 <= report.ratio(1, 0).value <= 1.7 and report.check?.outcome == :failed
}

test "a pause in calibration doesn't set two filling collections apart" {
  misled = List.filled_by(100, seed => seed).count(seed => {
    var comparison = Comparison.new(old_and_new, tick, Options { baseline: "old", seed })
    var seen = 0
    _ = drive(edit comparison, batch => {
      elapsed_ns = overhead_ns + filling_ns(batch.calls)
      if batch.candidate != 1 or batch.calls != 1024 { return elapsed_ns }
      seen += 1
      elapsed_ns + if seen == 2 { 10_000_000 } else { 0 }
    })

    report = comparison.report()
    report.verdict() is :winner(_) or report.check?.outcome == :failed
  })

  expect misled <= 12
}

// How a call's cost goes with its place in a batch.
type Curve = steady | filling | warming | spilling

fn Curve.time_ns(self, calls: Int) -> Int {
  match self {
    :steady => 100 * calls
    :filling => filling_ns(calls)
    :warming => 100 * calls + 200 * min(calls, 10_000)
    :spilling => 100 * calls + 200 * max(calls - 10_000, 0)
  }
}

// A multiple of a curve's time, and which of a candidate's batches is paused for 10 ms.
data Candidate { percent: Percent, paused_batch: u8 }
type Percent = Int where 25 <= it <= 1600
type Target = Int where 100_000 <= it <= 5_000_000
type Limit = Int where 1000 <= it <= 1 << 20

// What a caller can tell of a candidate from its last ten readings in calibration.
data Settled { short: Int, call_ns: F64 }

fn settled(readings: [(Batch, Int)], candidate: Size) -> Settled {
  own = readings.filter(((batch, _)) => batch.candidate == candidate and batch.place is none)
  last = own.last_items(10)
  Settled {
    short: last[0].0.calls,
    call_ns: F64(last.sum(((_, ns)) => ns)) / F64(last.sum(((batch, _)) => batch.calls)),
  }
}

fn are_alike(a: Settled, b: Settled) -> Bool {
  max(a.short, b.short) <= 4 * min(a.short, b.short)
    and max(a.call_ns, b.call_ns) <= 4.0 * min(a.call_ns, b.call_ns)
}

fn measured_calls(readings: [(Batch, Int)], candidate: Size) -> List<Int> {
  own = readings.filter(((batch, _)) => batch.candidate == candidate and batch.place is not none)
  own.map(((batch, _)) => batch.calls)
}

test "like candidates run the same batches, and get their true ratio, whatever their calls cost" (
  curve: Curve,
  drawn: [Candidate; 3],
  min_batch_ns: Target,
  limit: Limit?,
  seed: Int,
) {
  count = each(2, 3)
  options = Options { blocks: 3, min_batch_ns, max_calls: limit else (1 << 40), seed }
  var comparison = Comparison.new(List.filled_by(count, i => "{i}"), tick, options)
  var batches_run = [0; 3]
  readings = readings_of(edit comparison, batch => {
    own = drawn[batch.candidate]
    is_paused = batch.place is none and batches_run[batch.candidate] == own.paused_batch % 40
    batches_run[batch.candidate] += 1
    overhead_ns + curve.time_ns(batch.calls) * own.percent / 100 + 10_000_000 * Int(is_paused)
  })

  expect readings.all(((batch, _)) => batch.calls <= options.max_calls)
  if comparison.completed_rounds() == 0 {
    expect limit is not none
    return
  }

  all = List.filled_by(count, candidate => settled(readings, candidate))
  if not all.all(a => all.all(b => are_alike(a, b))) { return }
  for candidate in 1..count {
    expect measured_calls(readings, candidate) == measured_calls(readings, 0)
    true_ratio = F64(drawn[candidate].percent) / F64(drawn[0].percent)
    expect comparison.report().ratio(candidate, 0).includes(true_ratio)
  }
}

// Returns the short size that a candidate calibrated to, and the one that it was measured at.
fn short_sizes_in(readings: [(Batch, Int)], candidate: Size) -> (Int, Int) {
  calls = measured_calls(readings, candidate).sorted()
  (settled(readings, candidate).short, (calls[calls.size / 2] - calls[0]) / 3)
}

fn short_sizes(costs: [Int], fixed_ns: Int = overhead_ns) -> List<(Int, Int)> {
  var comparison = Comparison.new(List.filled_by(costs.size, i => "{i}"), tick)
  readings = readings_of(edit comparison, batch => fixed_ns + costs[batch.candidate] * batch.calls)
  List.filled_by(costs.size, candidate => {
    expect comparison.report().costs_ns[candidate].value == F64(costs[candidate])
    short_sizes_in(readings, candidate)
  })
}

test "like candidates get the largest of their sizes, and a far slower one keeps its own" {
  expect short_sizes([100, 350]) == [(8192, 8192), (2048, 8192)]
  expect short_sizes([200_000, 1_000_000_000]) == [(4, 4), (1, 1)]
  expect short_sizes([350, 9000, 100]) == [(2048, 8192), (128, 128), (8192, 8192)]
}

test "candidates are alike up to a factor of exactly four, in time per call and in size" {
  expect short_sizes([200_000, 800_000], fixed_ns: 0) == [(4, 4), (1, 4)]
  expect short_sizes([200_000, 800_001], fixed_ns: 0) == [(4, 4), (1, 1)]

  // Pauses drive one of two equals up to four times the other's sizes, or to eight times.
  (paused_calls, shared) = each((16_384, 32_768), (32_768, 8192))
  var comparison = Comparison.new(old_and_new, tick), previous = 0
  readings = readings_of(edit comparison, batch => {
    is_short = batch.calls != 4 * previous
    previous = batch.calls
    is_paused =
      batch.candidate == 1 and batch.place is none and is_short and batch.calls <= paused_calls
    overhead_ns + 100 * batch.calls + 20_000_000 * Int(is_paused)
  })

  expect settled(readings, 1).short == 2 * paused_calls
  calls = measured_calls(readings, 0).sorted()
  expect calls[calls.size / 2] - calls[0] == 3 * shared
}

test "a candidate only takes the sizes of those that are like it, and not of their like" {
  expect short_sizes([100, 350, 1200]) == [(8192, 8192), (2048, 8192), (1024, 2048)]
}

test "a second's overhead on each batch doesn't count toward a call's cost" {
  expect short_sizes([10, 20], fixed_ns: overhead_ns + 1_000_000_000)
    == [(131_072, 131_072), (65_536, 131_072)]
}

// Without that overhead, these two share their sizes.
test "an overhead counts in the time per call that decides whether candidates are alike" {
  var comparison = Comparison.new(old_and_new, tick)
  readings = readings_of(edit comparison, batch => {
    overhead_ns + [100 * batch.calls, ms + 350 * batch.calls][batch.candidate]
  })

  expect short_sizes_in(readings, 0) == (8192, 8192) and short_sizes_in(readings, 1) == (2048, 2048)
  expect comparison.block_forecast_ns == 29_374_440
  expect "{comparison.report()}".contains("\nnew / old: 3.500 (3.499 to 3.501), old is faster\n")
}
