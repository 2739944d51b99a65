// Checks candidates against a baseline, as a caller would.

import fairbench { Batch, Comparison, Confidence, Margin, Options }

const tick = 100
const overhead_ns = 25
const old_and_new: List<Text> = ["old", "new"]
const against_old = Options { baseline: "old" }

// Runs a comparison to its end, and returns the batches that it asked for.
fn drive(edit comparison: Comparison, time: fn(Batch) -> Int) -> List<Batch> {
  var batches = List<Batch>()
  while comparison.next() is some(batch) {
    comparison.record(batch, time(batch))
    batches.push(batch)
  }

  batches
}

// The calls in the long batch that ended calibration.
fn settled_calls(batches: [Batch]) -> Int? {
  batches.last_where(batch => batch.place is none)?.calls
}

test "a baseline has to be a candidate's exact name" {
  name: Text = each("Old", "old ", "")
  expect Comparison.new(old_and_new, tick, Options { baseline: name }) fails error
    and error == :unknown_baseline(name)
  expect Comparison.new(old_and_new + [name], tick, Options { baseline: name }) succeeds
}

test "a margin outside 0.001 to 1 is refused as a confidence of 1 is" {
  expect Confidence.of(1.0) is none
  expect Margin.of(each(0.0009, 1.01, 0.0, -0.05, F64.nan())) is none
  expect Comparison.new(old_and_new, tick, Options {
    ..against_old,
    margin: each(0.001, 1.0),
  }) succeeds
}

test "a margin whose batches are too long to count is refused, but only with a baseline" {
  options = Options { ..against_old, margin: 0.001 }
  expect Comparison.new(old_and_new, 10.pow(15), options) fails :margin_too_fine
  expect Comparison.new(old_and_new, 10.pow(15), Options { margin: 0.001 }) succeeds

  longest_tick = Int.max_value() / 20_000
  expect Comparison.new(old_and_new, longest_tick, options) succeeds
  expect Comparison.new(old_and_new, longest_tick + 1, options) fails :margin_too_fine
}

test "an unknown baseline is refused after the older refusals, and before too fine a margin" {
  options = Options { blocks: 1 << 56, baseline: "nobody", margin: 0.001 }
  expect Comparison.new(["a"], 10.pow(15), options) fails :too_few_candidates
  expect Comparison.new(["a", "a"], 10.pow(15), options) fails :duplicate_name("a")
  expect Comparison.new(List.filled_by(64, i => "{i}"), 10.pow(15), options) fails :too_many_rounds
  expect Comparison.new(old_and_new, 10.pow(15), options) fails :unknown_baseline("nobody")
}

// The first sizes are 1 and 4 calls, and only they can fall short.
test "with a baseline, calibration needs 20 / margin ticks rounded up, if that's more" {
  (options, target_ns) = each(
    (Options { ..against_old, min_batch_ns: 0 }, 400 * tick),
    (Options { ..against_old, min_batch_ns: 0, margin: 0.001 }, 20_000 * tick),
    (Options { ..against_old, min_batch_ns: 0, margin: 0.06 }, 334 * tick),
    (Options { ..against_old, min_batch_ns: 0, margin: 0.5 }, 100 * tick),
    (Options { min_batch_ns: 0, margin: 0.001 }, 100 * tick),
    (against_old, 2_000_000),
  )

  (gap_ns, calls) = each((target_ns, 4), (target_ns - 1, 8))
  var comparison = Comparison.new(old_and_new, tick, options)
  batches = drive(edit comparison, batch => if batch.calls == 4 {
    target_ns + gap_ns
  } else {
    target_ns * batch.calls
  })

  expect settled_calls(batches) == calls
}

// Both candidates take 1,000 ns a call, and each reading is rounded down to a tick of 1 ms.
fn on_coarse_clock(options: Options) -> (Comparison, List<Batch>) {
  var comparison = Comparison.new(old_and_new, 1_000_000, Options { ..options, margin: 0.02 })
  batches = drive(edit comparison, batch => 1000 * batch.calls / 1_000_000 * 1_000_000)
  (comparison, batches)
}

test "on a coarse clock, batches grow until the ticks can't outweigh the margin" {
  (_, batches) = on_coarse_clock(against_old)
  expect settled_calls(batches) == 2_097_152
}

test "without a baseline, batches on a coarse clock don't grow for the margin" {
  (comparison, batches) = on_coarse_clock(Options {})
  expect settled_calls(batches) == 262_144
  range = comparison.report().ratio(1, 0)
  expect range.low.to_fixed(3) == "0.980" and range.high.to_fixed(3) == "1.021"
}

test "a limit that leaves batches too brief for the margin ends the comparison" {
  (comparison, _) = on_coarse_clock(Options { ..against_old, max_calls: 1_000_000 })
  expect comparison.report() fails :unmeasurable("old")
}
