// Checks candidates against a baseline, as a caller would.

import fairbench { Batch, Check, Comparison, Confidence, Margin, Options, Report }
import ./helpers {
  alternating_time, drive, is_short, ms, old_and_new, overhead_ns, tick, with_pause,
}

const against_old = Options { baseline: "old" }

// The calls in the long batch that ended calibration.
fn settled_calls(batches: [Batch]) -> Int? {
  batches.last_where(batch => batch.place is none)?.calls
}

test "a baseline has to be a candidate's exact name" {
  name: Text = each("Old", "old ", "")
  expect Comparison.new(old_and_new, tick, Options { baseline: name }) fails error
    and error == :unknown_baseline(name)
  expect Comparison.new(old_and_new + [name], tick, Options { baseline: name }) succeeds
}

test "a margin outside 0.001 to 1 is refused as a confidence of 1 is" {
  expect Confidence.of(1.0) is none
  expect Margin.of(each(0.0009, 1.01, 0.0, -0.05, F64.nan())) is none
  expect Comparison.new(old_and_new, tick, Options {
    ..against_old,
    margin: each(0.001, 1.0),
  }) succeeds
}

test "a margin whose batches are too long to count is refused, but only with a baseline" {
  options = Options { ..against_old, margin: 0.001 }
  expect Comparison.new(old_and_new, 10.pow(15), options) fails :margin_too_fine
  expect Comparison.new(old_and_new, 10.pow(15), Options { margin: 0.001 }) succeeds

  longest_tick = Int.max_value() / 20_000
  expect Comparison.new(old_and_new, longest_tick, options) succeeds
  expect Comparison.new(old_and_new, longest_tick + 1, options) fails :margin_too_fine
}

test "an unknown baseline is refused after bad names or too many rounds, and before too fine a margin" {
  options = Options { blocks: 1 << 56, baseline: "nobody", margin: 0.001 }
  expect Comparison.new(["a"], 10.pow(15), options) fails :too_few_candidates
  expect Comparison.new(["a", "a"], 10.pow(15), options) fails :duplicate_name("a")
  expect Comparison.new(List.filled_by(64, i => "{i}"), 10.pow(15), options) fails :too_many_rounds
  expect Comparison.new(old_and_new, 10.pow(15), options) fails :unknown_baseline("nobody")
}

// The first sizes are 1 and 4 calls, and only they can fall short.
test "with a baseline, calibration needs 20 / margin ticks rounded up, if that's more" {
  (options, target_ns) = each(
    (Options { ..against_old, min_batch_ns: 0 }, 400 * tick),
    (Options { ..against_old, min_batch_ns: 0, margin: 0.001 }, 20_000 * tick),
    (Options { ..against_old, min_batch_ns: 0, margin: 0.06 }, 334 * tick),
    (Options { ..against_old, min_batch_ns: 0, margin: 0.5 }, 100 * tick),
    (Options { min_batch_ns: 0, margin: 0.001 }, 100 * tick),
    (against_old, 2_000_000),
  )

  (gap_ns, calls) = each((target_ns, 4), (target_ns - 1, 8))
  var comparison = Comparison.new(old_and_new, tick, options)
  batches = drive(edit comparison, batch => if batch.calls == 4 {
    target_ns + gap_ns
  } else {
    target_ns * batch.calls
  })

  expect settled_calls(batches) == calls
}

// Both candidates take 1,000 ns a call, and each reading is rounded down to a tick of 1 ms.
fn on_coarse_clock(options: Options) -> (Comparison, List<Batch>) {
  var comparison = Comparison.new(old_and_new, 1_000_000, Options { ..options, margin: 0.02 })
  batches = drive(edit comparison, batch => 1000 * batch.calls / 1_000_000 * 1_000_000)
  (comparison, batches)
}

test "on a coarse clock, batches grow until the ticks can't outweigh the margin" {
  (comparison, batches) = on_coarse_clock(against_old)
  expect settled_calls(batches) == 2_097_152
  expect check_of(comparison.report()).findings == [none, :equivalent]
  expect line_for_new(comparison.report()) == "1.000 (0.997 to 1.003), equivalent"
}

test "without a baseline, batches on a coarse clock don't grow for the margin" {
  (comparison, batches) = on_coarse_clock(Options {})
  expect settled_calls(batches) == 262_144
  range = comparison.report().ratio(1, 0)
  expect range.low.to_fixed(3) == "0.980" and range.high.to_fixed(3) == "1.021"
}

test "a limit that leaves batches too brief for the margin ends the comparison" {
  (comparison, _) = on_coarse_clock(Options { ..against_old, max_calls: 1_000_000 })
  expect comparison.report() fails :unmeasurable("old")
}

fn check_of(report: Report) -> Check { report.check else panic("there's a baseline") }

// What the printed report says of new against old.
fn line_for_new(report: Report) -> Text {
  "{report}".lines().last_items(2)[0].strip_prefix("new against old: ") else panic("new has a line")
}

fn with_costs(names: [Text], costs: [Int], options: Options) -> (Report, List<Batch>) {
  var comparison = Comparison.new(names, tick, options)
  batches = drive(edit comparison, batch => overhead_ns + costs[batch.candidate] * batch.calls)
  (comparison.report(), batches)
}

test "a candidate that loses by 0.3% is equivalent, and passes" {
  (report, _) = with_costs(old_and_new, [1000, 1003], against_old)
  expect report.verdict() == :winner(0)
  check = check_of(report)
  expect check.baseline == 0 and check.margin == 0.05 and check.suggested_blocks is none
  expect check.findings == [none, :equivalent] and check.outcome == :passed
}

test "without a baseline there's no check, whatever the margin" {
  (report, batches) =
    with_costs(old_and_new, [1000, 1003], Options { margin: each(0.001, 0.05, 1.0) })
  expect report.check is none
  expect "{report}".ends_with("\nFastest: old")
  (usual_report, usual_batches) = with_costs(old_and_new, [1000, 1003], Options {})
  expect "{report}" == "{usual_report}" and batches == usual_batches
}

test "one regression fails a check, and another baseline gets the same batches" {
  names: List<Text> = ["a", "old", "b"]
  (report, batches) = with_costs(names, [80, 100, 110], against_old)
  expect check_of(report).findings == [:improved, none, :regressed]
  expect check_of(report).outcome == :failed
  expect "{report}".lines().last_items(4) == [
    "Fastest: a",
    "a against old: 0.800 (0.800 to 0.800), improved",
    "b against old: 1.100 (1.100 to 1.100), regressed",
    "Check against old, margin 5.00%: failed",
  ]

  (against_b, same_batches) = with_costs(names, [80, 100, 110], Options { baseline: "b" })
  expect same_batches == batches
  expect check_of(against_b).findings == [:improved, :improved, none]
  expect check_of(against_b).outcome == :passed
  expect "{against_b}".lines().last_items(3) == [
    "a against b: 0.727 (0.727 to 0.727), improved",
    "old against b: 0.909 (0.909 to 0.909), improved",
    "Check against b, margin 5.00%: passed",
  ]
}

test "a range near the upper limit is printed with enough digits to show its side" {
  (cost, line) = each(
    (10_504, "1.0504 (1.0503 to 1.0505), regressed"),
    (10_496, "1.0496 (1.0495 to 1.0497), equivalent"),
  )

  (report, _) = with_costs(old_and_new, [10_000, cost], against_old)
  expect line_for_new(report) == line
}

test "a name that isn't ASCII is printed as it is, and the margin with two decimals" {
  (report, _) = with_costs(["old", "größe"], [100, 103], Options { ..against_old, margin: 0.0333 })
  expect "{report}".lines().last_items(2) == [
    "größe against old: 1.030 (1.030 to 1.030), equivalent",
    "Check against old, margin 3.33%: passed",
  ]
}

fn alternating(even_ns: Int, odd_ns: Int, margin: Margin, blocks: Size = 30) -> Report {
  var comparison = Comparison.new(old_and_new, tick, Options { ..against_old, margin, blocks })
  _ = drive(edit comparison, batch => alternating_time(batch, even_ns, odd_ns))
  comparison.report()
}

test "a range that crosses the upper limit is undecided, until more blocks narrow it" {
  report = alternating(90, 110, margin: 0.02)
  check = check_of(report)
  expect check.findings == [none, :undecided] and check.outcome == :undecided
  expect check.suggested_blocks == 446
  expect "{report}".lines().last_items(2) == [
    "new against old: 1.000 (0.962 to 1.038), undecided",
    "Check against old, margin 2.00%: undecided. Try one new comparison with 446 blocks",
  ]

  longer = alternating(90, 110, margin: 0.02, blocks: 446)
  expect check_of(longer).findings == [none, :equivalent] and check_of(longer).outcome == :passed
  expect line_for_new(longer) == "1.000 (0.991 to 1.009), equivalent"
}

test "a range that crosses only the lower limit is acceptable, and passes" {
  report = alternating(87, 107, margin: 0.02)
  expect report.verdict() == :inconclusive
  expect check_of(report).findings == [none, :acceptable] and check_of(report).outcome == :passed
  expect line_for_new(report) == "0.970 (0.932 to 1.008), acceptable"
}

test "a narrow range around the upper limit is given twice the blocks" {
  report = alternating(104, 106, margin: 0.05)
  expect check_of(report).outcome == :undecided and check_of(report).suggested_blocks == 60
  expect line_for_new(report) == "1.050 (1.046 to 1.054), undecided"
}

// Both candidates take 1,100 ns a call in calibration, and an eighth of that afterward. Each
// reading is rounded down to a tick of 1 ms.
fn after_speed_up(blocks: Size) -> Report {
  var comparison = Comparison.new(old_and_new, ms, Options { ..against_old, blocks })
  _ = drive(edit comparison, batch => {
    speed_up = if batch.place is none { 1 } else { 8 }
    1100 * batch.calls / speed_up / ms * ms
  })

  comparison.report()
}

test "on a coarse clock after a large speed-up, the suggested blocks don't narrow the range" {
  (blocks, suggested) = each((30, 277), (277, 2553))
  report = after_speed_up(blocks)
  expect line_for_new(report) == "1.000 (0.929 to 1.077), undecided"
  expect "{report}".ends_with("Try one new comparison with {suggested} blocks")
}

// After calibration, a batch takes 50,000 ns, and 2,000 more if it's first in its round. A long one
// also takes its candidate's gap, which has to be 10 ticks for its cost to be timed.
fn with_gaps(gaps_ns: [Int]) -> Report {
  var comparison = Comparison.new(old_and_new, tick, Options { ..against_old, margin: 0.6 })
  _ = drive(edit comparison, batch => {
    place = batch.place else return overhead_ns + 100 * batch.calls
    50_000 + 2000 * Int(place.position == 0) + gaps_ns[batch.candidate] * Int(not is_short(batch))
  })

  comparison.report()
}

test "a cost that's too small for the clock is undecided, though its range is within the margin" {
  report = with_gaps(each([900, 900], [999, 1000], [1000, 999]))
  expect report.ratio(1, 0).high < 1.6
  expect check_of(report).findings == [none, :undecided] and check_of(report).outcome == :undecided
  expect check_of(report).suggested_blocks is none
}

test "costs that the clock can just time may pass" {
  gap_ns = each(1000, 1100)
  check = check_of(with_gaps([gap_ns, gap_ns]))
  expect check.findings == [none, :equivalent] and check.outcome == :passed
}

test "an untimed cost's range is printed as a timed one's is" {
  expect line_for_new(with_gaps([900, 900])) == "1.000 (0.636 to 1.571), undecided"
  expect line_for_new(with_gaps([1100, 1100])) == "1.000 (0.692 to 1.444), equivalent"
}

test "an untimed winner still gets no report, whichever candidate is the baseline" {
  comparison = with_pause(:short, 500_000_000, Options { baseline: each(old_and_new) })
  expect comparison.report() fails :disturbed("new")
}
