// Changes the blocks of a comparison that has started, as a caller would.

import fairbench { Batch, BlockCount, Comparison, Options }
import random
import sim
import tasks
import ./helpers { alternating_time, calibrate, drive, ms, old_and_new, run_until, tick }

// Calibration takes 20 batches at these costs.
fn slow_time(batch: Batch) -> Int { [100, 150][batch.candidate] * ms * batch.calls }

test "a comparison that's fitted to 30 s is the one that started with 7 blocks" {
  var comparison = Comparison.new(old_and_new, tick)
  calibration = calibrate(edit comparison, slow_time)
  forecast_ns = comparison.block_forecast_ns else panic("both are calibrated")
  expect (30_000 * ms - calibration.sum(slow_time)) / forecast_ns == 7

  expect comparison.planned_rounds == 120
  comparison.set_blocks(7)
  expect comparison.planned_rounds == 28 and comparison.block_forecast_ns == forecast_ns
  measured = drive(edit comparison, slow_time)
  expect measured.sum(slow_time) == 20_500 * ms
  expect "{comparison.report()}".ends_with("\nFastest: old")

  var direct = Comparison.new(old_and_new, tick, Options { blocks: 7 })
  expect drive(edit direct, slow_time) == calibration + measured
  expect direct.report() == comparison.report()
}

test "the blocks can be raised and then lowered" {
  var comparison = Comparison.new(["a", "b", "c"], tick)
  _ = calibrate(edit comparison, batch => 1000 * ms * batch.calls)
  comparison.set_blocks(100)
  expect comparison.planned_rounds == 1200
  comparison.set_blocks(7)
  expect comparison.planned_rounds == 84 and comparison.block_forecast_ns == 108_000_000_000
}

fn near_the_margin(batch: Batch) -> Int { alternating_time(batch, 104, 106) }

// Calibration takes 72 batches.
test "the report and its suggestion go by the new number" {
  changed_after = each(0, 10, 72)
  var comparison = Comparison.new(old_and_new, tick, Options { baseline: "old", blocks: 100 })
  _ = run_until(edit comparison, batch => batch.number == changed_after, near_the_margin)
  comparison.set_blocks(30)
  _ = drive(edit comparison, near_the_margin)
  expect "{comparison.report()}".contains("new against old: 1.050 (1.046 to 1.054), undecided\n")
  expect comparison.report().check?.suggested_blocks == 60
}

test "a number that would be refused at the start is refused, and changes nothing" {
  var comparison = Comparison.new(List.filled_by(64, i => "{i}"), tick)

  // It's at its start, in calibration, at the end of it, or in the rounds.
  recorded = each(0, 15, 640, 641)
  _ = run_until(edit comparison, batch => batch.number == recorded, batch => ms * batch.calls)
  before = comparison.next()
  expect comparison.set_blocks(1 << 56) fails :too_many_rounds
  expect comparison.planned_rounds == 3840 and comparison.next() == before
}

test "the most blocks that a start allows are allowed" {
  var comparison = Comparison.new(List.filled_by(64, i => "{i}"), tick)
  comparison.set_blocks((1 << 56) - 1)
  expect comparison.planned_rounds == Int.max_value() - 127
}

fn rounds_after_change(blocks: Int) -> Int {
  var comparison = Comparison.new(old_and_new, tick)
  comparison.set_blocks(blocks)
  comparison.planned_rounds
}

test "a change to fewer than two blocks panics, as it does at the start" {
  blocks = each(-1, 0, 1)
  expect BlockCount.of(blocks) is none
  sim.allow_panics(2)
  expect tasks.isolated(() => Options { blocks }) fails tasks.StopReport { .. }
  expect tasks.isolated(() => rounds_after_change(blocks)) fails tasks.StopReport { .. }
  expect rounds_after_change(2) == 8
}

// Of its 44 batches, the last 24 are measured.
test "once a measured batch is recorded, the blocks can't change, and the comparison goes on" {
  recorded = each(21..=44)
  var comparison = Comparison.new(old_and_new, tick, Options { blocks: 3 })
  earlier = run_until(edit comparison, batch => batch.number == recorded, slow_time)
  expect comparison.set_blocks(each(2, 4)) fails :already_measuring
  expect comparison.planned_rounds == 12

  // The number that it already has is no change.
  comparison.set_blocks(3)

  var untouched = Comparison.new(old_and_new, tick, Options { blocks: 3 })
  expect earlier + drive(edit comparison, slow_time) == drive(edit untouched, slow_time)
  expect comparison.report() == untouched.report()
}

test "a batch that was asked for before a change is still taken" {
  recorded = each(0..=20)
  var comparison = Comparison.new(old_and_new, tick)
  _ = run_until(edit comparison, batch => batch.number == recorded, slow_time)
  batch = comparison.next() else panic("the rounds are still to come")
  comparison.set_blocks(2)
  expect comparison.record(batch, slow_time(batch)) succeeds
}

test "a change doesn't restart a comparison that ended in calibration" {
  var comparison = Comparison.new(old_and_new, tick)
  _ = drive(edit comparison, _ => 0)
  comparison.set_blocks(7)
  expect comparison.planned_rounds == 28 and comparison.next() is none
  expect comparison.report() fails :unmeasurable("old")
}

type FewBlocks = Int where 2 <= it <= 9

// The same batch always gets the same reading.
fn noisy_time(batch: Batch) -> Int {
  var rng = random.new(batch.number)
  [400, 410, 90][batch.candidate] * batch.calls + rng.below(900)
}

test "any changes before the rounds give the comparison that started with the last number" (
  changes: List<(u8, FewBlocks)>,
  last: FewBlocks,
  seed: Int,
) {
  names = List.filled_by(each(2, 3), i => "{i}")
  options = Options { baseline: "0", min_batch_ns: 0, seed }
  var direct = Comparison.new(names, 10, Options { ..options, blocks: last })
  var comparison = Comparison.new(names, 10, options), batches = List<Batch>()
  for (gap, blocks) in changes + [(9, last)] {
    due = batches.size + gap % 32
    batches += run_until(
      edit comparison,
      batch => batch.number == due or batch.place is not none,
      noisy_time,
    )
    comparison.set_blocks(blocks)
  }

  expect comparison.planned_rounds == direct.planned_rounds
  expect batches + drive(edit comparison, noisy_time) == drive(edit direct, noisy_time)
  expect comparison.report() == direct.report()
  expect comparison.block_forecast_ns == direct.block_forecast_ns
}
