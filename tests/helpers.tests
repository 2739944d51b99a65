// What the tests of whole comparisons share, including the loop that runs them.

import fairbench { Batch, Comparison, Options }
import ../plan/schedule { Length }

pub const tick = 100
pub const overhead_ns = 25
pub const ms = 1_000_000
pub const old_and_new: List<Text> = ["old", "new"]

// Runs batches until one is wanted that `stops` the run, or to the end. `time` gives each one's
// reading. Returns the batches that were run, with their readings.
pub fn readings_until(
  edit comparison: Comparison,
  stops: fn(Batch) -> Bool,
  time: fn(Batch) -> Int,
) -> List<(Batch, Int)> {
  var readings = List<(Batch, Int)>()
  while comparison.next() is some(batch) and not stops(batch) {
    forecast_ns = comparison.block_forecast_ns
    elapsed_ns = time(batch)
    comparison.record(batch, elapsed_ns)
    readings.push((batch, elapsed_ns))

    // In any run, there's no forecast during calibration, and no measured reading changes it.
    expect forecast_ns == if batch.place is none { none } else { comparison.block_forecast_ns }
  }

  readings
}

// Runs a comparison to its end.
pub fn readings_of(edit comparison: Comparison, time: fn(Batch) -> Int) -> List<(Batch, Int)> {
  readings_until(edit comparison, _ => false, time)
}

// This and the next two return only the batches.
pub fn run_until(
  edit comparison: Comparison,
  stops: fn(Batch) -> Bool,
  time: fn(Batch) -> Int,
) -> List<Batch> {
  readings_until(edit comparison, stops, time).map(((batch, _)) => batch)
}

// Runs a comparison to the end of its calibration.
pub fn calibrate(edit comparison: Comparison, time: fn(Batch) -> Int) -> List<Batch> {
  run_until(edit comparison, is_measured, time)
}

// Runs a comparison to its end.
pub fn drive(edit comparison: Comparison, time: fn(Batch) -> Int) -> List<Batch> {
  run_until(edit comparison, _ => false, time)
}

pub fn is_measured(batch: Batch) -> Bool { batch.place is not none }

pub fn rounded_ns(ns: F64) -> Int {
  ns.round().to_int() else panic("the simulated time is finite")
}

// With the default options, calls of 100 ns settle on 8192 of them, and four times as many.
pub fn is_short(batch: Batch) -> Bool { batch.calls < 4 * 8192 }

// A call takes 100 ns, except that new's measured calls take turns between two costs, by block.
pub fn alternating_time(batch: Batch, even_ns: Int, odd_ns: Int) -> Int {
  if batch.candidate == 1 and batch.place is some(place) {
    return overhead_ns + [even_ns, odd_ns][place.block % 2] * batch.calls
  }

  overhead_ns + 100 * batch.calls
}

// A call takes 1,000 ns for old, and 100 ns for new. The machine pauses once, in new's first
// measured batch of that length.
pub fn with_pause(length: Length, pause_ns: Int, options: Options = Options {}) -> Comparison {
  var comparison = Comparison.new(old_and_new, tick, options), has_paused = false
  _ = drive(edit comparison, batch => {
    elapsed_ns = overhead_ns + [1000, 100][batch.candidate] * batch.calls
    if has_paused or batch.candidate != 1 or batch.place is none { return elapsed_ns }
    has_paused = is_short(batch) == (length is :short)
    if has_paused { elapsed_ns + pause_ns } else { elapsed_ns }
  })

  expect comparison.completed_rounds() == comparison.planned_rounds
  comparison
}
