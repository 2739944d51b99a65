// What the tests of whole comparisons share, including the loop that runs them.

import fairbench { Batch, Comparison }

pub const tick = 100
pub const overhead_ns = 25
pub const ms = 1_000_000
pub const old_and_new: List<Text> = ["old", "new"]

// Runs batches until one is wanted that `stops` the run, or to the end. `time` gives each one's
// reading. Returns the batches that were run, with their readings.
pub fn readings_until(
  edit comparison: Comparison,
  stops: fn(Batch) -> Bool,
  time: fn(Batch) -> Int,
) -> List<(Batch, Int)> {
  var readings = List<(Batch, Int)>()
  while comparison.next() is some(batch) and not stops(batch) {
    forecast_ns = comparison.block_forecast_ns
    elapsed_ns = time(batch)
    comparison.record(batch, elapsed_ns)
    readings.push((batch, elapsed_ns))

    // In any run, there's no forecast during calibration, and no measured reading changes it.
    expect forecast_ns == if batch.place is none { none } else { comparison.block_forecast_ns }
  }

  readings
}

// Runs a comparison to its end.
pub fn readings_of(edit comparison: Comparison, time: fn(Batch) -> Int) -> List<(Batch, Int)> {
  readings_until(edit comparison, _ => false, time)
}

// This and the next two return only the batches.
pub fn run_until(
  edit comparison: Comparison,
  stops: fn(Batch) -> Bool,
  time: fn(Batch) -> Int,
) -> List<Batch> {
  readings_until(edit comparison, stops, time).map(((batch, _)) => batch)
}

// Runs a comparison to the end of its calibration.
pub fn calibrate(edit comparison: Comparison, time: fn(Batch) -> Int) -> List<Batch> {
  run_until(edit comparison, is_measured, time)
}

// Runs a comparison to its end.
pub fn drive(edit comparison: Comparison, time: fn(Batch) -> Int) -> List<Batch> {
  run_until(edit comparison, _ => false, time)
}

pub fn is_measured(batch: Batch) -> Bool { batch.place is not none }

pub fn rounded_ns(ns: F64) -> Int {
  ns.round().to_int() else panic("the simulated time is finite")
}
