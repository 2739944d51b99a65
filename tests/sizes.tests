// Compares candidates whose calls cost more or less by how far into a batch they come. They have no
// one cost, so they can only be compared at the same sizes.

import fairbench { Batch, Comparison, Options }

const tick = 100
const overhead_ns = 25
const old_and_new: List<Text> = ["old", "new"]

// Runs a comparison to its end, and returns each batch with its reading.
fn drive(edit comparison: Comparison, work_ns: fn(Batch) -> Int) -> List<(Batch, Int)> {
  var readings = List<(Batch, Int)>()
  while comparison.next() is some(batch) {
    elapsed_ns = overhead_ns + work_ns(batch)
    comparison.record(batch, elapsed_ns)
    readings.push((batch, elapsed_ns))
  }

  readings
}

// The time of a batch whose i-th call takes i ns.
fn filling_ns(calls: Int) -> Int { calls * (calls + 1) / 2 }

test "a filling collection that's 60% slower on every call fails the check" {
  var comparison =
    Comparison.new(old_and_new, tick, Options { baseline: "old", seed: each(0..100) })
  _ = drive(edit comparison, batch => filling_ns(batch.calls) * [10, 16][batch.candidate] / 10)
  report = comparison.report()
  expect 1.5 <= report.ratio(1, 0).value <= 1.7 and report.check?.outcome == :failed
}

test "a pause in calibration doesn't set two filling collections apart" {
  misled = List.filled_by(100, seed => seed).count(seed => {
    var comparison = Comparison.new(old_and_new, tick, Options { baseline: "old", seed })
    var seen = 0
    _ = drive(edit comparison, batch => {
      if batch.candidate != 1 or batch.calls != 1024 { return filling_ns(batch.calls) }
      seen += 1
      filling_ns(batch.calls) + if seen == 2 { 10_000_000 } else { 0 }
    })

    report = comparison.report()
    report.verdict() is :winner(_) or report.check?.outcome == :failed
  })

  expect misled <= 12
}
