import ../plan/calibration { Sizes }

// Each row has one block's cost for each candidate.
fn report_of(blocks: [List<Int>], confidence: Confidence = 0.95) -> Report {
  names = List.filled_by(blocks[0].size, i => "c{i}")
  sizes = List.filled(names.size, Sizes { short: 1000, long: 3000 })
  var measured =
    Measurement.new(measurement.Plan { sizes, blocks: blocks.size, seed: 0, resolution_ns: 1 })
  while measured.next() is some(turn) {
    measured.record(turn.calls * blocks[measured.place.block][turn.candidate])
  }

  analyze(names, measured, confidence)
}

test "the candidate that beats all the others wins" {
  report = report_of([[200, 100, 300], [201, 100, 299], [199, 100, 301]])
  expect report.verdict() == :winner(1)
  expect report.costs_ns.map(cost => cost.value) == [200.0, 100.0, 300.0]
  expect report.ratio(0, 1).value == 2.0 and report.ratio(1, 0).value == 0.5
  expect report.verdict_between(0, 2) == :winner(0) and report.verdict_between(2, 0) == :winner(0)
  expect report.verdict_between(1, 1) == :inconclusive
}

test "a tie for first place leaves no overall winner" {
  report = report_of([[100, 101, 300], [101, 100, 300], [100, 101, 300]])
  expect report.verdict() == :inconclusive
  expect report.verdict_between(1, 2) == :winner(1)
}

test "an interval that only touches a tie names no winner" {
  var report = report_of([[1, 2], [1, 2]])
  report.ratios[0][1] =
    each(Estimate { value: 0.9, low: 0.8, high: 1.0 }, Estimate { value: 1.1, low: 1.0, high: 1.2 })
  expect report.verdict_between(0, 1) == :inconclusive and report.verdict() == :inconclusive
}

// The gap is 5.2 standard errors. One pair needs 4.3 at 95% and 9.9 at 99%, and three pairs need
// 7.6.
test "more candidates or more confidence take more evidence" {
  expect report_of([[100, 102], [100, 103], [100, 104]]).verdict() == :winner(0)
  expect report_of([[100, 102], [100, 103], [100, 104]], 0.99).verdict() == :inconclusive
  expect report_of([[100, 102, 900], [100, 103, 900], [100, 104, 900]]).verdict() == :inconclusive
}

// Each of two costs at 90% has a risk of 5%, for which t is 12.7062. Two ticks in 2000 calls add
// 0.001.
test "a cost's range allows for both noise and the clock" {
  cost = report_of([[99, 5], [101, 5]], 0.9).costs_ns[0]
  expect cost.low.to_fixed(4) == "87.2928" and cost.high.to_fixed(4) == "112.7072"
}
