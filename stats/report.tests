import ../plan/batches { Plan }
import ../plan/calibration { Sizes }

// Each row has one block's cost for each candidate.
fn report_of(blocks: [List<Int>], confidence: Confidence = 0.95) -> Report {
  names = List.filled_by(blocks[0].size, i => "c{i}")
  sizes = List.filled(names.size, Sizes { short: 667, long: 2668 })
  var measured = Measurement.new(Plan {
    sizes,
    blocks: blocks.size,
    seed: 0,
    resolution_ns: 1,
    max_calls: 4000,
    target_ticks: 100,
  })

  while measured.next() is some(turn) {
    measured.record(turn.calls * blocks[measured.place.block][turn.candidate])
  }

  analyze(names, measured, confidence)
}

test "the candidate that beats all the others wins" {
  report = report_of([[200, 100, 300], [201, 100, 299], [199, 100, 301]])
  expect report.verdict() == :winner(1)
  expect report.costs_ns.map(cost => cost.value) == [200.0, 100.0, 300.0]
  expect report.ratio(0, 1).value == 2.0 and report.ratio(1, 0).value == 0.5
  expect report.verdict_between(0, 2) == :winner(0) and report.verdict_between(2, 0) == :winner(0)
  expect report.verdict_between(1, 1) == :inconclusive
}

test "a tie for first place leaves no overall winner" {
  report = report_of([[100, 101, 300], [101, 100, 300], [100, 101, 300]])
  expect report.verdict() == :inconclusive
  expect report.verdict_between(1, 2) == :winner(1)
}

test "an interval that only touches a tie names no winner" {
  var report = report_of([[1, 2], [1, 2]])
  report.ratios[0][1] =
    each(Estimate { value: 0.9, low: 0.8, high: 1.0 }, Estimate { value: 1.1, low: 1.0, high: 1.2 })
  expect report.verdict_between(0, 1) == :inconclusive and report.verdict() == :inconclusive
}

// The gap is 5.2 standard errors. One pair needs 4.3 at 95% and 9.9 at 99%, and three pairs need
// 7.6.
test "more candidates or more confidence take more evidence" {
  expect report_of([[100, 102], [100, 103], [100, 104]]).verdict() == :winner(0)
  expect report_of([[100, 102], [100, 103], [100, 104]], 0.99).verdict() == :inconclusive
  expect report_of([[100, 102, 900], [100, 103, 900], [100, 104, 900]]).verdict() == :inconclusive
}

// Each of two costs at 90% has a risk of 5%, for which t is 12.7062. Two ticks in 2000 calls add
// 0.001.
test "a cost's range allows for both noise and the clock" {
  cost = report_of([[99, 5], [101, 5]], 0.9).costs_ns[0]
  expect cost.low.to_fixed(4) == "87.2928" and cost.high.to_fixed(4) == "112.7072"
}

test "a report prints each cost, each pair and the verdict" {
  expect "{report_of([[10, 10, 2500], [10, 10, 2500]])}" == """
    c0: 10.00 ns per call (10.00 ns to 10.00 ns)
    c1: 10.00 ns per call (10.00 ns to 10.00 ns)
    c2: 2.50 us per call (2.50 us to 2.50 us)
    c0 / c1: 1.000 (1.000 to 1.000), insufficient evidence
    c2 / c0: 250.000 (249.975 to 250.025), c0 is faster
    c2 / c1: 250.000 (249.975 to 250.025), c1 is faster
    The evidence is insufficient to name the fastest.
    """

  expect "{report_of([[9, 5], [9, 5]])}".ends_with("\nFastest: c1")
}

test "a printed pair names the cheaper candidate, whichever comes first" {
  expect "{report_of([[100, 200], [100, 200]])}".lines()[2..]
    == ["c1 / c0: 2.000 (2.000 to 2.000), c0 is faster", "Fastest: c0"]
  expect "{report_of([[200, 100], [200, 100]])}".lines()[2..]
    == ["c0 / c1: 2.000 (2.000 to 2.000), c1 is faster", "Fastest: c1"]
}

expect cost_text(Estimate { value: 1e6, low: 1e3, high: 1e9 })
  == "1.00 ms per call (1.00 us to 1.00 s)"

test "a narrow win is printed with enough digits to show it" {
  expect ratio_text(Estimate { value: 1.01, low: 1.00002, high: 1.02 })
    == "1.01000 (1.00002 to 1.02000)"
  closest = Estimate { value: 1.5, low: 1.0 + F64.epsilon(), high: 2.0 }
  expect ratio_text(closest).contains("(1.0000000000000002 to")
}

expect ratio_text(Estimate { value: 5.0, low: 0.0, high: F64.infinity() })
  == "5.000 (0.000 to infinity)"

expect time_text(4.5e6) == "4.50 ms" and time_text(12e9) == "12.00 s"

fn places_for(low: F64, high: F64, limit: F64) -> Int {
  places_beside(Estimate { value: low, low, high }, limit)
}

test places_for {
  1.00002, 1.02, 1.05            => 3
  0.0, F64.infinity(), 1.05      => 3
  1.05, 1.05, 1.05               => 3
  1.05, 1.0501, 1.05             => 4
  1.04999, 1.0501, 1.05          => 5
  1.0, 1.05.nextafter(2.0), 1.05 => 16

  // The high end differs from this limit at three places, but not at the four that the low needs.
  1.0501, 1.05051, 1.05049       => 5
}

test "a finding's line can show an open range" {
  report = with_check(report_of([[100, 100], [900, 900]]), [true, true], 0, 1.0, 2)
  expect "{report}".lines().last_items(2) == [
    "c1 against c0: 1.000 (0.000 to infinity), undecided",
    "Check against c0, margin 100.00%: undecided",
  ]
}
