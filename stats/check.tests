fn timed(low: F64, high: F64) -> Evidence {
  Evidence { range: Estimate { value: low, low, high }, is_timed: true }
}

fn untimed(low: F64, high: F64) -> Evidence { Evidence { ..timed(low, high), is_timed: false } }

// The baseline is candidate 0, and the limits are 0.8 and 1.25.
fn check_of(others: [Evidence], baseline: Evidence = timed(1.0, 1.0), blocks: Size = 30) -> Check {
  judge([baseline] + others, 0, 0.25, blocks)
}

fn finding_between(low: F64, high: F64) -> Finding? { check_of([timed(low, high)]).findings[1] }

const just_above = 1.25.nextafter(2.0)
const just_below = 0.8.nextafter(0.0)

test finding_between {
  just_above, 2.0     => :regressed
  2.0, F64.infinity() => :regressed
  1.25, 2.0           => :undecided
  1.0, just_above     => :undecided
  0.0, F64.infinity() => :undecided
  0.0, just_below     => :improved
  0.8, 1.25           => :equivalent
  0.8, 0.8            => :equivalent
  1.25, 1.25          => :equivalent
  0.5, 0.8            => :acceptable
  just_below, 1.25    => :acceptable
}

test "an untimed cost on either side is undecided, whatever the range" {
  (low, high) = each((2.0, 3.0), (0.9, 1.1), (0.5, 1.1), (0.1, 0.2))
  expect check_of([untimed(low, high), timed(1.0, 1.0)]).findings == [none, :undecided, :equivalent]
  expect check_of([timed(low, high)], baseline: untimed(1.0, 1.0)).findings == [none, :undecided]
}

test "a regression outranks an undecided candidate, which outranks the rest" {
  fine: List<Evidence> = [timed(0.1, 0.2), timed(0.9, 1.1), timed(0.5, 1.1)]
  expect check_of(fine).outcome == :passed
  expect check_of(fine + [timed(1.0, 2.0)]).outcome == :undecided
  expect check_of(fine + [timed(1.0, 2.0), timed(2.0, 3.0)]).outcome == :failed
  expect check_of([timed(2.0, 3.0), untimed(1.0, 1.0)]).outcome == :failed
}

// With 30 blocks, a range from 1 to 2 needs 289.5, and one from 1 to 1.5 needs 99.1.
test "the suggestion is the largest need of an undecided candidate, rounded up" {
  expect check_of([timed(1.0, 1.5)]).suggested_blocks == 100
  expect check_of([timed(1.0, 1.5), timed(1.0, 2.0), timed(1.0, 1.5)]).suggested_blocks == 290
  expect check_of([timed(each(0.0, 0.1), 1.0), timed(1.0, 1.5)]).suggested_blocks == 100
}

test "the suggestion is at least twice the blocks, and there's none over 100,000" {
  expect check_of([timed(1.24, 1.26)]).suggested_blocks == 60
  expect check_of([timed(1.24, 1.26)], blocks: 50_000).suggested_blocks == 100_000
  expect check_of([timed(1.24, 1.26)], blocks: 50_001).suggested_blocks is none
  expect check_of([timed(1.0, 2.0)], blocks: 10_363).suggested_blocks == 99_993
  expect check_of([timed(1.24, 1.26), timed(1.0, 2.0)], blocks: 10_364).suggested_blocks is none
  expect check_of([timed(each(1.0, 1e-300), 1e300)], blocks: 1 << 56).suggested_blocks is none
}

test "nothing is suggested for an untimed cost, or an undecided range with an open end" {
  other = each(untimed(1.0, 1.0), timed(0.0, 2.0), timed(1.0, F64.infinity()))
  check = check_of([timed(1.0, 1.5), other])
  expect check.outcome == :undecided and check.suggested_blocks is none
  expect check_of([timed(1.0, 1.5)], baseline: untimed(1.0, 1.0)).suggested_blocks is none
}

test "a failed check suggests nothing, though a candidate is undecided" {
  expect check_of([timed(1.0, 1.5), timed(2.0, 3.0)]).suggested_blocks is none
}
