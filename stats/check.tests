fn timed(low: F64, high: F64) -> Evidence {
  Evidence { range: Estimate { value: low, low, high }, is_timed: true }
}

fn untimed(low: F64, high: F64) -> Evidence { Evidence { ..timed(low, high), is_timed: false } }

// The baseline is candidate 0, and the limits are 0.8 and 1.25.
fn check_of(others: [Evidence], baseline: Evidence = timed(1.0, 1.0)) -> Check {
  judge([baseline] + others, 0, 0.25)
}

fn finding_between(low: F64, high: F64) -> Finding? { check_of([timed(low, high)]).findings[1] }

const just_above = 1.25.nextafter(2.0)
const just_below = 0.8.nextafter(0.0)

test finding_between {
  just_above, 2.0     => :regressed
  2.0, F64.infinity() => :regressed
  1.25, 2.0           => :undecided
  1.0, just_above     => :undecided
  0.0, F64.infinity() => :undecided
  0.0, just_below     => :improved
  0.8, 1.25           => :equivalent
  0.8, 0.8            => :equivalent
  1.25, 1.25          => :equivalent
  0.5, 0.8            => :acceptable
  just_below, 1.25    => :acceptable
}

test "an untimed cost on either side is undecided, whatever the range" {
  (low, high) = each((2.0, 3.0), (0.9, 1.1), (0.5, 1.1), (0.1, 0.2))
  expect check_of([untimed(low, high), timed(1.0, 1.0)]).findings == [none, :undecided, :equivalent]
  expect check_of([timed(low, high)], baseline: untimed(1.0, 1.0)).findings == [none, :undecided]
}

test "a regression outranks an undecided candidate, which outranks the rest" {
  fine: List<Evidence> = [timed(0.1, 0.2), timed(0.9, 1.1), timed(0.5, 1.1)]
  expect check_of(fine).outcome == :passed
  expect check_of(fine + [timed(1.0, 2.0)]).outcome == :undecided
  expect check_of(fine + [timed(1.0, 2.0), timed(2.0, 3.0)]).outcome == :failed
  expect check_of([timed(2.0, 3.0), untimed(1.0, 1.0)]).outcome == :failed
}
