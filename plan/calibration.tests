// Returns the sizes that it settles on, or none if the candidate is unmeasurable. `time` is given
// the batch's number and its calls.
fn calibrate(max_calls: CallLimit, time: fn(Int, Int) -> Int) -> Sizes? {
  var calibration = Calibration.new(3000, max_calls), number = 0
  loop {
    expect calibration.calls() <= max_calls
    match calibration.record(time(number, calibration.calls())) {
      :unsettled => number += 1
      :settled(found) => return found.sizes
      :unmeasurable => return none
    }
  }
}

// At 10 ns a call, these are the first sizes that are 3000 ns apart.
const enough = Sizes { short: 128, long: 512 }

test "batches grow until the long one takes the target more than the short one" {
  expect calibrate(1 << 40, (_, calls) => 10 * calls) == enough
}

test "a slow candidate keeps the smallest batches" {
  expect calibrate(1 << 40, (_, calls) => 1000 * calls) == Sizes { short: 1, long: 4 }
}

test "a large overhead doesn't pass for work" {
  expect calibrate(1 << 40, (_, calls) => 1_000_000 + 10 * calls) == enough
}

test "one stall doesn't settle on batches that are too small" {
  stalled = each(0..14)
  sizes = calibrate(
    1 << 40,
    (number, calls) => 10 * calls + if number == stalled { 1_000_000 } else { 0 },
  )
  expect sizes == enough
}

test "four wild readings don't make a candidate unmeasurable, whatever the limit" (
  wild: [(u8, Nanoseconds); 4],
) {
  (cost, max_calls) = each((1000, 5), (1000, 7), (1000, 8), (500, 8), (10, 403), (10, 1 << 40))
  sizes = calibrate(max_calls, (number, calls) => {
    wild.first_where(((at, _)) => at % 32 == number)?.1 else cost * calls
  })

  expect sizes is not none
}

test "sizes aren't accepted until a short batch takes a tenth of the target" {
  (first_ns, short) = each((300, 1), (299, 2))
  sizes = calibrate(1 << 40, (_, calls) => if calls == 1 { first_ns } else { 1000 * calls })
  expect sizes == Sizes { short, long: 4 * short }
}

test "the largest batches that the limit allows are tried" {
  expect calibrate(403, (_, calls) => 10 * calls) == Sizes { short: 100, long: 400 }
  expect calibrate(399, (_, calls) => 10 * calls) is none
}

test "calls that take no time are unmeasurable" {
  reading = each(0, 25, Int.max_value())
  expect calibrate(each(5, 1 << 40, Int.max_value()), (_, _) => reading) is none
}

// The first reading is the fastest. The trials after it fail, with `failed_ns` in both batches.
fn with_failed_trials(first_ns: Int, failed_ns: [Int]) -> Sizes? {
  calibrate(1 << 40, (number, calls) => {
    if number < 2 { first_ns } else { failed_ns.get(number / 2 - 1) else first_ns + 1000 * calls }
  })
}

test "the sixth overrun ends calibration, and each has to take twice the one before" {
  (first_ns, bar_ns) = each((10, 3000), (5000, 50_000))
  var failed_ns = List.filled_by(6, i => bar_ns << i)
  expect with_failed_trials(first_ns, failed_ns) is none
  expect with_failed_trials(first_ns, failed_ns[..5]) is not none

  failed_ns[each(0, 5)] -= 1
  expect with_failed_trials(first_ns, failed_ns) is not none
}
