fn exact(take costs: List<F64>) -> Series { Series { costs, clock_error: 0.0 } }

fn Estimate.is_about(self, value: F64, low: F64, high: F64) -> Bool {
  [@value - value, @low - low, @high - high].all(error => error.abs() < 1e-8)
}

// The expected numbers are from the textbook formulas, with Fieller's solved as a quadratic.
test "a cost and a ratio match a worked example" {
  slow = exact([21.0, 19.0, 25.0, 22.0, 18.0])
  fast = exact([10.0, 9.0, 13.0, 10.0, 8.0])
  expect cost(slow, 2.776).is_about(21.0, 17.600108237, 24.399891763)
  expect ratio(slow, fast, 2.776).is_about(2.1, 1.956655310, 2.319913091)
}

test "noise that both candidates met cancels in their ratio" {
  slow = exact([110.0, 165.0, 132.0, 220.0])
  fast = exact([100.0, 150.0, 120.0, 200.0])
  expect cost(slow, 3.0).includes(cost(fast, 3.0).value)
  expect ratio(slow, fast, 3.0).is_about(1.1, 1.1, 1.1)
}

test "steady readings are no surer than the clock" {
  slow = Series { costs: [101.0, 101.0], clock_error: 1.0 }
  fast = Series { costs: [100.0, 100.0], clock_error: 1.0 }
  expect cost(slow, 3.0).is_about(101.0, 100.0, 102.0)
  expect ratio(slow, fast, 3.0).is_about(1.01, 100.0 / 101.0, 102.0 / 99.0)
}

test "a divisor that may be zero leaves the ratio unbounded" {
  steady = exact([50.0, 51.0, 49.0])
  lost = exact([3.0, -2.0, 2.0])
  expect ratio(steady, lost, 3.0).high == F64.infinity()
  expect ratio(steady, lost, 3.0).low > 1.0
  expect ratio(lost, steady, 3.0).low == 0.0
}

test "two costs that are lost in noise may have any ratio" {
  lost = Series { costs: [-3.0, -3.0], clock_error: 0.5 }
  expect ratio(lost, lost, 3.0) == Estimate { value: 1.0, low: 0.0, high: F64.infinity() }
}

test "a negative cost counts as 0, and a half-width of its range lies above that" {
  lost = Series { costs: [-3.0, -3.0], clock_error: 0.5 }
  expect cost(lost, 3.0).is_about(0.0, 0.0, 0.5)
  expect ratio(lost, exact([10.0, 10.0]), 3.0).is_about(0.0, 0.0, 0.05)
}

// The simulated machines are judged by `includes`.
test "a range includes its ends, and nothing beyond them" {
  range = Estimate { value: 2.0, low: 1.0, high: 3.0 }
  expect [0.999, 1.0, 2.0, 3.0, 3.001].filter(number => range.includes(number)) == [1.0, 2.0, 3.0]
}

test "every estimate is in order, and none is negative" (
  first: [(i16, i16); 2],
  rest: List<(i16, i16)>,
) {
  blocks = rest + first
  top = Series { costs: blocks.map(block => F64(block.0)), clock_error: 0.001 }
  bottom = Series { costs: blocks.map(block => F64(block.1)), clock_error: 0.001 }
  for found in [cost(top, 2.0), ratio(top, bottom, 2.0)] {
    expect 0.0 <= found.low <= found.value <= found.high
  }

  expect ratio(top, top, 2.0).includes(1.0)
  expect (ratio(top, bottom, 2.0).low > 1.0) == (ratio(bottom, top, 2.0).high < 1.0)
}
