import ./calibration { Sizes }

fn plan_for(candidates: Size, seed: Int) -> Plan {
  Plan {
    sizes: List.filled_by(candidates, i => Sizes { short: i + 1, long: 4 * (i + 1) }),
    blocks: 3,
    seed,
    resolution_ns: 1,
    max_calls: 1000,
    target_ticks: 100,
  }
}

// `time` is given each turn and its place.
fn measure(plan: Plan, time: fn(Turn, Place) -> Int) -> Measurement {
  var measurement = Measurement.new(plan)
  while measurement.next() is some(turn) { measurement.record(time(turn, measurement.place)) }
  measurement
}

test "overheads of a candidate, a position or a block are fitted away" (overhead: u32, seed: Int) {
  measurement = measure(plan_for(3, seed), (turn, place) => {
    fixed = Int(overhead) * (turn.candidate + 1) + 900 * place.position + 70 * place.block
    fixed + turn.calls * [10, 25, 7][turn.candidate]
  })

  expect measurement.costs.size == 3
  for row in measurement.costs { expect row == [10.0, 25.0, 7.0] }
}

test "each block is fitted from its own readings" {
  measurement = measure(plan_for(2, 0), (turn, place) => turn.calls * (place.block + 1))
  expect measurement.costs == [[1.0, 1.0], [2.0, 2.0], [3.0, 3.0]]
}

test "the largest readings don't overflow" {
  measurement = measure(plan_for(3, 0), (_, _) => Int.max_value())
  expect measurement.costs[0] == [0.0, 0.0, 0.0]
}

test "the largest overhead rounds none of the work away" {
  measurement = measure(plan_for(3, 0), (turn, _) => Int.max_value() - 1000 + 7 * turn.calls)
  expect measurement.costs[0] == [7.0, 7.0, 7.0]
}

test "the turns are the same whoever is ahead" (costs: [u16; 3], seed: Int) {
  var tied = List<Turn>(), uneven = List<Turn>()
  _ = measure(plan_for(3, seed), (turn, _) => {
    tied.push(turn)
    turn.calls
  })

  _ = measure(plan_for(3, seed), (turn, _) => {
    uneven.push(turn)
    turn.calls * costs[turn.candidate]
  })

  expect uneven == tied
  expect tied.size == 3 * 12 * 3
}
