expect zigzag(6) == [0, 1, 5, 2, 4, 3]

test "each candidate has each position equally often, at each length" {
  candidates = each(2..10)
  rounds = block(candidates, 7, each(0..3))
  var counts = Map<(Int, Int, Length), Int>()
  for round in rounds {
    expect round.order.sorted() == List.filled_by(candidates, i => Size(i))
    for position, candidate in round.order { counts.increment((candidate, position, round.length)) }
  }

  expect counts.size == 2 * candidates * candidates
  expect Set.of(counts.values()).size == 1
}

test "within rounds, each candidate follows each other one equally often" {
  candidates = each(2..10)
  var counts = Map<(Int, Int, Length), Int>()
  for round in block(candidates, 7, 0) {
    for i in 1..candidates {
      counts.increment((round.order[i - 1], round.order[i], round.length))
    }
  }

  expect counts.size == 2 * candidates * (candidates - 1)
  expect Set.of(counts.values()).size == 1
}

test "a block has the same extra calls in its short rounds as in its long ones" (seed: Int) {
  rounds = block(each(2..6), seed, 0)
  most = each(0, 1, 1000)
  extras = Length.all.map(length => {
    rounds.filter(round => round.length == length).map(round => round.extra_calls(most)).sorted()
  })

  expect extras[0] == extras[1] and extras[0].all(extra => 0 <= extra <= most)
}

test "the order changes with the block and with the seed" {
  other = each(block(4, 1, 1), block(4, 2, 0))
  expect block(4, 1, 0).map(round => round.order) != other.map(round => round.order)
}
