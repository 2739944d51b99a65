// Shows that a block ends with as many short readings of each candidate as long ones, which is why
// a fixed overhead cancels. Nothing here runs.

part of measurement

// How many batches of one length a candidate has had, once `done` turns of a round are over.
spec fn turns_taken(rounds: [Round], round: Int, done: Int, candidate: Int, length: Length) -> Int {
  opaque

  present = rounds.get(round) else return 0
  has_run = any position, other in present.order { other == candidate and position < done }
  schedule.rounds_of(rounds[..round], length) + Int(present.length == length and has_run)
}

// Whether each candidate has one reading for each turn that it has taken.
spec fn is_tallied(pending: [Readings], rounds: [Round], round: Int, done: Int) -> Bool {
  every candidate, own in pending {
    own.short.size == turns_taken(rounds, round, done, candidate, :short)
      and own.long.size == turns_taken(rounds, round, done, candidate, :long)
  }
}

proof fn round_ends(rounds: [Round], round: Int, candidates: Size) {
  require 0 <= round < rounds.size and schedule.is_lineup(rounds[round].order, candidates)

  claim every candidate in 0..candidates {
    every length: Length {
      turns_taken(rounds, round, candidates, candidate, length)
        == schedule.rounds_of(rounds[..round + 1], length)
    }
  }

  // A round has as many different candidates as there are, so none is missing.
  pigeonhole_in_range(rounds[round].order, other => other, 0, candidates)
}
