// Decides the order in which candidates run. Nothing here sees a reading.
//
// A round runs each candidate once. A block is a Williams design: a set of rounds in which each
// candidate takes each position, and directly follows each other candidate, equally often. The
// block holds that design twice, once in short batches and once in long ones.
//
// Each round also gets a random number of extra calls. If every block had the same number of calls,
// a candidate's periodic work, such as a flush on every tenth call, could fall on the same calls of
// every block, and so favor its short batches or its long ones throughout.

import random

pub type CandidateCount = Size where it >= 2
pub type Length = short | long
pub type ExtraCalls = Int where 0 <= it < Int.max_value()

// `draw` is a random number, which decides the round's extra calls.
pub data Round { length: Length, order: List<Size>, draw: Size = 0 }

// How many calls, from 0 to `most`, are added to a batch in this round.
pub fn Round.extra_calls(self, most: ExtraCalls) -> Int { @draw % (most + 1) }

// Returns the rounds of the block at `index`.
pub fn block(candidates: CandidateCount, seed: Int, index: Int) -> List<Round> {
  claim result.size == rounds_per_block(candidates)
  claim every round in result { is_lineup(round.order, candidates) }
  claim is_balanced(result, candidates)
  claim every length: Length { 2 * rounds_of(result, length) == result.size }

  // Short batches get as many extra calls as long ones, so those cancel as an overhead does.
  claim every most: ExtraCalls {
    all_extra_calls(result, :short, most) == all_extra_calls(result, :long, most)
  }

  var rng = random.stream(seed, index)
  draws = List.filled_by(rounds_per_block(candidates) / 2, _ => Size(rng.below(1 << 56)))
  var rounds = drawn_design(candidates, :short, draws) + drawn_design(candidates, :long, draws)
  spec unshuffled = rounds
  prove is_balanced(unshuffled, candidates)

  // In a fixed order, periodic noise could fall on the same candidate in every block.
  rng.shuffle(edit rounds)
  rounds
}

// The design, with one of `draws` for each round.
fn drawn_design(candidates: CandidateCount, length: Length, draws: [Size]) -> List<Round> {
  proved require 2 * draws.size == rounds_per_block(candidates)

  claim result.size == draws.size
  claim every round in result {
    round.length == length and is_lineup(round.order, candidates)
  }

  claim every candidate in 0..candidates {
    every position in 0..candidates {
      every other: Length {
        appearances(result, candidate, position, other)
          == if other == length { squares(candidates) } else { 0 }
      }
    }
  }

  claim every most: ExtraCalls {
    every other: Length {
      all_extra_calls(result, other, most)
        == if other == length { draws.sum(draw => draw % (most + 1)) } else { 0 }
    }
  }

  rounds = design(candidates, length)
  List.filled_by(rounds.size, i => Round { ..rounds[i], draw: draws[i] })
}

pub fn rounds_per_block(candidates: CandidateCount) -> Int {
  if candidates % 2 == 0 { 2 * candidates } else { 4 * candidates }
}

// With an odd number of candidates, it takes a square and its mirror image to balance who follows
// whom.
fn design(candidates: CandidateCount, length: Length) -> List<Round> {
  claim every candidate in 0..candidates {
    every position in 0..candidates {
      every other: Length {
        appearances(result, candidate, position, other)
          == if other == length { squares(candidates) } else { 0 }
      }
    }
  }

  first = zigzag(candidates)
  square = latin_square(first, length)
  if candidates % 2 == 0 { square } else { square + latin_square(first.reversed(), length) }
}

// Returns 0, 1, n - 1, 2, n - 2 and so on.
fn zigzag(candidates: CandidateCount) -> List<Size> {
  claim is_lineup(result, candidates)

  List.filled_by(candidates, position => {
    if position == 0 {
      0
    } else if position % 2 == 1 {
      position / 2 + 1
    } else {
      candidates - position / 2
    }
  })
}

// Each round replaces every candidate of the round before with the next candidate.
fn latin_square(first: [Size], length: Length) -> List<Round> {
  proved require is_lineup(first, first.size)

  claim result.size == first.size
  claim every round in result { is_lineup(round.order, first.size) }
  claim every candidate in 0..first.size {
    every position in 0..first.size {
      every other: Length {
        appearances(result, candidate, position, other) == Int(other == length)
      }
    }
  }

  rounds = List.filled_by(first.size, shift => {
    Round { length, order: first.map(candidate => shifted(candidate, shift, first.size)) }
  })

  // Exactly one shift brings a candidate to a position.
  prove every candidate in 0..first.size {
    every position in 0..first.size { appearances(rounds, candidate, position, length) == 1 }
  } by {
    spec gap = candidate - first[position]
    appears_once(rounds, candidate, position, length, if gap < 0 { gap + first.size } else { gap })
  }

  rounds
}

fn shifted(candidate: Size, shift: Size, candidates: Size) -> Size {
  if candidate + shift < candidates { candidate + shift } else { candidate + shift - candidates }
}

// Whether `order` has each candidate exactly once.
pub spec fn is_lineup(order: [Size], candidates: Int) -> Bool {
  order.size == candidates
    and (every candidate in order { candidate < candidates })
    and every i in 0..order.size {
      every j in 0..i { order[i] != order[j] }
    }
}

// Whether every candidate has every position equally often, in short batches and in long ones.
pub spec fn is_balanced(rounds: [Round], candidates: Int) -> Bool {
  every candidate in 0..candidates {
    every position in 0..candidates {
      every length: Length {
        appearances(rounds, candidate, position, length) == squares(candidates)
      }
    }
  }
}

spec fn squares(candidates: Int) -> Int {
  if candidates % 2 == 0 { 1 } else { 2 }
}

pub spec fn rounds_of(rounds: [Round], length: Length) -> Int {
  rounds.count(round => round.length == length)
}

spec fn all_extra_calls(rounds: [Round], length: Length, most: ExtraCalls) -> Int {
  rounds.sum(round => if round.length == length { round.extra_calls(most) } else { 0 })
}

pub spec fn appearances(rounds: [Round], candidate: Int, position: Int, length: Length) -> Int {
  rounds.count(round => appears(round, candidate, position, length))
}

spec fn appears(round: Round, candidate: Int, position: Int, length: Length) -> Bool {
  round.length == length and 0 <= position < round.order.size and round.order[position] == candidate
}

proof fn appears_once(rounds: [Round], candidate: Int, position: Int, length: Length, at: Int) {
  require 0 <= at < rounds.size
  require every i, round in rounds { appears(round, candidate, position, length) == (i == at) }

  claim appearances(rounds, candidate, position, length) == 1
}
