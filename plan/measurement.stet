// Walks through the planned blocks, and fits each candidate's cost per call in each of them.
//
// The plan's batch sizes are all that it's given from calibration.

import ./batches { Place, Plan, Turn }
import ./calibration { Nanoseconds }
import ./readings { Readings }
import ./schedule { Length, Round }

part tally

pub type Measurement {
  pub readonly plan: Plan,
  pub readonly place: Place,

  // Nanoseconds per call, by completed block and then by candidate.
  pub readonly costs: List<List<F64>>,

  // For each candidate, whether its batches were too brief for the clock in any completed block.
  pub readonly too_brief: List<Bool>,

  // For each candidate, in how many completed blocks `Readings.block_shows_work` held.
  pub readonly blocks_showing_work: List<Int>,

  // The rounds of the present block.
  rounds: List<Round>,

  // Each candidate's readings so far in the present block.
  pending: List<Readings>,
}
  claim @rounds == schedule.block(@plan.sizes.size, @plan.seed, @place.block)
  claim @place.round < @rounds.size and @place.position < @plan.sizes.size
  claim @place.block < @plan.blocks
    or @place == Place { block: @plan.blocks, round: 0, position: 0 }
  claim @costs.size == @place.block and every row in @costs { row.size == @plan.sizes.size }
  claim @pending.size == @plan.sizes.size and @too_brief.size == @plan.sizes.size
  claim @blocks_showing_work.size == @plan.sizes.size
    and every count in @blocks_showing_work { 0 <= count <= @place.block }
  claim is_tallied(@pending, @rounds, @place.round, @place.position)

pub fn Measurement.new(take plan: Plan) -> Measurement {
  claim result.plan == old plan and result.has_no_readings()

  rounds = schedule.block(plan.sizes.size, plan.seed, 0)
  too_brief = List.filled(plan.sizes.size, false)
  blocks_showing_work = List.filled(plan.sizes.size, 0)
  pending = List.filled(plan.sizes.size, Readings {})
  Measurement {
    plan,
    place: Place { block: 0, round: 0, position: 0 },
    costs: [],
    too_brief,
    blocks_showing_work,
    rounds,
    pending,
  }
}

// Whether any reading has been taken.
pub fn Measurement.has_begun(self) -> Bool { @place != Place { block: 0, round: 0, position: 0 } }

pub fn Measurement.is_finished(self) -> Bool { @place.block == @plan.blocks }

pub fn Measurement.next(self) -> Turn? {
  claim (result is none) == (@place.block == @plan.blocks)
  claim if result is some(turn) { @plan.asks_for(turn, @place) }

  if @is_finished() { return none }
  round = @rounds[@place.round]
  candidate = round.order[@place.position]
  sizes = @plan.sizes[candidate]
  Turn { candidate, calls: sizes.calls(round.length) + @plan.added_calls(sizes, round) }
}

// Takes the reading for the turn that `next` returns.
pub fn Measurement.record(edit self, elapsed_ns: Nanoseconds) {
  proved require not @is_finished()

  claim @plan == old @plan
  claim follows(@place, old @place, @plan.sizes.size)

  // The reading counts once, for the candidate and the size that were asked for. A block's cost is
  // fitted from its candidate's own readings and sizes, and never changes afterward.
  claim every candidate in 0..@plan.sizes.size {
    if (old self).due(candidate, elapsed_ns) returns own {
      if @place.block == old @place.block {
        @pending[candidate] == own
      } else {
        identical(@costs[old @place.block][candidate], own.cost_ns(@plan.sizes[candidate]))
      }
    }
  }

  claim identical(@costs[..old @costs.size], old @costs)

  // A candidate is marked exactly when a block of its batches was too brief, and stays marked.
  claim every candidate in 0..@plan.sizes.size {
    if (old self).due(candidate, elapsed_ns) returns own {
      @too_brief[candidate]
        == ((old @too_brief)[candidate]
          or (@place.block != old @place.block and not own.is_resolved_spec(@plan.resolution_ns)))
    }
  }

  // A block counts as a candidate's work exactly when its own readings show that.
  claim every candidate in 0..@plan.sizes.size {
    if (old self).due(candidate, elapsed_ns) returns own {
      @blocks_showing_work[candidate] - (old @blocks_showing_work)[candidate]
        == Int(@place.block != old @place.block and own.block_shows_work_spec(@plan.resolution_ns))
    }
  }

  round = @rounds[@place.round]
  @pending[round.order[@place.position]].add(round.length, elapsed_ns)

  candidates = @plan.sizes.size
  prove is_tallied(@pending, @rounds, @place.round, @place.position + 1)

  if @place.position + 1 < candidates {
    @place.position += 1
  } else if @place.round + 1 < @rounds.size {
    prove is_tallied(@pending, @rounds, @place.round + 1, 0) by {
      round_ends(@rounds, @place.round, candidates)
    }

    @place = Place { block: @place.block, round: @place.round + 1, position: 0 }
  } else {
    prove every own in @pending {
      2 * own.short.size == @rounds.size and 2 * own.long.size == @rounds.size
    } by {
      round_ends(@rounds, @place.round, candidates)
    }

    @costs.push(List.filled_by(candidates, i => @pending[i].cost_ns(@plan.sizes[i])))
    @too_brief = List.filled_by(candidates, i => {
      @too_brief[i] or not @pending[i].is_resolved(@plan.resolution_ns)
    })

    @blocks_showing_work = List.filled_by(candidates, i => {
      @blocks_showing_work[i] + Int(@pending[i].block_shows_work(@plan.resolution_ns))
    })

    @place = Place { block: @place.block + 1, round: 0, position: 0 }
    @rounds = schedule.block(candidates, @plan.seed, @place.block)
    for edit own in @pending { own.clear() }
  }
}

// Lets a claim describe `record`, which it can't call.
pub fn with_reading(take measured: Measurement, elapsed_ns: Nanoseconds) -> Measurement {
  proved require not measured.is_finished()

  measured.record(elapsed_ns)
  measured
}

pub spec fn Measurement.has_no_readings(self) -> Bool {
  @place == Place { block: 0, round: 0, position: 0 }
    and @costs.size == 0
    and not @too_brief.has(true)
    and every own in @pending { own.short.is_empty() and own.long.is_empty() }
}

// What a candidate's readings in this block should be, once the present turn's has been taken. Only
// a claim calls this, to check `record`, so it mustn't share its code.
fn Measurement.due(self, candidate: Size, elapsed_ns: Nanoseconds) -> Readings {
  proved require candidate < @pending.size

  own = @pending[candidate]
  round = @rounds[@place.round]
  if candidate != round.order[@place.position] { return own }
  match round.length {
    :short => Readings { ..own, short: own.short + [elapsed_ns] }
    :long => Readings { ..own, long: own.long + [elapsed_ns] }
  }
}

// Whether `after` is the very next place, so that none was skipped or repeated.
pub spec fn follows(after: Place, before: Place, candidates: schedule.CandidateCount) -> Bool {
  if before.position + 1 < candidates {
    after.block == before.block
      and after.round == before.round
      and after.position == before.position + 1
  } else if before.round + 1 < schedule.rounds_per_block(candidates) {
    after.block == before.block and after.round == before.round + 1 and after.position == 0
  } else {
    after.block == before.block + 1 and after.round == 0 and after.position == 0
  }
}
