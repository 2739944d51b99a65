// Walks through the planned blocks, and fits each candidate's cost per call in each of them.
//
// Batch sizes are all that it's given from calibration.

import ./calibration { CallLimit, Nanoseconds, Sizes }
import ./readings { Readings }
import ./schedule { Length, Round }

part tally

// Which batches will run, and on what clock. It's fixed before the first of them.
pub data Plan {
  sizes: List<Sizes>,
  blocks: Size,
  seed: Int,
  resolution_ns: Nanoseconds,
  max_calls: CallLimit,

  // By how many ticks calibration made a long batch outlast a short one.
  target_ticks: Int,
} where sizes.size >= 2 and sizes.all(own => own.long <= max_calls) and target_ticks >= 100

// The fewest and the most calls that a round adds to a size. A negative number takes calls away.
pub data Extras { fewest: Int, most: Int }

// A batch varies by nearly three short ones, since with much less, a flush that comes about once a
// block stays in step with the blocks. A short batch still has fewer calls than any long one.
//
// Near the limit the range is lowered. It's narrowed only as far as it takes to leave a short batch
// long enough for the clock.
pub fn Plan.extras(self, sizes: Sizes) -> Extras {
  proved require sizes.long <= @max_calls

  claim 1 <= sizes.short + result.fewest and sizes.long + result.most <= @max_calls
  claim result.fewest <= 0 <= result.most and result.fewest < result.most
  claim sizes.short + result.most < sizes.long + result.fewest
  claim if 7 * sizes.short <= @max_calls {
    result.fewest == 0 and result.most == 3 * sizes.short - 2
  }

  // If its calls all cost the same, a short batch takes a third of the target, so it keeps ten
  // ticks.
  claim (sizes.short + result.fewest) * @target_ticks >= 30 * sizes.short

  briefest = sizes.short.ceil_div(@target_ticks / (3 * readings.min_measured_ticks))
  width = 3 * sizes.short - 2
  most = min(width, @max_calls - sizes.long)
  Extras { fewest: max(most - width, briefest - sizes.short), most }
}

// How many calls a round adds to a size.
pub fn Plan.added_calls(self, sizes: Sizes, round: Round) -> Int {
  proved require sizes.long <= @max_calls

  claim @extras(sizes).fewest <= result <= @extras(sizes).most

  extras = @extras(sizes)
  extras.fewest + round.extra_calls(extras.most - extras.fewest)
}

// The calls in a short and a long batch together, on average.
pub fn Plan.mean_pair_calls(self, sizes: Sizes) -> i128 {
  proved require sizes.long <= @max_calls

  extras = @extras(sizes)
  i128(sizes.short + extras.fewest) + (sizes.long + extras.most)
}

// Whether a round's draw makes a difference to the calls in its batches.
pub spec fn Plan.can_vary(self, sizes: Sizes) -> Bool {
  sizes.long <= @max_calls and every length: Length {
    @added_calls(sizes, Round { length, order: [], draw: 0 })
      != @added_calls(sizes, Round { length, order: [], draw: 1 })
  }
}

// The most that the clock's ticks can move a fitted cost: a tick on every long batch, and a tick
// the other way on every short one.
pub fn Plan.clock_error_ns(self, candidate: Size) -> F64 {
  require candidate < @sizes.size

  sizes = @sizes[candidate]
  2.0 * F64(@resolution_ns) / F64(sizes.long - sizes.short)
}

// The least cost that a candidate's batch sizes let the clock measure.
pub fn Plan.least_cost_ns(self, candidate: Size) -> F64 {
  require candidate < @sizes.size

  claim if @resolution_ns >= 1 { result > 0.0 }

  sizes = @sizes[candidate]
  F64(readings.min_measured_ticks) * F64(@resolution_ns) / F64(sizes.long - sizes.short)
}

// Each counts from 0, within the one before it.
pub data Place { block: Size, round: Size, position: Size }

pub data Turn { candidate: Size, calls: Int }

pub type Measurement {
  pub readonly plan: Plan,
  pub readonly place: Place,

  // Nanoseconds per call, by completed block and then by candidate.
  pub readonly costs: List<List<F64>>,

  // For each candidate, whether its batches were too brief for the clock in any completed block.
  pub readonly too_brief: List<Bool>,

  // For each candidate, in how many completed blocks `Readings.block_shows_work` held.
  pub readonly blocks_showing_work: List<Int>,

  // The rounds of the present block.
  rounds: List<Round>,

  // Each candidate's readings so far in the present block.
  pending: List<Readings>,
}
  claim @rounds == schedule.block(@plan.sizes.size, @plan.seed, @place.block)
  claim @place.round < @rounds.size and @place.position < @plan.sizes.size
  claim @place.block < @plan.blocks
    or @place == Place { block: @plan.blocks, round: 0, position: 0 }
  claim @costs.size == @place.block and every row in @costs { row.size == @plan.sizes.size }
  claim @pending.size == @plan.sizes.size and @too_brief.size == @plan.sizes.size
  claim @blocks_showing_work.size == @plan.sizes.size
    and every count in @blocks_showing_work { 0 <= count <= @place.block }
  claim is_tallied(@pending, @rounds, @place.round, @place.position)

pub fn Measurement.new(take plan: Plan) -> Measurement {
  claim result.plan == old plan and result.has_no_readings()

  rounds = schedule.block(plan.sizes.size, plan.seed, 0)
  too_brief = List.filled(plan.sizes.size, false)
  blocks_showing_work = List.filled(plan.sizes.size, 0)
  pending = List.filled(plan.sizes.size, Readings {})
  Measurement {
    plan,
    place: Place { block: 0, round: 0, position: 0 },
    costs: [],
    too_brief,
    blocks_showing_work,
    rounds,
    pending,
  }
}

// Whether any reading has been taken.
pub fn Measurement.has_begun(self) -> Bool { @place != Place { block: 0, round: 0, position: 0 } }

pub fn Measurement.is_finished(self) -> Bool { @place.block == @plan.blocks }

pub fn Measurement.next(self) -> Turn? {
  claim (result is none) == (@place.block == @plan.blocks)
  claim if result is some(turn) { @plan.asks_for(turn, @place) }

  if @is_finished() { return none }
  round = @rounds[@place.round]
  candidate = round.order[@place.position]
  sizes = @plan.sizes[candidate]
  Turn { candidate, calls: sizes.calls(round.length) + @plan.added_calls(sizes, round) }
}

// Takes the reading for the turn that `next` returns.
pub fn Measurement.record(edit self, elapsed_ns: Nanoseconds) {
  proved require not @is_finished()

  claim @plan == old @plan
  claim follows(@place, old @place, @plan.sizes.size)

  // The reading counts once, for the candidate and the size that were asked for. A block's cost is
  // fitted from its candidate's own readings and sizes, and never changes afterward.
  claim every candidate in 0..@plan.sizes.size {
    if (old self).due(candidate, elapsed_ns) returns own {
      if @place.block == old @place.block {
        @pending[candidate] == own
      } else {
        identical(@costs[old @place.block][candidate], own.cost_ns(@plan.sizes[candidate]))
      }
    }
  }

  claim identical(@costs[..old @costs.size], old @costs)

  // A candidate is marked exactly when a block of its batches was too brief, and stays marked.
  claim every candidate in 0..@plan.sizes.size {
    if (old self).due(candidate, elapsed_ns) returns own {
      @too_brief[candidate]
        == ((old @too_brief)[candidate]
          or (@place.block != old @place.block and not own.is_resolved_spec(@plan.resolution_ns)))
    }
  }

  // A block counts as a candidate's work exactly when its own readings show that.
  claim every candidate in 0..@plan.sizes.size {
    if (old self).due(candidate, elapsed_ns) returns own {
      @blocks_showing_work[candidate] - (old @blocks_showing_work)[candidate]
        == Int(@place.block != old @place.block and own.block_shows_work_spec(@plan.resolution_ns))
    }
  }

  round = @rounds[@place.round]
  @pending[round.order[@place.position]].add(round.length, elapsed_ns)

  candidates = @plan.sizes.size
  prove is_tallied(@pending, @rounds, @place.round, @place.position + 1)

  if @place.position + 1 < candidates {
    @place.position += 1
  } else if @place.round + 1 < @rounds.size {
    prove is_tallied(@pending, @rounds, @place.round + 1, 0) by {
      round_ends(@rounds, @place.round, candidates)
    }

    @place = Place { block: @place.block, round: @place.round + 1, position: 0 }
  } else {
    prove every own in @pending {
      2 * own.short.size == @rounds.size and 2 * own.long.size == @rounds.size
    } by {
      round_ends(@rounds, @place.round, candidates)
    }

    @costs.push(List.filled_by(candidates, i => @pending[i].cost_ns(@plan.sizes[i])))
    @too_brief = List.filled_by(candidates, i => {
      @too_brief[i] or not @pending[i].is_resolved(@plan.resolution_ns)
    })

    @blocks_showing_work = List.filled_by(candidates, i => {
      @blocks_showing_work[i] + Int(@pending[i].block_shows_work(@plan.resolution_ns))
    })

    @place = Place { block: @place.block + 1, round: 0, position: 0 }
    @rounds = schedule.block(candidates, @plan.seed, @place.block)
    for edit own in @pending { own.clear() }
  }
}

// Lets a claim describe `record`, which it can't call.
pub fn with_reading(take measured: Measurement, elapsed_ns: Nanoseconds) -> Measurement {
  proved require not measured.is_finished()

  measured.record(elapsed_ns)
  measured
}

pub spec fn Measurement.has_no_readings(self) -> Bool {
  @place == Place { block: 0, round: 0, position: 0 }
    and @costs.size == 0
    and not @too_brief.has(true)
    and every own in @pending { own.short.is_empty() and own.long.is_empty() }
}

// What a candidate's readings in this block should be, once the present turn's has been taken. Only
// a claim calls this, to check `record`, so it mustn't share its code.
fn Measurement.due(self, candidate: Size, elapsed_ns: Nanoseconds) -> Readings {
  proved require candidate < @pending.size

  own = @pending[candidate]
  round = @rounds[@place.round]
  if candidate != round.order[@place.position] { return own }
  match round.length {
    :short => Readings { ..own, short: own.short + [elapsed_ns] }
    :long => Readings { ..own, long: own.long + [elapsed_ns] }
  }
}

// Whether `turn` is what the schedule has at `place`.
pub spec fn Plan.asks_for(self, turn: Turn, place: Place) -> Bool {
  schedule.block(@sizes.size, @seed, place.block).get(place.round) is some(round)
    and round.order.get(place.position) == turn.candidate
    and @sizes.get(turn.candidate) is some(sizes)
    and turn.calls == sizes.calls(round.length) + @added_calls(sizes, round)
}

// Whether `after` is the very next place, so that none was skipped or repeated.
pub spec fn follows(after: Place, before: Place, candidates: schedule.CandidateCount) -> Bool {
  if before.position + 1 < candidates {
    after.block == before.block
      and after.round == before.round
      and after.position == before.position + 1
  } else if before.round + 1 < schedule.rounds_per_block(candidates) {
    after.block == before.block and after.round == before.round + 1 and after.position == 0
  } else {
    after.block == before.block + 1 and after.round == 0 and after.position == 0
  }
}
