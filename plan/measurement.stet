// Walks through the planned blocks, and fits each candidate's cost per call in each of them.
//
// Batch sizes are all that it's given from calibration.

import ./calibration { Nanoseconds, Sizes }
import ./schedule { Round }

// Which batches will run, and on what clock. It's fixed before the first of them.
pub data Plan { sizes: List<Sizes>, blocks: Size, seed: Int, resolution_ns: Nanoseconds }
  where sizes.size >= 2

// The most that the clock's ticks can move a fitted cost: a tick on every long batch, and a tick
// the other way on every short one.
pub fn Plan.clock_error_ns(self, candidate: Size) -> F64 {
  require candidate < @sizes.size

  sizes = @sizes[candidate]
  2.0 * F64(@resolution_ns) / F64(sizes.long - sizes.short)
}

// Each counts from 0, within the one before it.
pub data Place { block: Size, round: Size, position: Size }

pub data Turn { candidate: Size, calls: Int }

pub type Measurement {
  pub readonly plan: Plan,
  pub readonly place: Place,

  // Nanoseconds per call, by completed block and then by candidate.
  pub readonly costs: List<List<F64>>,

  // The rounds of the present block.
  rounds: List<Round>,

  // For each candidate, its long readings less its short ones, so far in the present block.
  excess_ns: List<F64>,
}
  claim @rounds == schedule.block(@plan.sizes.size, @plan.seed, @place.block)
  claim @place.round < @rounds.size and @place.position < @plan.sizes.size
  claim @place.block < @plan.blocks
    or @place == Place { block: @plan.blocks, round: 0, position: 0 }
  claim @costs.size == @place.block and every row in @costs { row.size == @plan.sizes.size }
  claim @excess_ns.size == @plan.sizes.size

pub fn Measurement.new(take plan: Plan) -> Measurement {
  claim result.plan == old plan and result.has_no_readings()

  rounds = schedule.block(plan.sizes.size, plan.seed, 0)
  excess_ns = List.filled(plan.sizes.size, 0.0)
  Measurement {
    plan,
    place: Place { block: 0, round: 0, position: 0 },
    costs: [],
    rounds,
    excess_ns,
  }
}

pub fn Measurement.is_finished(self) -> Bool { @place.block == @plan.blocks }

pub fn Measurement.next(self) -> Turn? {
  claim (result is none) == (@place.block == @plan.blocks)
  claim if result is some(turn) { @plan.asks_for(turn, @place) }

  if @is_finished() { return none }
  round = @rounds[@place.round]
  candidate = round.order[@place.position]
  Turn { candidate, calls: @plan.sizes[candidate].calls(round.length) }
}

// Takes the reading for the turn that `next` returns.
pub fn Measurement.record(edit self, elapsed_ns: Nanoseconds) {
  proved require not @is_finished()

  claim @plan == old @plan
  claim follows(@place, old @place, @plan.sizes.size)

  round = @rounds[@place.round]
  @excess_ns[round.order[@place.position]] += match round.length {
    :short => -F64(elapsed_ns)
    :long => F64(elapsed_ns)
  }

  candidates = @plan.sizes.size
  if @place.position + 1 < candidates {
    @place.position += 1
  } else if @place.round + 1 < @rounds.size {
    @place = Place { block: @place.block, round: @place.round + 1, position: 0 }
  } else {
    @costs.push(
      List.filled_by(candidates, i => slope(@excess_ns[i], @plan.sizes[i], @rounds.size / 2))
    )
    @place = Place { block: @place.block + 1, round: 0, position: 0 }
    @rounds = schedule.block(candidates, @plan.seed, @place.block)
    @excess_ns = List.filled(candidates, 0.0)
  }
}

// The least-squares slope of time against calls, given the same number of batches at both sizes.
// The line's intercept is the fixed overhead.
fn slope(excess_ns: F64, sizes: Sizes, batches_per_size: Size) -> F64 {
  excess_ns / (F64(batches_per_size) * F64(sizes.long - sizes.short))
}

// Lets a claim describe `record`, which it can't call.
pub fn with_reading(take measured: Measurement, elapsed_ns: Nanoseconds) -> Measurement {
  proved require not measured.is_finished()

  measured.record(elapsed_ns)
  measured
}

pub spec fn Measurement.has_no_readings(self) -> Bool {
  @place == Place { block: 0, round: 0, position: 0 }
    and @costs.size == 0
    and every excess in @excess_ns { excess == 0.0 }
}

// Whether `turn` is what the schedule has at `place`.
pub spec fn Plan.asks_for(self, turn: Turn, place: Place) -> Bool {
  schedule.block(@sizes.size, @seed, place.block).get(place.round) is some(round)
    and round.order.get(place.position) == turn.candidate
    and @sizes.get(turn.candidate) is some(sizes)
    and turn.calls == sizes.calls(round.length)
}

// Whether `after` is the very next place, so that none was skipped or repeated.
pub spec fn follows(after: Place, before: Place, candidates: schedule.CandidateCount) -> Bool {
  if before.position + 1 < candidates {
    after.block == before.block
      and after.round == before.round
      and after.position == before.position + 1
  } else if before.round + 1 < schedule.rounds_per_block(candidates) {
    after.block == before.block and after.round == before.round + 1 and after.position == 0
  } else {
    after.block == before.block + 1 and after.round == 0 and after.position == 0
  }
}
