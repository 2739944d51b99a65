// The plan of the measured batches: how many calls each one has, and how small a cost they can
// time. Nothing here sees a measured reading.

import ./calibration { CallLimit, Nanoseconds, Sizes }
import ./readings
import ./schedule { Length, Round }

// A long batch has this many short ones' worth of calls more than a short batch does.
const shorts_apart = calibration.long_factor - 1

// Which batches will run, and on what clock. It's fixed before the first of them.
pub data Plan {
  sizes: List<Sizes>,
  blocks: Size,
  seed: Int,
  resolution_ns: Nanoseconds,
  max_calls: CallLimit,

  // By how many ticks calibration made a long batch outlast a short one.
  target_ticks: Int,
} where sizes.size >= 2 and sizes.all(own => own.long <= max_calls) and target_ticks >= 100

// The fewest and the most calls that a round adds to a size. A negative number takes calls away.
pub data Extras { fewest: Int, most: Int }

// A batch varies by nearly the whole gap between the two sizes, since with much less, a flush that
// comes about once a block stays in step with the blocks.
//
// Near the limit the range is lowered. It's narrowed only as far as it takes to leave a short batch
// long enough for the clock.
pub fn Plan.extras(self, sizes: Sizes) -> Extras {
  proved require sizes.long <= @max_calls

  claim 1 <= sizes.short + result.fewest and sizes.long + result.most <= @max_calls
  claim result.fewest <= 0 <= result.most and result.fewest < result.most
  claim sizes.short + result.most < sizes.long + result.fewest

  // The limit has no effect once it holds seven short batches: four for a long batch, and three for
  // its extra calls.
  claim if 7 * sizes.short <= @max_calls {
    result.fewest == 0 and result.most == 3 * sizes.short - 2
  }

  // If its calls all cost the same, a short batch takes a third of the target, so it keeps ten
  // ticks.
  claim (sizes.short + result.fewest) * @target_ticks >= 30 * sizes.short

  // The gap is three short batches, and the width is two calls under that. One keeps every short
  // batch smaller than any long one. The other holds the smallest sizes, which the slowest calls
  // get, to a single extra call, and the least `max_calls` has room for just that.
  width = shorts_apart * sizes.short - 2

  // The gap took the target, so this is the fewest calls that should still take ten ticks.
  briefest = sizes.short.ceil_div(@target_ticks / (shorts_apart * readings.min_measured_ticks))
  most = min(width, @max_calls - sizes.long)
  Extras { fewest: max(most - width, briefest - sizes.short), most }
}

// How many calls a round adds to a size.
pub fn Plan.added_calls(self, sizes: Sizes, round: Round) -> Int {
  proved require sizes.long <= @max_calls

  claim @extras(sizes).fewest <= result <= @extras(sizes).most

  extras = @extras(sizes)
  extras.fewest + round.extra_calls(extras.most - extras.fewest)
}

// The calls in a short and a long batch together, on average.
pub fn Plan.mean_pair_calls(self, sizes: Sizes) -> i128 {
  proved require sizes.long <= @max_calls

  extras = @extras(sizes)
  i128(sizes.short + extras.fewest) + (sizes.long + extras.most)
}

// Whether a round's draw makes a difference to the calls in its batches.
pub spec fn Plan.can_vary(self, sizes: Sizes) -> Bool {
  sizes.long <= @max_calls and every length: Length {
    @added_calls(sizes, Round { length, order: [], draw: 0 })
      != @added_calls(sizes, Round { length, order: [], draw: 1 })
  }
}

// The most that the clock's ticks can move a fitted cost: a tick on every long batch, and a tick
// the other way on every short one.
pub fn Plan.clock_error_ns(self, candidate: Size) -> F64 {
  require candidate < @sizes.size

  sizes = @sizes[candidate]
  2.0 * F64(@resolution_ns) / F64(sizes.long - sizes.short)
}

// The least cost that a candidate's batch sizes let the clock measure.
pub fn Plan.least_cost_ns(self, candidate: Size) -> F64 {
  require candidate < @sizes.size

  claim if @resolution_ns >= 1 { result > 0.0 }

  sizes = @sizes[candidate]
  F64(readings.min_measured_ticks) * F64(@resolution_ns) / F64(sizes.long - sizes.short)
}

// Each counts from 0, within the one before it.
pub data Place { block: Size, round: Size, position: Size }

pub data Turn { candidate: Size, calls: Int }

// Whether `turn` is what the schedule has at `place`.
pub spec fn Plan.asks_for(self, turn: Turn, place: Place) -> Bool {
  schedule.block(@sizes.size, @seed, place.block).get(place.round) is some(round)
    and round.order.get(place.position) == turn.candidate
    and @sizes.get(turn.candidate) is some(sizes)
    and turn.calls == sizes.calls(round.length) + @added_calls(sizes, round)
}
