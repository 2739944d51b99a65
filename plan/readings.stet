// One candidate's readings in one block, and the cost per call that they show.
//
// A name that ends in `_spec` is what the claims hold the code of that name to.

import ./calibration { Nanoseconds, Sizes }
import ./schedule { Length }

// The fewest ticks in which a measured batch's work can be timed. Calibration asks for ten times
// that, so that a candidate has room to speed up as it warms.
pub const min_measured_ticks = 10

pub data Readings { short: List<Nanoseconds> = [], long: List<Nanoseconds> = [] }

pub fn Readings.add(edit self, length: Length, elapsed_ns: Nanoseconds) {
  match length {
    :short => @short.push(elapsed_ns)
    :long => @long.push(elapsed_ns)
  }
}

pub fn Readings.clear(edit self) {
  @short.clear()
  @long.clear()
}

// The slope of time against calls, from the mean short batch to the mean long one. Both have the
// same overhead and the same extra calls, so those cancel.
pub fn Readings.cost_ns(self, sizes: Sizes) -> F64 {
  // Otherwise the overhead wouldn't cancel.
  proved require @short.size == @long.size and @long.size >= 1

  F64(@excess_ns()) / (F64(@long.size) * F64(sizes.long - sizes.short))
}

// How much longer the long batches took than the short ones. It's exact, so that a large overhead
// can't round any of the work away.
fn Readings.excess_ns(self) -> i128 {
  claim result == @long.sum() - @short.sum()

  @long.sum(ns => i128(ns)) - @short.sum(ns => i128(ns))
}

// Whether the batches were long enough for the clock. Behind a large overhead, the sign that they
// weren't is that they all read alike. It doesn't judge the fitted cost, since a stall in a short
// batch can cancel that when the batches are long enough.
pub fn Readings.is_resolved(self, resolution_ns: Nanoseconds) -> Bool {
  claim result == @is_resolved_spec(resolution_ns)

  least_ns = i128(resolution_ns) * min_measured_ticks
  fastest_long = @long.min() else return false
  slowest_long = @long.max() else return false
  fastest = min(fastest_long, @short.min() else fastest_long)
  slowest = max(slowest_long, @short.max() else slowest_long)
  fastest_long >= least_ns and slowest - fastest >= least_ns
}

// Whether each long batch lasted ten ticks, and some two batches were ten ticks apart.
pub spec fn Readings.is_resolved_spec(self, tick: Int) -> Bool {
  all = @short + @long
  @long.size >= 1 and (every long in @long { long >= 10 * tick }) and any slow in all {
    any fast in all { slow - fast >= 10 * tick }
  }
}

// Whether the long batches plainly did more work. It compares the fastest of each size, since a
// stall only adds time. Noise alone passes at most half the time.
pub fn Readings.block_shows_work(self, resolution_ns: Nanoseconds) -> Bool {
  claim result == @block_shows_work_spec(resolution_ns)

  fastest_long = @long.min() else return false
  fastest_short = @short.min() else return false
  fastest_long - fastest_short >= i128(resolution_ns) * min_measured_ticks
}

// Whether there's a short batch that every long one outlasted by ten ticks.
pub spec fn Readings.block_shows_work_spec(self, tick: Int) -> Bool {
  @long.size >= 1 and any short in @short {
    every long in @long { long - short >= 10 * tick }
  }
}

pub proof fn overhead_is_ignored(bare: Readings, burdened: Readings, overhead: Int, sizes: Sizes) {
  require bare.short.size == bare.long.size and bare.long.size >= 1
  require is_raised(burdened.short, bare.short, overhead)
  require is_raised(burdened.long, bare.long, overhead)

  claim identical(burdened.cost_ns(sizes), bare.cost_ns(sizes))
}

// Whether `raised` is `bare` with `overhead` added to each reading.
pub spec fn is_raised(raised: [Nanoseconds], bare: [Nanoseconds], overhead: Int) -> Bool {
  raised.size == bare.size and every i, ns in bare { raised[i] == ns + overhead }
}
