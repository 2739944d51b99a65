// Finds batch sizes for one candidate, by doubling them until the clock can tell a long batch from
// a short one.
//
// It judges the difference between the two, and not a batch's own time, since a large fixed
// overhead would make even a single call look long enough. A short batch has to last a while
// too, or the difference may come from rare slow calls that only happened to be in the long ones.
//
// Doubling can't outgrow slow calls that grow with the batches, such as an array's copy. So it
// stops if trials keep failing in batches that are already long enough, and are still getting
// longer.

import ./schedule { Length }

// A long batch has this many times the calls of a short one.
pub const long_factor = 4

// A size has to pass this many trials, so that a slow first call or a stall can't settle it.
const trials = 5

// The largest sizes get this many attempts, so that a slow first call or a stall can't end the
// comparison.
const attempts_at_limit = 5

// A short batch has to last the target divided by this. With calls of one cost, it lasts a third.
const short_divisor = 10

// A failed trial is an overrun if both its batches took the target, and this many times the fastest
// reading, so that an overhead alone isn't one. Each overrun doubles the time that the next needs.
const overrun_factor = 10

// This many overruns end the comparison. Fewer would often refuse a candidate with rare long calls.
const max_overruns = 6

pub type Nanoseconds = Int where it >= 0

// The smallest long batch has to have room for an extra call, or batch sizes couldn't vary.
pub type CallLimit = Int where it >= long_factor + 1

// The calls in a candidate's short and long batches.
pub data Sizes { short: Int, long: Int } where short >= 1 and long == long_factor * short

pub fn Sizes.calls(self, length: Length) -> Int {
  match length {
    :short => @short
    :long => @long
  }
}

// A candidate's own sizes, and the sums of the five short and five long readings that settled them.
pub data Calibrated { sizes: Sizes, short_ns: i128, long_ns: i128 }
  where 0 <= short_ns < long_ns <= trials * i128(Int.max_value())

pub fn Calibrated.total_ns(self) -> i128 { @short_ns + @long_ns }

pub type Outcome = unsettled | settled(Sizes) | unmeasurable

// A trial is a short batch and then a long one. The lists of readings are those of the present
// sizes.
pub type Calibration {
  pub readonly target_ns: Nanoseconds,
  pub readonly max_calls: CallLimit,
  sizes: Sizes,
  short_readings: List<Nanoseconds> = [],
  long_readings: List<Nanoseconds> = [],
  retries: Int = 0,
  fastest_ns: Nanoseconds = Int.max_value(),
  overruns: Int = 0,
}
  claim 0 <= @overruns < max_overruns
  claim @sizes.long <= @max_calls
  claim 0 <= @short_readings.size - @long_readings.size <= 1

// Long batches will have to take `target_ns` more than short ones.
pub fn Calibration.new(target_ns: Nanoseconds, max_calls: CallLimit) -> Calibration {
  claim result.is_fresh()

  Calibration { target_ns, max_calls, sizes: Sizes { short: 1, long: long_factor } }
}

// The number of calls to time next.
pub fn Calibration.calls(self) -> Int {
  claim 1 <= result <= @max_calls
  claim result
    == if @short_readings.size > @long_readings.size { @sizes.long } else { @sizes.short }

  @sizes.calls(@next_length())
}

fn Calibration.next_length(self) -> Length {
  if @short_readings.size == @long_readings.size { :short } else { :long }
}

pub fn Calibration.record(edit self, elapsed_ns: Nanoseconds) -> Outcome {
  // Sizes are only accepted once each of five long batches took the target longer than each of five
  // short ones, and each of those took a tenth of the target.
  claim if result is :settled(sizes) {
    sizes == old @sizes
      and old @short_readings.size == 5
      and old @long_readings.size == 4
      and every long in old @long_readings + [elapsed_ns] {
        every short in old @short_readings {
          long - short >= old @target_ns and short >= old @target_ns / 10
        }
      }
  }

  // No batch at those sizes was too brief for the clock, whose tick is at most a hundredth of the
  // target.
  claim if result is :settled(_) {
    every reading in @short_readings + @long_readings { reading >= 10 * (@target_ns / 100) }
  }

  // They're accepted as soon as that's so, and are only given up when a trial falls short. A
  // candidate is only given up on once that has happened five times at the largest sizes that the
  // limit allows, or at its sixth overrun.
  spec ends_trial = old @short_readings.size > old @long_readings.size
  spec passes = every long in old @long_readings + [elapsed_ns] {
    every short in old @short_readings {
      long - short >= old @target_ns and short >= old @target_ns / 10
    }
  }

  claim if ends_trial and passes and old @short_readings.size == 5 { result is :settled(_) }
  claim if @sizes != old @sizes or result is :unmeasurable { ends_trial and not passes }

  spec fails_at_limit = ends_trial and not passes and old @sizes.long + 4 > old @max_calls
  spec bar_ns = max(old @target_ns, 10 * min(old @fastest_ns, elapsed_ns)) * (1 << old @overruns)
  spec is_overrun = ends_trial
    and not passes
    and not fails_at_limit
    and (old @short_readings).last() is some(short_ns)
    and min(short_ns, elapsed_ns) >= bar_ns

  claim (result is :unmeasurable)
    == ((fails_at_limit and old @retries >= 4) or (is_overrun and old @overruns == 5))
  claim @fastest_ns == min(old @fastest_ns, elapsed_ns)
  claim @overruns == old @overruns + Int(is_overrun and result is :unsettled)
  claim @retries == old @retries + Int(fails_at_limit and result is :unsettled)

  // Readings are kept as they came, and never outlive the attempt that they were taken in.
  claim if ends_trial and not passes {
    @short_readings.is_empty() and @long_readings.is_empty()
  } else if old @short_readings.size > old @long_readings.size {
    @short_readings == old @short_readings and @long_readings == old @long_readings + [elapsed_ns]
  } else {
    @short_readings == old @short_readings + [elapsed_ns] and @long_readings == old @long_readings
  }

  @fastest_ns = min(@fastest_ns, elapsed_ns)
  if @next_length() is :short {
    @short_readings.push(elapsed_ns)
    return :unsettled
  }

  @long_readings.push(elapsed_ns)
  if @clears_target() {
    return if @long_readings.size == trials { :settled(@sizes) } else { :unsettled }
  }

  briefer_ns = min(@short_readings[@short_readings.size - 1], elapsed_ns)
  @short_readings.clear()
  @long_readings.clear()
  short = min(2 * @sizes.short, @max_calls / long_factor)
  if short == @sizes.short {
    if @retries >= attempts_at_limit - 1 { return :unmeasurable }
    @retries += 1
    return :unsettled
  }

  if briefer_ns >= @overrun_ns() {
    if @overruns == max_overruns - 1 { return :unmeasurable }
    @overruns += 1
  }

  @sizes = Sizes { short, long: long_factor * short }
  :unsettled
}

fn Calibration.clears_target(self) -> Bool {
  @short_readings.all(short => short >= @target_ns / short_divisor)
    and @long_readings.all(long => @short_readings.all(short => long - short >= @target_ns))
}

// How long both batches of a failed trial have to take for it to be an overrun.
fn Calibration.overrun_ns(self) -> i128 {
  max(i128(@target_ns), overrun_factor * i128(@fastest_ns)) * (1 << @overruns)
}

// What it found, once the sizes have settled.
pub fn Calibration.summary(self) -> Calibrated {
  claim result.sizes == @sizes
  claim result.short_ns == @short_readings.sum() and result.long_ns == @long_readings.sum()

  Calibrated {
    sizes: @sizes,
    short_ns: @short_readings.sum(ns => i128(ns)),
    long_ns: @long_readings.sum(ns => i128(ns)),
  }
}

// Lets a claim describe `record`, which it can't call.
pub fn with_reading(
  take calibration: Calibration,
  elapsed_ns: Nanoseconds,
) -> (Calibration, Outcome) {
  outcome = calibration.record(elapsed_ns)
  (calibration, outcome)
}

pub spec fn Calibration.is_fresh(self) -> Bool {
  @sizes.short == 1
    and @short_readings.is_empty()
    and @long_readings.is_empty()
    and @retries == 0
    and @fastest_ns == Int.max_value()
    and @overruns == 0
}
