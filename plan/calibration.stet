// Finds batch sizes for one candidate, by doubling them until the clock can tell a long batch from
// a short one.
//
// It judges the difference between the two, and not a batch's own time, since a large fixed
// overhead would make even a single call look long enough. A short batch has to last a while
// too, or the difference may come from rare slow calls that only happened to be in the long ones.

import ./schedule { Length }

// A long batch has this many times the calls of a short one.
pub const long_factor = 4

// A size has to pass this many trials, so that a slow first call or a stall can't settle it.
const trials = 5

// The largest sizes get this many attempts, so that a slow first call or a stall can't end the
// comparison.
const attempts_at_limit = 5

// A short batch has to last the target divided by this. With calls of one cost, it lasts a third.
const short_divisor = 10

pub type Nanoseconds = Int where it >= 0

// The smallest long batch has to have room for an extra call, or batch sizes couldn't vary.
pub type CallLimit = Int where it >= long_factor + 1

// The calls in a candidate's short and long batches.
pub data Sizes { short: Int, long: Int } where short >= 1 and long == long_factor * short

pub fn Sizes.calls(self, length: Length) -> Int {
  match length {
    :short => @short
    :long => @long
  }
}

// A candidate's own sizes, and the sums of the five short and five long readings that settled them.
pub data Calibrated { sizes: Sizes, short_ns: i128, long_ns: i128 }
  where 0 <= short_ns < long_ns <= trials * i128(Int.max_value())

pub fn Calibrated.total_ns(self) -> i128 { @short_ns + @long_ns }

pub type Outcome = unsettled | settled(Sizes) | unmeasurable

// A trial is a short batch and then a long one. The readings are those of the present sizes.
pub type Calibration {
  pub readonly target_ns: Nanoseconds,
  pub readonly max_calls: CallLimit,
  sizes: Sizes,
  short_readings: List<Nanoseconds> = [],
  long_readings: List<Nanoseconds> = [],
  retries: Int = 0,
}
  claim @sizes.long <= @max_calls
  claim 0 <= @short_readings.size - @long_readings.size <= 1

// Long batches will have to take `target_ns` more than short ones.
pub fn Calibration.new(target_ns: Nanoseconds, max_calls: CallLimit) -> Calibration {
  claim result.is_fresh()

  Calibration { target_ns, max_calls, sizes: Sizes { short: 1, long: long_factor } }
}

// The number of calls to time next.
pub fn Calibration.calls(self) -> Int {
  claim 1 <= result <= @max_calls
  claim result
    == if @short_readings.size > @long_readings.size { @sizes.long } else { @sizes.short }

  @sizes.calls(@next_length())
}

fn Calibration.next_length(self) -> Length {
  if @short_readings.size == @long_readings.size { :short } else { :long }
}

pub fn Calibration.record(edit self, elapsed_ns: Nanoseconds) -> Outcome {
  // Sizes are only accepted once each of five long batches took the target longer than each of five
  // short ones, and each of those took a tenth of the target.
  claim if result is :settled(sizes) {
    sizes == old @sizes
      and old @short_readings.size == 5
      and old @long_readings.size == 4
      and every long in old @long_readings + [elapsed_ns] {
        every short in old @short_readings {
          long - short >= old @target_ns and short >= old @target_ns / 10
        }
      }
  }

  // No batch at those sizes was too brief for the clock, whose tick is at most a hundredth of the
  // target.
  claim if result is :settled(_) {
    every reading in @short_readings + @long_readings { reading >= 10 * (@target_ns / 100) }
  }

  // They're accepted as soon as that's so, and are only given up when a trial falls short. A
  // candidate is only given up on once that has happened five times at the largest sizes that the
  // limit allows.
  spec ends_trial = old @short_readings.size > old @long_readings.size
  spec passes = every long in old @long_readings + [elapsed_ns] {
    every short in old @short_readings {
      long - short >= old @target_ns and short >= old @target_ns / 10
    }
  }

  claim if ends_trial and passes and old @short_readings.size == 5 { result is :settled(_) }
  claim if @sizes != old @sizes or result is :unmeasurable { ends_trial and not passes }

  spec fails_at_limit = ends_trial and not passes and old @sizes.long + 4 > old @max_calls

  claim (result is :unmeasurable) == (fails_at_limit and old @retries >= 4)
  claim @retries == old @retries + Int(fails_at_limit and result is :unsettled)

  // Readings are kept as they came, and never outlive the attempt that they were taken in.
  claim if ends_trial and not passes {
    @short_readings.is_empty() and @long_readings.is_empty()
  } else if old @short_readings.size > old @long_readings.size {
    @short_readings == old @short_readings and @long_readings == old @long_readings + [elapsed_ns]
  } else {
    @short_readings == old @short_readings + [elapsed_ns] and @long_readings == old @long_readings
  }

  if @next_length() is :short {
    @short_readings.push(elapsed_ns)
    return :unsettled
  }

  @long_readings.push(elapsed_ns)
  if @clears_target() {
    return if @long_readings.size == trials { :settled(@sizes) } else { :unsettled }
  }

  @short_readings.clear()
  @long_readings.clear()
  short = min(2 * @sizes.short, @max_calls / long_factor)
  if short == @sizes.short {
    if @retries >= attempts_at_limit - 1 { return :unmeasurable }
    @retries += 1
    return :unsettled
  }

  @sizes = Sizes { short, long: long_factor * short }
  :unsettled
}

fn Calibration.clears_target(self) -> Bool {
  @short_readings.all(short => short >= @target_ns / short_divisor)
    and @long_readings.all(long => @short_readings.all(short => long - short >= @target_ns))
}

// What it found, once the sizes have settled.
pub fn Calibration.summary(self) -> Calibrated {
  claim result.sizes == @sizes
  claim result.short_ns == @short_readings.sum() and result.long_ns == @long_readings.sum()

  Calibrated {
    sizes: @sizes,
    short_ns: @short_readings.sum(ns => i128(ns)),
    long_ns: @long_readings.sum(ns => i128(ns)),
  }
}

// Lets a claim describe `record`, which it can't call.
pub fn with_reading(
  take calibration: Calibration,
  elapsed_ns: Nanoseconds,
) -> (Calibration, Outcome) {
  outcome = calibration.record(elapsed_ns)
  (calibration, outcome)
}

pub spec fn Calibration.is_fresh(self) -> Bool {
  @sizes.short == 1 and @short_readings.is_empty() and @long_readings.is_empty() and @retries == 0
}
