// Finds batch sizes for one candidate, by doubling them until the clock can tell a long batch from
// a short one.
//
// It judges the difference between the two, and not a batch's own time, since a large fixed
// overhead would make even a single call look long enough. A short batch has to last a while
// too, or the difference may come from rare slow calls that only happened to be in the long ones.
//
// Doubling can't outgrow slow calls that grow with the batches, such as an array's copy. So it
// stops if trials keep failing in batches that are already long enough, and are still getting
// longer.

import ./schedule { Length }

// A long batch has this many times the calls of a short one.
pub const long_factor = 4

// A size has to pass this many trials, so that a slow first call or a stall can't settle it.
pub const trials = 5

// The largest sizes get this many attempts, so that a slow first call or a stall can't end the
// comparison.
const attempts_at_limit = 5

// A short batch has to last the target divided by this. With calls of one cost, it lasts a third.
const short_divisor = 10

// A failed trial is an overrun if both its batches took the target, and this many times the fastest
// reading, so that an overhead alone isn't one. Each overrun doubles the time that the next needs.
const overrun_factor = 10

// This many overruns end the comparison. Fewer would often refuse a candidate with rare long calls.
const max_overruns = 6

pub type Nanoseconds = Int where it >= 0

// The smallest long batch has to have room for an extra call, or batch sizes couldn't vary.
pub type CallLimit = Int where it >= long_factor + 1

// The calls in a candidate's short and long batches.
pub data Sizes { short: Int, long: Int } where short >= 1 and long == long_factor * short

pub fn Sizes.calls(self, length: Length) -> Int {
  match length {
    :short => @short
    :long => @long
  }
}

// A candidate's own sizes, and the sums of the five short and five long readings that settled them.
pub data Calibrated { sizes: Sizes, short_ns: i128, long_ns: i128 }
  where 0 <= short_ns < long_ns <= trials * i128(Int.max_value())

pub fn Calibrated.total_ns(self) -> i128 { @short_ns + @long_ns }

// Where a calibration stands after a reading.
pub type Progress = unsettled | settled(Calibrated) | unmeasurable

// A trial is a short batch and then a long one.
pub type Calibration {
  pub readonly target_ns: Nanoseconds,
  pub readonly max_calls: CallLimit,
  sizes: Sizes,

  // The readings since the last trial that failed, which are all of the present sizes.
  short_readings: List<Nanoseconds> = [],
  long_readings: List<Nanoseconds> = [],

  // How many times the largest sizes that `max_calls` allows have failed, and been tried again.
  retries: Int = 0,

  // The least of all the readings so far, at any size. No fixed overhead is more than this.
  fastest_ns: Nanoseconds = Int.max_value(),

  // How many of the failed trials were overruns.
  overruns: Int = 0,
}
  claim 0 <= @overruns < max_overruns
  claim @sizes.long <= @max_calls
  claim 0 <= @short_readings.size - @long_readings.size <= 1

// Long batches will have to take `target_ns` more than short ones.
pub fn Calibration.new(target_ns: Nanoseconds, max_calls: CallLimit) -> Calibration {
  claim result.is_fresh()

  Calibration { target_ns, max_calls, sizes: Sizes { short: 1, long: long_factor } }
}

// The number of calls to time next.
pub fn Calibration.calls(self) -> Int {
  claim 1 <= result <= @max_calls
  claim result
    == if @short_readings.size > @long_readings.size { @sizes.long } else { @sizes.short }

  @sizes.calls(@next_length())
}

fn Calibration.next_length(self) -> Length {
  if @short_readings.size == @long_readings.size { :short } else { :long }
}

// Takes the reading for a batch of `calls()`.
pub fn Calibration.record(edit self, elapsed_ns: Nanoseconds) -> Progress {
  spec ends_trial = old @short_readings.size > old @long_readings.size
  spec shorts = if ends_trial { old @short_readings } else { old @short_readings + [elapsed_ns] }
  spec longs = if ends_trial { old @long_readings + [elapsed_ns] } else { old @long_readings }
  spec fails_trial = ends_trial and not clears_target_spec(shorts, longs, old @target_ns)

  // Readings are kept as they came, and never outlive the attempt that they were taken in.
  claim if fails_trial {
    @short_readings.is_empty() and @long_readings.is_empty()
  } else {
    @short_readings == shorts and @long_readings == longs and @sizes == old @sizes
  }

  // Sizes are accepted exactly when five trials in a row have passed. None of those batches was too
  // brief for the clock, whose tick is at most a hundredth of the target.
  claim (result is :settled(_)) == (ends_trial and not fails_trial and longs.size == 5)
  claim if result is :settled(found) {
    found.sizes == @sizes
      and found.short_ns == shorts.sum()
      and found.long_ns == longs.sum()
      and every reading in shorts + longs { reading >= 10 * (@target_ns / 100) }
  }

  // A candidate is given up on exactly at its fifth failure at the largest sizes that the limit
  // allows, or at its sixth overrun.
  spec is_at_limit = old @sizes.long + 4 > old @max_calls
  spec bar_ns = max(old @target_ns, 10 * min(old @fastest_ns, elapsed_ns)) * (1 << old @overruns)
  spec fails_at_limit = fails_trial and is_at_limit
  spec is_overrun = fails_trial
    and not is_at_limit
    and shorts.last() is some(short_ns)
    and min(short_ns, elapsed_ns) >= bar_ns

  claim (result is :unmeasurable)
    == ((fails_at_limit and old @retries >= 4) or (is_overrun and old @overruns == 5))
  claim @fastest_ns == min(old @fastest_ns, elapsed_ns)
  claim @overruns == old @overruns + Int(is_overrun and result is :unsettled)
  claim @retries == old @retries + Int(fails_at_limit and result is :unsettled)

  @fastest_ns = min(@fastest_ns, elapsed_ns)
  if @next_length() is :short {
    @short_readings.push(elapsed_ns)
    return :unsettled
  }

  @long_readings.push(elapsed_ns)
  if not @clears_target() {
    return @fail_trial(briefer_ns: min(@short_readings[@short_readings.size - 1], elapsed_ns))
  }

  if @long_readings.size == trials { :settled(@summary()) } else { :unsettled }
}

fn Calibration.clears_target(self) -> Bool {
  @short_readings.all(short => short >= @target_ns / short_divisor)
    and @long_readings.all(long => @short_readings.all(short => long - short >= @target_ns))
}

// Whether each long batch took the target longer than each short one, and each of those took a
// tenth of the target. The claims hold `clears_target` to this, so the two mustn't share any code.
spec fn clears_target_spec(shorts: [Nanoseconds], longs: [Nanoseconds], target_ns: Int) -> Bool {
  every long in longs {
    every short in shorts { long - short >= target_ns and short >= target_ns / 10 }
  }
}

// Starts a new attempt after a trial that fell short, at larger sizes if the limit allows.
// `briefer_ns` is the lesser of its two readings.
fn Calibration.fail_trial(edit self, briefer_ns: Nanoseconds) -> Progress {
  @short_readings.clear()
  @long_readings.clear()
  doubled = @doubled_sizes()
  if doubled == @sizes { return @retry() }
  if briefer_ns >= @overrun_ns() {
    if @overruns == max_overruns - 1 { return :unmeasurable }
    @overruns += 1
  }

  @sizes = doubled
  :unsettled
}

// How long both batches of a failed trial have to take for it to be an overrun.
fn Calibration.overrun_ns(self) -> i128 {
  max(i128(@target_ns), overrun_factor * i128(@fastest_ns)) * (1 << @overruns)
}

// Twice the present sizes, or the largest that the limit allows.
fn Calibration.doubled_sizes(self) -> Sizes {
  short = min(2 * @sizes.short, @max_calls / long_factor)
  Sizes { short, long: long_factor * short }
}

// Gives sizes that can't grow another attempt, if they have one left.
fn Calibration.retry(edit self) -> Progress {
  if @retries >= attempts_at_limit - 1 { return :unmeasurable }
  @retries += 1
  :unsettled
}

fn Calibration.summary(self) -> Calibrated {
  claim result.sizes == @sizes
  claim result.short_ns == @short_readings.sum() and result.long_ns == @long_readings.sum()

  Calibrated {
    sizes: @sizes,
    short_ns: @short_readings.sum(ns => i128(ns)),
    long_ns: @long_readings.sum(ns => i128(ns)),
  }
}

// Lets a claim describe `record`, which it can't call.
pub fn with_reading(
  take calibration: Calibration,
  elapsed_ns: Nanoseconds,
) -> (Calibration, Progress) {
  progress = calibration.record(elapsed_ns)
  (calibration, progress)
}

pub spec fn Calibration.is_fresh(self) -> Bool {
  @sizes.short == 1
    and @short_readings.is_empty()
    and @long_readings.is_empty()
    and @retries == 0
    and @fastest_ns == Int.max_value()
    and @overruns == 0
}
