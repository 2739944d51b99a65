// Says how long one block should take, from the readings that settled each candidate's sizes.

import ./batches { Plan }
import ./calibration { Calibrated, Nanoseconds, long_factor, trials }
import ./schedule

// A batch of this many times the calibrated short size is forecast as a plain share of the
// readings. It's the mean measured batch at the smallest sizes, where batches have 1, 2, 4 or 5
// calls.
const base_shorts = 3

// That share is 12%, since five short and five long readings hold 25 short batches' worth of calls.
const base_percent = 100 * base_shorts / (trials * (1 + long_factor))

// Returns none if the time is too large to count.
pub fn block_ns(all: [Calibrated], plan: Plan) -> Nanoseconds? {
  proved require all.size == plan.sizes.size
  proved require every i, own in all { plan.sizes[i].short >= own.sizes.short }

  spec hundredths = schedule.rounds_per_block(all.size) * range_list(0, all.size)
    .sum(i => batch_hundredths_spec(all[i], plan.mean_pair_calls(plan.sizes[i])))

  claim result != 0

  // It's rounded up, and is none only if an Int can't count it.
  claim match result {
    some(ns) => 100 * (ns - 1) < hundredths <= 100 * ns
    none => hundredths > 100 * Int.max_value()
  }

  shares =
    List.filled_by(all.size, i => batch_hundredths(all[i], plan.mean_pair_calls(plan.sizes[i])))
  prove shares.sum() > 0 and shares.sum() * schedule.rounds_per_block(all.size) == hundredths

  Int.of(try shares.sum().mul_div(schedule.rounds_per_block(all.size), 100, :ceiling))
}

// The time of a candidate's mean batch, in hundredths of a nanosecond, if a short and a long batch
// have `pair_calls` between them on average. Hundredths keep the base share exact.
//
// It's the base share of its readings, corrected for the calls that the mean batch has more or
// fewer. Those are counted at the slope of the readings, so that an overhead isn't multiplied with
// them.
fn batch_hundredths(own: Calibrated, pair_calls: i128) -> i128 {
  proved require pair_calls >= 3 * own.sizes.short

  claim result == batch_hundredths_spec(own, pair_calls) and result > 0

  // The slope is how much longer the long readings took, over how many more calls they had.
  rise_ns = own.long_ns - own.short_ns
  rise_calls = trials * i128(own.sizes.long - own.sizes.short)

  // This is for two batches, so that it's whole. It's negative if a low `max_calls` takes enough
  // calls away, and then so is the correction, though it never outweighs the base.
  further_pair_calls = pair_calls - 2 * base_shorts * i128(own.sizes.short)
  correction = rise_ns.mul_div(100 * further_pair_calls, 2 * rise_calls, :ceiling)
    else panic("a measured batch is a few times a calibrated one")

  spec divisor = 3 * own.sizes.short
  prove divisor * (correction - 1) < 10 * rise_ns * further_pair_calls <= divisor * correction

  base_percent * own.total_ns() + correction
}

// What the claims hold `batch_hundredths` to, so the two mustn't share any code. It's 12 times the
// readings, plus 100 times the slope times the further calls, over one divisor and rounded up. The
// slope is (long_ns - short_ns) / (15 * short), and the further calls are
// pair_calls / 2 - 3 * short.
spec fn batch_hundredths_spec(own: Calibrated, pair_calls: Int) -> Int {
  short = own.sizes.short
  further = 10 * (own.long_ns - own.short_ns) * (pair_calls - 6 * short)
  (36 * short * (own.short_ns + own.long_ns) + further + 3 * short - 1) / (3 * short)
}
