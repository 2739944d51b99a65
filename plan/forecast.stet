// Says how long one block should take, from the readings that settled each candidate's sizes.

import ./batches { Plan }
import ./calibration { Calibrated, Nanoseconds }
import ./schedule

// Returns none if the time is too large to count.
pub fn block_ns(all: [Calibrated], plan: Plan) -> Nanoseconds? {
  proved require all.size == plan.sizes.size
  proved require every i, own in all { plan.sizes[i].short >= own.sizes.short }

  spec hundredths = schedule.rounds_per_block(all.size)
    * range_list(0, all.size).sum(i => due_hundredths(all[i], plan.mean_pair_calls(plan.sizes[i])))

  claim result != 0

  // It's rounded up, and is none only if an Int can't count it.
  claim match result {
    some(ns) => 100 * (ns - 1) < hundredths <= 100 * ns
    none => hundredths > 100 * Int.max_value()
  }

  shares =
    List.filled_by(all.size, i => round_hundredths(all[i], plan.mean_pair_calls(plan.sizes[i])))
  prove shares.sum() > 0 and shares.sum() * schedule.rounds_per_block(all.size) == hundredths

  Int.of(try shares.sum().mul_div(schedule.rounds_per_block(all.size), 100, :ceiling))
}

// A candidate's mean time in a round, in hundredths of a nanosecond, if a short and a long batch
// have `pair_calls` between them on average.
//
// 12% of its ten readings covers a batch of three times its calibrated short size. Calls beyond
// that are counted at the slope of those readings, so that an overhead isn't multiplied with them.
fn round_hundredths(own: Calibrated, pair_calls: i128) -> i128 {
  proved require pair_calls >= 3 * own.sizes.short

  claim result == due_hundredths(own, pair_calls) and result > 0

  short = i128(own.sizes.short)
  further = (own.long_ns - own.short_ns).mul_div(10 * (pair_calls - 6 * short), 3 * short, :ceiling)
  12 * own.total_ns() + (further else panic("a measured batch is a few times a calibrated one"))
}

// The slope is (long_ns - short_ns) / (15 * short), and the further calls are
// pair_calls / 2 - 3 * short.
spec fn due_hundredths(own: Calibrated, pair_calls: Int) -> Int {
  short = own.sizes.short
  further = 10 * (own.long_ns - own.short_ns) * (pair_calls - 6 * short)
  (36 * short * (own.short_ns + own.long_ns) + further + 3 * short - 1) / (3 * short)
}
