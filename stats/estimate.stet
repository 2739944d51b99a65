// Turns the costs that were fitted in each block into estimates with uncertainty ranges. Each block
// counts as one sample, since the readings within a block share too much of their noise.

import math
import ./search

// A best guess, and the range that the evidence leaves open. None of them is negative. A ratio's
// `high` is infinite if its divisor can't be told from zero, and so is its `value` if the divisor's
// best guess is zero.
pub data Estimate { value: F64, low: F64, high: F64 }

pub fn Estimate.includes(self, number: F64) -> Bool { @low <= number <= @high }

// One candidate's cost in each block. `clock_error` is the most that the clock's ticks can have
// moved any of them. It may be the same in every block, so it isn't left to average out.
pub data Series { costs: List<F64>, clock_error: F64 } where costs.size >= 2

// The mean, with a Student's t interval of `critical` standard errors.
pub fn cost(series: Series, critical: F64) -> Estimate {
  average = mean(series.costs)
  half_width = critical * standard_error(series.costs) + series.clock_error

  // Noise can make a fitted cost negative, but no true cost is.
  value = max(average, 0.0)
  Estimate { value, low: max(average - half_width, 0.0), high: value + half_width }
}

// The ratio of two means, with Fieller's interval. It pairs the costs by block, so noise that both
// candidates met cancels.
pub fn ratio(top: Series, bottom: Series, critical: F64) -> Estimate {
  require top.costs.size == bottom.costs.size

  top_cost = cost(top, critical).value
  bottom_cost = cost(bottom, critical).value
  Estimate {
    value: if top_cost == bottom_cost { 1.0 } else { top_cost / bottom_cost },  // Both may be 0.
    low: lowest_ratio(top, bottom, critical),
    high: 1.0 / lowest_ratio(bottom, top, critical),
  }
}

// The largest factor for which `top` is clearly more than that factor times `bottom`, even if the
// clock's errors all favored that. It's 0 if `top` isn't clearly more than nothing.
fn lowest_ratio(top: Series, bottom: Series, critical: F64) -> F64 {
  require top.costs.size == bottom.costs.size

  least_top = mean(top.costs) - top.clock_error
  most_bottom = max(mean(bottom.costs), 0.0) + bottom.clock_error
  if least_top <= critical * standard_error(top.costs) { return 0.0 }

  // The standard error is convex in the factor, so this test changes its answer only once.
  search.last_where(0.0, least_top / most_bottom, factor => {
    gaps = List.filled_by(top.costs.size, i => top.costs[i] - factor * bottom.costs[i])
    least_top - factor * most_bottom > critical * standard_error(gaps)
  })
}

fn mean(samples: [F64]) -> F64 { math.sum(samples) / F64(samples.size) }

fn standard_error(samples: [F64]) -> F64 {
  average = mean(samples)
  count = F64(samples.size)
  variance = math.sum_of(samples, sample => (sample - average) * (sample - average)) / (count - 1.0)
  (variance / count).sqrt()
}
