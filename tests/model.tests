// Works out each report a second way, from the readings that a caller gave. The model shares no
// code with the package, and uses textbook formulas where the package searches or takes a shortcut.

import fairbench { Comparison, Estimate, Options, Report }
import math { pi }
import random

data Reading { candidate: Int, block: Int, calls: F64, elapsed_ns: F64 }

// One candidate's cost in each block, and how far the clock's ticks could move them.
data Sample { costs: List<F64>, clock_error: F64 }

fn mean(xs: [F64]) -> F64 { xs.sum() / F64(xs.size) }

fn covariance(xs: [F64], ys: [F64]) -> F64 {
  List.filled_by(xs.size, i => (xs[i] - mean(xs)) * (ys[i] - mean(ys))).sum() / F64(xs.size - 1)
}

// How much more the longer half of the batches has than the shorter half, on average.
fn rise(readings: [Reading], of: fn(Reading) -> F64) -> F64 {
  values = readings.sorted_by(reading => reading.calls).map(reading => of(reading))
  mean(values[values.size / 2..]) - mean(values[..values.size / 2])
}

fn slope(readings: [Reading]) -> F64 {
  rise(readings, reading => reading.elapsed_ns) / rise(readings, reading => reading.calls)
}

fn sample_of(readings: [Reading], blocks: Size, tick: Int) -> Sample {
  Sample {
    costs: List.filled_by(blocks, block => {
      slope(readings.filter(reading => reading.block == block))
    }),
    clock_error: 2.0 * F64(tick) / rise(readings, reading => reading.calls),
  }
}

// The chance that Student's t is within sqrt(degrees) * tan(angle) of 0, as a finite series
// (Abramowitz and Stegun, 26.7.3 and 26.7.4).
fn chance_within(angle: F64, degrees: Int) -> F64 {
  var series = 0.0, term = angle.cos().powi(degrees % 2)
  for power in degrees % 2..degrees - 1 by 2 {
    series += term
    term *= angle.cos().powi(2) * F64(power + 1) / F64(power + 2)
  }

  if degrees % 2 == 0 { angle.sin() * series } else { 2.0 / pi * (angle + angle.sin() * series) }
}

fn student_t(risk: F64, degrees: Int) -> F64 {
  var low = 0.0, high = pi / 2.0
  for _ in 0..60 {
    angle = (low + high) / 2.0
    if chance_within(angle, degrees) < 1.0 - risk { low = angle } else { high = angle }
  }

  F64(degrees).sqrt() * low.tan()
}

expect student_t(0.05, 29).to_fixed(3) == "2.045" and student_t(0.01, 10).to_fixed(3) == "3.169"

fn cost_of(sample: Sample, t: F64) -> Estimate {
  error = (covariance(sample.costs, sample.costs) / F64(sample.costs.size)).sqrt()
  margin = t * error + sample.clock_error
  value = mean(sample.costs)
  Estimate { value, low: max(value - margin, 0.0), high: value + margin }
}

// Fieller's lower limit, as a root of a x^2 - 2 b x + c, with the clock's errors against it.
fn fieller_low(top: Sample, bottom: Sample, t: F64) -> F64 {
  if cost_of(top, t).low == 0.0 { return 0.0 }
  least = mean(top.costs) - top.clock_error
  most = mean(bottom.costs) + bottom.clock_error
  scale = t * t / F64(top.costs.size)
  a = most * most - scale * covariance(bottom.costs, bottom.costs)
  b = least * most - scale * covariance(top.costs, bottom.costs)
  c = least * least - scale * covariance(top.costs, top.costs)
  c / (b + (b * b - a * c).sqrt())
}

fn ratio_of(top: Sample, bottom: Sample, t: F64) -> Estimate {
  Estimate {
    value: mean(top.costs) / mean(bottom.costs),
    low: fieller_low(top, bottom, t),
    high: 1.0 / fieller_low(bottom, top, t),
  }
}

fn is_close(found: Estimate, wanted: Estimate) -> Bool {
  [(found.value, wanted.value), (found.low, wanted.low), (found.high, wanted.high)].all(
    ((a, b)) => a == b or (a / b - 1.0).abs() < 1e-6
  )
}

// Most of these are far apart, so that their batch sizes and clock errors differ. Two nearly tie.
const true_costs = [40.0, 700.0, 3.0, 41.0, 9000.0, 150.0]

// Returns a report, and the measured readings that it was made from.
fn compare(count: Size, tick: Int, options: Options) -> (Report, List<Reading>) {
  var comparison = Comparison.new(List.filled_by(count, i => "{i}"), tick, options)
  var rng = random.new(options.seed), readings = List<Reading>()
  while comparison.next() is some(batch) {
    calls = F64(batch.calls)
    work = (5000.0 + true_costs[batch.candidate] * calls) * (1.0 + 0.1 * rng.float())
    elapsed_ns = work.round()
    comparison.record(batch, elapsed_ns.to_int() else panic("the simulated time is finite"))
    if batch.place is some(place) {
      readings.push(Reading { candidate: batch.candidate, block: place.block, calls, elapsed_ns })
    }
  }

  (comparison.report(), readings)
}

test "every cost, ratio and verdict agrees with the model" {
  count = each(2..=6)
  blocks = each(2, 3, 8, 30)
  confidence = each(0.8, 0.99)
  tick = each(1, 1000)
  options = Options { blocks, confidence, min_batch_ns: 100_000, seed: count * blocks }
  (report, readings) = compare(count, tick, options)
  samples = List.filled_by(count, candidate => {
    sample_of(readings.filter(reading => reading.candidate == candidate), blocks, tick)
  })

  for_costs = student_t((1.0 - confidence) / F64(samples.size), blocks - 1)
  var pairs = List<(Size, Size)>()
  for candidate, sample in samples {
    expect is_close(report.costs_ns[candidate], cost_of(sample, for_costs))
    expect report.ratio(candidate, candidate) == Estimate { value: 1.0, low: 1.0, high: 1.0 }
    for other in 0..candidate { pairs.push((candidate, other)) }
  }

  for_ratios = student_t((1.0 - confidence) / F64(pairs.size), blocks - 1)
  var wins = List.filled(count, 0)
  for (top, bottom) in pairs + pairs.map(((a, b)) => (b, a)) {
    ratio = ratio_of(samples[top], samples[bottom], for_ratios)
    expect is_close(report.ratio(top, bottom), ratio)
    expect (report.verdict_between(top, bottom) == :winner(top)) == (ratio.high < 1.0)
    expect report.verdict_between(top, bottom) == report.verdict_between(bottom, top)
    if ratio.high < 1.0 { wins[top] += 1 }
  }

  expect report.verdict()
    == if wins.find(count - 1) is some(fastest) { :winner(fastest) } else { :inconclusive }
}
