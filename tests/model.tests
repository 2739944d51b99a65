// Works out each report a second way, from the readings that a caller gave. The model shares no
// code with the package, and uses textbook formulas where the package searches or takes a shortcut.

import fairbench { Comparison, Estimate, Finding, Options, Outcome, Report }
import math { pi }
import random

data Reading { candidate: Int, block: Int, calls: F64, elapsed_ns: F64 }

// One candidate's cost in each block, and how far the clock's ticks could move them.
data Sample { costs: List<F64>, clock_error: F64 }

fn mean(xs: [F64]) -> F64 { xs.sum() / F64(xs.size) }

fn covariance(xs: [F64], ys: [F64]) -> F64 {
  List.filled_by(xs.size, i => (xs[i] - mean(xs)) * (ys[i] - mean(ys))).sum() / F64(xs.size - 1)
}

// How much more the longer half of the batches has than the shorter half, on average.
fn rise(readings: [Reading], of: fn(Reading) -> F64) -> F64 {
  values = readings.sorted_by(reading => reading.calls).map(reading => of(reading))
  mean(values[values.size / 2..]) - mean(values[..values.size / 2])
}

fn slope(readings: [Reading]) -> F64 {
  rise(readings, reading => reading.elapsed_ns) / rise(readings, reading => reading.calls)
}

fn sample_of(readings: [Reading], blocks: Size, tick: Int) -> Sample {
  Sample {
    costs: List.filled_by(blocks, block => {
      slope(readings.filter(reading => reading.block == block))
    }),
    clock_error: 2.0 * F64(tick) / rise(readings, reading => reading.calls),
  }
}

// The chance that Student's t is within sqrt(degrees) * tan(angle) of 0, as a finite series
// (Abramowitz and Stegun, 26.7.3 and 26.7.4).
fn chance_within(angle: F64, degrees: Int) -> F64 {
  var series = 0.0, term = angle.cos().powi(degrees % 2)
  for power in degrees % 2..degrees - 1 by 2 {
    series += term
    term *= angle.cos().powi(2) * F64(power + 1) / F64(power + 2)
  }

  if degrees % 2 == 0 { angle.sin() * series } else { 2.0 / pi * (angle + angle.sin() * series) }
}

fn student_t(risk: F64, degrees: Int) -> F64 {
  var low = 0.0, high = pi / 2.0
  for _ in 0..60 {
    angle = (low + high) / 2.0
    if chance_within(angle, degrees) < 1.0 - risk { low = angle } else { high = angle }
  }

  F64(degrees).sqrt() * low.tan()
}

expect student_t(0.05, 29).to_fixed(3) == "2.045" and student_t(0.01, 10).to_fixed(3) == "3.169"

fn cost_of(sample: Sample, t: F64) -> Estimate {
  error = (covariance(sample.costs, sample.costs) / F64(sample.costs.size)).sqrt()
  half_width = t * error + sample.clock_error
  value = mean(sample.costs)
  Estimate { value, low: max(value - half_width, 0.0), high: value + half_width }
}

// Fieller's lower limit, as a root of a x^2 - 2 b x + c, with the clock's errors against it.
fn fieller_low(top: Sample, bottom: Sample, t: F64) -> F64 {
  if cost_of(top, t).low == 0.0 { return 0.0 }
  least = mean(top.costs) - top.clock_error
  most = mean(bottom.costs) + bottom.clock_error
  scale = t * t / F64(top.costs.size)
  a = most * most - scale * covariance(bottom.costs, bottom.costs)
  b = least * most - scale * covariance(top.costs, bottom.costs)
  c = least * least - scale * covariance(top.costs, top.costs)
  c / (b + (b * b - a * c).sqrt())
}

fn ratio_of(top: Sample, bottom: Sample, t: F64) -> Estimate {
  Estimate {
    value: mean(top.costs) / mean(bottom.costs),
    low: fieller_low(top, bottom, t),
    high: 1.0 / fieller_low(bottom, top, t),
  }
}

fn is_close(found: Estimate, wanted: Estimate) -> Bool {
  [(found.value, wanted.value), (found.low, wanted.low), (found.high, wanted.high)].all(
    ((a, b)) => a == b or (a / b - 1.0).abs() < 1e-6
  )
}

// Most of these are far apart, so that their batch sizes and clock errors differ. Two nearly tie.
const true_costs = [40.0, 700.0, 3.0, 41.0, 9000.0, 150.0]

// Returns a report, and the measured readings that it was made from.
fn compare(count: Size, tick: Int, options: Options) -> (Report, List<Reading>) {
  var comparison = Comparison.new(List.filled_by(count, i => "{i}"), tick, options)
  var rng = random.new(options.seed), readings = List<Reading>()
  while comparison.next() is some(batch) {
    calls = F64(batch.calls)
    work = (5000.0 + true_costs[batch.candidate] * calls) * (1.0 + 0.1 * rng.float())
    elapsed_ns = work.round()
    comparison.record(batch, elapsed_ns.to_int() else panic("the simulated time is finite"))
    if batch.place is some(place) {
      readings.push(Reading { candidate: batch.candidate, block: place.block, calls, elapsed_ns })
    }
  }

  (comparison.report(), readings)
}

test "every cost, ratio and verdict agrees with the model" {
  count = each(2..=6)
  blocks = each(2, 3, 8, 30)
  confidence = each(0.8, 0.99)
  tick = each(1, 1000)
  options = Options { blocks, confidence, min_batch_ns: 100_000, seed: count * blocks }
  (report, readings) = compare(count, tick, options)
  samples = List.filled_by(count, candidate => {
    sample_of(readings.filter(reading => reading.candidate == candidate), blocks, tick)
  })

  for_costs = student_t((1.0 - confidence) / F64(samples.size), blocks - 1)
  var pairs = List<(Size, Size)>()
  for candidate, sample in samples {
    expect is_close(report.costs_ns[candidate], cost_of(sample, for_costs))
    expect report.ratio(candidate, candidate) == Estimate { value: 1.0, low: 1.0, high: 1.0 }
    for other in 0..candidate { pairs.push((candidate, other)) }
  }

  for_ratios = student_t((1.0 - confidence) / F64(pairs.size), blocks - 1)
  var wins = List.filled(count, 0)
  for (top, bottom) in pairs + pairs.map(((a, b)) => (b, a)) {
    ratio = ratio_of(samples[top], samples[bottom], for_ratios)
    expect is_close(report.ratio(top, bottom), ratio)
    expect (report.verdict_between(top, bottom) == :winner(top)) == (ratio.high < 1.0)
    expect report.verdict_between(top, bottom) == report.verdict_between(bottom, top)
    if ratio.high < 1.0 { wins[top] += 1 }
  }

  expect report.verdict()
    == if wins.find(count - 1) is some(fastest) { :winner(fastest) } else { :inconclusive }
}

// Whether one candidate's cost is neither too small for the clock nor only noise.
fn is_timed(own: [Reading], cost: Estimate, blocks: Size, tick: Int) -> Bool {
  ten_ticks = 10.0 * F64(tick)
  working_blocks = List.filled_by(blocks, block => block).count(block => {
    in_block = own.filter(reading => reading.block == block)
    times = in_block.sorted_by(reading => reading.calls).map(reading => reading.elapsed_ns)
    half = times.size / 2
    times[..half].any(short => times[half..].all(long => long - short >= ten_ticks))
  })

  cost.value * rise(own, reading => reading.calls) >= ten_ticks
    and (cost.low > 0.0 or F64(working_blocks) > 0.75 * F64(blocks))
}

fn finding_of(range: Estimate, are_both_timed: Bool, margin: F64) -> Finding {
  (lower, upper) = (1.0 / (1.0 + margin), 1.0 + margin)
  ends = [range.low, range.high]
  if not are_both_timed { return :undecided }
  if ends.all(end => end > upper) { return :regressed }
  if ends.any(end => end > upper) { return :undecided }
  if ends.all(end => end < lower) { return :improved }
  if ends.all(end => lower <= end <= upper) { :equivalent } else { :acceptable }
}

fn suggestion_of(undecided: [Estimate], margin: F64, blocks: Size) -> Int? {
  if undecided.any(range => range.low <= 0.0 or not range.high.is_finite()) { return none }
  var wanted = 2.0 * F64(blocks)
  for range in undecided {
    wanted =
      max(wanted, F64(blocks) * ((range.high.ln() - range.low.ln()) / margin.log1p()).pow(2.0))
  }

  wanted.ceil().to_int(high: 100_000)
}

// The costs are close together, and one candidate's overhead may be noisy enough to hide its work.
fn noisy_comparison(count: Size, options: Options) -> (Comparison, List<Reading>) {
  var comparison = Comparison.new(List.filled_by(count, i => "{i}"), 100, options)
  var rng = random.new(options.seed), readings = List<Reading>()
  costs = List.filled_by(count, _ => 90 + rng.below(20))
  noisy = rng.below(count)
  noise_ns = 10.pow(5 + rng.below(4))
  while comparison.next() is some(batch) {
    candidate = batch.candidate
    var elapsed_ns = costs[candidate] * batch.calls
    if batch.place is some(place) {
      elapsed_ns += rng.below(if candidate == noisy { noise_ns } else { 100_000 })
      readings.push(Reading {
        candidate,
        block: place.block,
        calls: F64(batch.calls),
        elapsed_ns: F64(elapsed_ns),
      })
    }

    comparison.record(batch, elapsed_ns)
  }

  (comparison, readings)
}

fn varied_options(seed: Size, baseline: Size) -> Options {
  Options {
    blocks: 3 + seed % 7,
    seed,
    baseline: "{baseline}",
    margin: [0.01, 0.02, 0.05, 0.1, 1.0][seed % 5],
  }
}

// It starts from the report's ranges, which the test above covers.
test "every finding, outcome and suggestion agrees with the model" {
  var seen = Set<Finding>(), untimed_checks = 0, suggestions = 0
  for seed in 0..300 {
    count = 2 + seed % 3
    baseline = seed / 3 % count
    options = varied_options(seed, baseline)
    (comparison, readings) = noisy_comparison(count, options)
    report = comparison.report() catch :unmeasurable(_) | :disturbed(_) { continue }
    timed = List.filled_by(count, candidate => {
      own = readings.filter(reading => reading.candidate == candidate)
      is_timed(own, report.costs_ns[candidate], options.blocks, tick: 100)
    })

    var findings = List<Finding?>(), undecided = List<Estimate>()
    for candidate in 0..count {
      if candidate == baseline {
        findings.push(none)
        continue
      }

      range = report.ratio(candidate, baseline)
      finding = finding_of(range, timed[candidate] and timed[baseline], options.margin)
      findings.push(finding)
      seen.add(finding)
      if finding is :undecided { undecided.push(range) }
    }

    outcome: Outcome = if findings.has(:regressed) {
      :failed
    } else if undecided.is_empty() {
      :passed
    } else {
      :undecided
    }

    may_suggest = outcome is :undecided and not timed.has(false)
    check = report.check else panic("there's a baseline")
    expect check.baseline == baseline and check.findings == findings and check.outcome == outcome
    expect check.suggested_blocks
      == if may_suggest { suggestion_of(undecided, options.margin, options.blocks) } else { none }
    untimed_checks += Int(timed.has(false))
    suggestions += Int(check.suggested_blocks is not none)
  }

  expect seen == Set.of(Finding.all) and untimed_checks >= 10 and suggestions >= 10
}

// A comparison's refusal, or else its exact ranges and its winners.
fn all_but_the_check(comparison: Comparison) -> Text {
  report = comparison.report() catch error { return "{error}" }
  var text = "{report.costs_ns} {report.verdict()}"
  for top in 0..report.names.size {
    for bottom in 0..report.names.size {
      text += " {report.ratio(top, bottom)} {report.verdict_between(top, bottom)}"
    }
  }

  text
}

test "which candidate is the baseline changes no batch, range, winner or refusal" {
  seed = each(0..60)
  (first, first_readings) = noisy_comparison(3, varied_options(seed, baseline: 0))
  (other, other_readings) = noisy_comparison(3, varied_options(seed, baseline: each(1, 2)))
  expect first_readings == other_readings
  expect all_but_the_check(first) == all_but_the_check(other)
}
