// Reads the forecast of a block's time, as a caller would. The helpers also check, at every batch,
// that there's none during calibration and that no measured reading changes it.

import fairbench { Comparison, Options }
import random
import ./helpers {
  calibrate, drive, is_measured, ms, old_and_new, overhead_ns, readings_until, tick,
}

test "the reading that ends calibration brings the forecast" {
  var comparison = Comparison.new(old_and_new, tick)
  readings = readings_until(edit comparison, is_measured, batch => {
    [100, 150][batch.candidate] * ms * batch.calls
  })

  expect readings.size == 20 and readings.sum(((_, ns)) => ns) == 6250 * ms
  expect comparison.block_forecast_ns == 3_000_000_000
}

test "the forecast for three candidates counts their twelve rounds" {
  var comparison = Comparison.new(["a", "b", "c"], tick)
  _ = calibrate(edit comparison, batch => 1000 * ms * batch.calls)
  expect comparison.block_forecast_ns == 108_000_000_000
}

test "the forecast leaves out the readings of smaller sizes" {
  var comparison = Comparison.new(old_and_new, tick)
  batches = calibrate(edit comparison, batch => 25 + 100 * batch.calls)
  expect batches.size == 72 and batches[71].calls == 32_768
  expect comparison.block_forecast_ns == 26_213_840
}

test "the forecast is rounded up, and stays the same though the calls slow down" {
  var comparison = Comparison.new(old_and_new, tick)
  _ = calibrate(edit comparison, batch => {
    100 * ms * batch.calls + 100 * ms * Int(batch.number == 1) + Int(batch.number == 2)
  })

  _ = drive(edit comparison, batch => 200 * ms * batch.calls)
  expect comparison.completed_rounds() == 120
  expect comparison.block_forecast_ns == 2_448_000_001
}

test "a forecast that's too large to count is none, and there's still a report" {
  (cost, wanted) = each<(Int, Int?)>((10.pow(17), 2_400_000_000_000_000_000), (10.pow(18), none))
  var comparison = Comparison.new(old_and_new, tick)
  _ = calibrate(edit comparison, batch => cost * batch.calls)
  _ = drive(edit comparison, batch => cost * batch.calls)
  expect comparison.block_forecast_ns == wanted
  expect comparison.report().verdict() == :inconclusive
}

// Without the extra, the readings add up to 1.92 × 10^19 ns, which is more than an Int can count.
test "the largest forecast that an Int can count is given" {
  (extra_ns, wanted) =
    each<(Int, Int?)>((15_358_410_114_116_264, Int.max_value()), (15_358_410_114_116_265, none))
  var comparison = Comparison.new(old_and_new, tick)
  _ = calibrate(edit comparison, batch => {
    384 * 10.pow(15) * batch.calls + extra_ns * Int(batch.number == 1)
  })

  expect comparison.block_forecast_ns == wanted
}

test "there's no forecast if a candidate is unmeasurable in calibration" {
  (costs, idle) = each(([0, 0], 0), ([100 * ms, 0], 1))
  var comparison = Comparison.new(old_and_new, tick)
  _ = calibrate(edit comparison, batch => costs[batch.candidate] * batch.calls)
  expect comparison.report() fails :unmeasurable(name) and name == old_and_new[idle]
  expect comparison.block_forecast_ns is none
}

test "the forecast stays though a candidate proves unmeasurable in the rounds" {
  var comparison = Comparison.new(old_and_new, tick)
  _ = calibrate(edit comparison, batch => 100 * ms * batch.calls)
  _ = drive(edit comparison, _ => 0)
  expect comparison.report() fails :unmeasurable("old")
  expect comparison.block_forecast_ns == 2400 * ms
}

// Stalls spoil some attempts partway, and the small limit makes a candidate try its sizes again.
test "the forecast agrees with each candidate's last ten readings, and its measured batches" {
  set_time_limit(120s)
  (count, rounds) = each((2, 4), (3, 12), (4, 8), (5, 20))
  max_calls = each(1200, 1 << 40)
  var rng = random.new(each(0..10))
  options = Options { blocks: 16_000 / rounds, min_batch_ns: 30_000, max_calls }
  var comparison = Comparison.new(List.filled_by(count, i => "{i}"), tick, options)
  readings = readings_until(edit comparison, is_measured, batch => {
    stall_ns = if rng.below(25) == 0 { 100_000 } else { 0 }
    [40, 700, 41, 9000, 150][batch.candidate] * batch.calls + rng.below(500) + stall_ns
  })

  measured = drive(edit comparison, batch => batch.calls)
  var hundredths = 0
  for candidate in 0..count {
    last = readings.filter(((batch, _)) => batch.candidate == candidate).last_items(10)
    own_short = last[0].0.calls
    rise_ns = last.sum(((batch, ns)) => if batch.calls == own_short { -ns } else { ns })

    // Over so many blocks, its batches reach both ends of their range.
    calls =
      measured.filter(batch => batch.candidate == candidate).map(batch => batch.calls).sorted()
    further_half_calls = calls[0] + calls[calls.size - 1] - 6 * own_short
    hundredths += 12 * last.sum(((_, ns)) => ns)
      - (-50 * rise_ns * further_half_calls).floor_div(15 * own_short)
  }

  expect comparison.block_forecast_ns == (hundredths * rounds).ceil_div(100)
}

// The last pair's overhead is most of every batch, and doesn't grow when the batches do.
test "the mean block takes from 0.8 to 1.1 of the forecast" {
  (costs, fixed_ns) = each(([100, 350], 25), ([200_000, 1000 * ms], 25), ([10, 20], 1000 * ms))
  options = Options { seed: each(0..20), max_calls: each(1 << 40, 1 << 19) }
  var comparison = Comparison.new(old_and_new, tick, options), total_ns = 0
  _ = calibrate(edit comparison, batch => fixed_ns + costs[batch.candidate] * batch.calls)
  _ = drive(edit comparison, batch => {
    elapsed_ns = fixed_ns + costs[batch.candidate] * batch.calls
    total_ns += elapsed_ns
    elapsed_ns
  })

  forecast_ns = comparison.block_forecast_ns else panic("both are calibrated")
  expect 0.8 <= F64(total_ns) / 30.0 / F64(forecast_ns) <= 1.1
}

test "the forecast counts the calls that sharing adds" {
  var comparison = Comparison.new(old_and_new, tick)
  _ = calibrate(edit comparison, batch => overhead_ns + [100, 350][batch.candidate] * batch.calls)
  expect comparison.block_forecast_ns == 58_980_840
}

test "the forecast counts the calls that a limit takes away" {
  var comparison = Comparison.new(old_and_new, tick, Options { max_calls: 40_000 })
  calibration = calibrate(edit comparison, batch => overhead_ns + 100 * batch.calls)
  for candidate in 0..2 {
    own = calibration.filter(batch => batch.candidate == candidate)
    expect own.last_items(2).map(batch => batch.calls) == [8192, 32_768]
  }

  calls = drive(edit comparison, batch => overhead_ns + 100 * batch.calls).map(batch => batch.calls)
  expect calls.min() == 75 and calls.max() == 39_789
  expect comparison.block_forecast_ns == 16_005_440
}
