// Compares candidates whose calls don't all cost the same, such as a writer that flushes now and
// then. The cost to be found is the mean.

import fairbench { Batch, Comparison, Options, Report, ReportError }
import random
import ./helpers { drive, overhead_ns, rounded_ns, tick }

// Every call takes `call_ns`, and every `period`th one flushes too.
data Writer { call_ns: Int, flush_ns: Int, period: Int, calls_made: Int = 0 }

fn Writer.mean_ns(self) -> F64 { F64(@call_ns) + F64(@flush_ns) / F64(@period) }

fn Writer.time(edit self, calls: Int) -> Int {
  flushes = (@calls_made + calls) / @period - @calls_made / @period
  @calls_made += calls
  calls * @call_ns + flushes * @flush_ns
}

// The writer is candidate 0, of `count`, and each call of the others takes `rival_ns`. Returns the
// comparison at its end, and the batches that it asked for.
fn run_against(
  rival_ns: F64,
  take writer: Writer,
  options: Options,
  count: Size = 2,
) -> (Comparison, List<Batch>) {
  names: List<Text> = ["writer", "rival", "another"]
  var comparison = Comparison.new(copy names[..count], tick, options)
  batches = drive(edit comparison, batch => {
    if batch.candidate == 0 { return overhead_ns + writer.time(batch.calls) }
    overhead_ns + rounded_ns(rival_ns * F64(batch.calls))
  })

  (comparison, batches)
}

fn against_its_equals(writer: Writer, count: Size, options: Options) -> Report {
  run_against(writer.mean_ns(), writer, options, count).0.report()
}

// Returns none if there's no report.
fn report_against(rival_ns: F64, writer: Writer, options: Options) -> Report? {
  (comparison, _) = run_against(rival_ns, writer, options)
  comparison.report() catch _ { none }
}

// The reports that came of the first `seeds` seeds.
fn reports_against(rival_ns: F64, writer: Writer, options: Options, seeds: Size) -> List<Report> {
  List.filled_by(seeds, seed => seed).filter_map(seed => {
    report_against(rival_ns, writer, Options { ..options, seed })
  })
}

fn winners(reports: [Report]) -> Int { reports.count(report => report.verdict() is :winner(_)) }

test "a writer that flushes every tenth call doesn't lose to its equal" {
  report =
    against_its_equals(Writer { call_ns: 1000, flush_ns: 5_000_000, period: 10 }, 2, Options {})
  expect report.verdict() == :inconclusive
  expect report.costs_ns[0].includes(501_000.0)
}

test "a writer that's only slow on every fifth call isn't called too fast to time" {
  report = against_its_equals(Writer { call_ns: 10, flush_ns: 5_000_000, period: 5 }, 2, Options {})
  expect report.costs_ns[0].includes(1_000_010.0)
}

// A batch of 30 calls could hold two flushes, as one of 78 does, but a whole block seldom does.
test "extra calls don't make a writer's short and long batches read alike" {
  writer = Writer { call_ns: 10, flush_ns: 5_000_000, period: 27, calls_made: 518 }
  expect against_its_equals(writer, 2, Options { seed: 14 }).costs_ns[0].includes(writer.mean_ns())
}

// At 95%, 2 of 40 comparisons are expected to miss. More than 8 should happen once in 7,000 tries.
const runs = 40
const allowed_misses = 8

test "the ranges hold whatever the period of a candidate's slow calls" {
  set_time_limit(120s)
  count = each(2, 3)
  period = each(List.filled_by(49, i => i + 2) + [60, 64, 80, 100, 160, 640, 1000, 1024, 10_000])
  writer = Writer { call_ns: each(10, 1000), flush_ns: 5_000_000, period }
  reports = List.filled_by(runs, seed => {
    against_its_equals(Writer { ..writer, calls_made: 37 * seed }, count, Options { seed })
  })

  expect reports.count(report => not report.costs_ns[0].includes(writer.mean_ns()))
    <= allowed_misses
  expect reports.count(report => report.verdict_between(0, 1) is :winner(_)) <= allowed_misses
}

test "the ranges hold when a long batch is as large as the limit allows" {
  (max_calls, period) = each((8, 10), (16, 20))
  writer = Writer { call_ns: 800_000 / max_calls, flush_ns: 5_000_000, period }
  reports = List.filled_by(runs, seed => against_its_equals(writer, 2, Options { seed, max_calls }))
  expect winners(reports) <= allowed_misses
}

// Its calls take 1 ms, and every fifth one flushes for 5 ms more.
fn slow_writer(first_flush: Int) -> Writer {
  Writer { call_ns: 1_000_000, flush_ns: 5_000_000, period: 5, calls_made: 5 - first_flush }
}

test "a writer seldom loses to its equal under the least limit that's allowed" {
  reports = List.filled_by(100, seed => {
    against_its_equals(slow_writer(first_flush: 3), 2, Options { seed, max_calls: 5 })
  })

  expect winners(reports) <= 12
}

// Calibration reads 6 ms for one call and 4 ms for four, five times over.
test "a writer that a small limit can't time is told that it may be too uneven" {
  writer = slow_writer(first_flush: 1)
  expect against_its_equals(writer, 2, Options { max_calls: 16 }).verdict() == :inconclusive

  (comparison, batches) = run_against(writer.mean_ns(), writer, Options { max_calls: 5 })
  expect batches.size == 10
  expect comparison.report() fails :unmeasurable("writer")
  expect comparison.report() fails error
    and "{error}"
      == `"writer" is too fast or too uneven to time within Options.max_calls, or became so after calibration. Raise that limit if you set one, and check that its work isn't optimized away`
}

test "a writer that a small limit can't time is told to raise it, which gets it a report" {
  var refusals = 0
  for max_calls in [5, 7, 8, 12] {
    for period in 2..=25 {
      for calls_made in 0..period {
        writer = Writer { call_ns: 1_000_000, flush_ns: 5_000_000, period, calls_made }
        (comparison, _) = run_against(writer.mean_ns(), writer, Options { max_calls })
        _ = comparison.report() catch error {
          expect error == :unmeasurable("writer")
          expect "{error}".contains("too uneven") and "{error}".contains("Raise that limit")
          expect against_its_equals(writer, 2, Options {}) succeeds
          refusals += 1
        }
      }
    }
  }

  expect refusals >= 1
}

// Calibration can be lucky five times running, so a few are still refused.
test "a candidate whose calls are slow at random seldom gets no report" {
  set_time_limit(120s)
  one_in = each(2, 3, 5, 10, 100)
  fixed_ns = each(overhead_ns, 50_000)
  refusals = List.filled_by(1000, seed => seed).count(seed => {
    var comparison = Comparison.new(["cached", "steady"], tick, Options { seed })
    var rng = random.new(-1 - seed)
    _ = drive(edit comparison, batch => {
      var elapsed_ns = fixed_ns
      for _ in 0..batch.calls {
        elapsed_ns += if batch.candidate == 1 {
          1_000_000
        } else if rng.below(one_in) == 0 {
          5_000_000
        } else {
          50
        }
      }

      elapsed_ns
    })

    _ = comparison.report() catch :unmeasurable(_) { return true }
    false
  })

  expect refusals <= 30
}

// Its short batches have 1,024 calls, and its mean is 1,500 ns.
const large_writer = Writer { call_ns: 1000, flush_ns: 5_632_000, period: 11_264 }

test "a writer in large batches seldom gets a winner against its equal" {
  reports = reports_against(1500.0, large_writer, Options { baseline: "rival" }, 1000)
  expect reports.size == 1000 and winners(reports) <= 120
}

test "a writer in large batches that's 7% slower seldom passes a 5% check" {
  writer = Writer { ..large_writer, calls_made: large_writer.period - 8192 }
  reports = reports_against(1400.0, writer, Options { baseline: "rival" }, 1000)
  expect reports.size == 1000 and reports.count(report => report.check?.outcome == :passed) <= 50
}

test "a flush of 5 ms seldom gets a winner, in short batches of 8 to 8,192 calls" {
  (call_ns, period, min_batch_ns) =
    each((100, 90_000, 2_000_000), (20_000, 700, 2_000_000), (1_000_000, 88, 20_000_000))
  writer = Writer { call_ns, flush_ns: 5_000_000, period }
  reports = reports_against(writer.mean_ns(), writer, Options { min_batch_ns }, 1000)
  expect reports.size >= 900 and winners(reports) <= 120
}

// The periods go from one short batch to 60, which is several blocks. A third of the writer's time
// is in its flushes.
test "the ranges hold for any period, once a short batch has eight calls" {
  set_time_limit(120s)
  (call_ns, short) = each((1000, 1024), (100_000, 8))
  period = short / 2 * each(2..=120)
  writer = Writer { call_ns, flush_ns: call_ns / 2 * period, period }
  reports = reports_against(writer.mean_ns(), writer, Options {}, 200)
  expect reports.size >= 180 and winners(reports) <= 30
}

// Calibration settles on 1,024 and 4,096 calls, so the limits leave from no room above them to
// nearly enough.
test "a limit that leaves little room for extra calls gets false winners in at most one seed in four" {
  set_time_limit(120s)
  max_calls = each(4096, 5120, 6144)
  period = 512 * each(2..=40)
  writer = Writer { call_ns: 1000, flush_ns: 500 * period, period }
  expect winners(reports_against(1500.0, writer, Options { max_calls }, 200)) <= 50
}

// The machine never pauses, but a run only holds a few of its flushes.
const rare_writer = Writer { call_ns: 1000, flush_ns: 200_000_000, period: 200_000 }

test "a writer that's swamped by its own rare flush is told what helps" {
  errors = List.filled_by(100, seed => seed).filter_map(seed => {
    (comparison, _) = run_against(10_000.0, rare_writer, Options { seed })
    _ = comparison.report() catch error { return "{error}" }

    none
  })

  expect Set.of(errors).keys() == [
    `the timing of "writer" was swamped by a pause, other noise or its own rare slow calls. Run the comparison again, and if this comes back, raise Options.blocks or Options.min_batch_ns`,
  ]
  options = each(Options { blocks: 120 }, Options { min_batch_ns: 20_000_000 })
  expect reports_against(10_000.0, rare_writer, options, 100).size >= 95
}

// Its flushes are half its time, and come every 2 to 25 blocks.
test "whatever its period, a disturbed writer is told to raise options that get it a report" {
  set_time_limit(120s)
  var refusals = 0, cures = [0, 0]
  for period in 40_000..=400_000 by 40_000 {
    writer = Writer { call_ns: 1000, flush_ns: 1000 * period, period }
    for seed in 0..100 {
      (comparison, _) = run_against(10_000.0, writer, Options { seed })
      _ = comparison.report() catch :disturbed(name) {
        advice = "{ReportError.disturbed(name)}"
        expect advice.contains("raise Options.blocks or Options.min_batch_ns")
        refusals += 1
        for i, raised in [
          Options { seed, blocks: 300 },
          Options { seed, min_batch_ns: 50_000_000 },
        ] {
          cures[i] += Int(report_against(10_000.0, writer, raised) is not none)
        }
      }
    }
  }

  expect refusals >= 10 and cures.all(count => 100 * count >= 95 * refusals)
}
