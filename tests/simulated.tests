// Runs whole comparisons on a simulated machine, where the true costs are known, to see that the
// ranges hold as often as they say.

import fairbench { Batch, Comparison, Options, Outcome, Report }
import random
import ./helpers { drive }

type Trouble = jitter | warm_up | drift | stalls | coarse_clock | cold_caches

type Machine { trouble: Trouble, rng: random.Rng, now: F64 = 0.0, previous: Int = -1 }

fn Trouble.tick(self) -> Int {
  if self is :coarse_clock { 1000 } else { 1 }
}

// Every machine has 5% jitter, and an overhead that's as long as a short batch.
fn Machine.time(edit self, batch: Batch, cost: F64) -> Int {
  work = (50_000.0 + cost * F64(batch.calls)) * (1.0 + 0.05 * @rng.normal())
  start = @now
  @now += match @trouble {
    :jitter | :coarse_clock => work
    :warm_up => work * (1.0 + 2.0 * (-start / 1e7).exp())
    :drift => work * (1.0 + 0.3 * (start / 2e6).sin())
    :stalls => if @rng.chance(work / 1e7) { work + 1e6 } else { work }
    :cold_caches => if batch.candidate == 0 and @previous != 0 { work + 40_000.0 } else { work }
  }

  @previous = batch.candidate
  @read_clock(@now) - @read_clock(start)
}

fn Machine.read_clock(self, at: F64) -> Int {
  (at.floor().to_int() else panic("the simulated time is finite")) / @trouble.tick()
    * @trouble.tick()
}

fn compare(costs: [F64], trouble: Trouble, seed: Int, baseline: Text? = none) -> Report {
  var machine = Machine { trouble, rng: random.new(-1 - seed) }
  names = List.filled_by(costs.size, i => "{i}")
  var comparison = Comparison.new(names, trouble.tick(), Options {
    blocks: 12,
    min_batch_ns: 100_000,
    seed,
    baseline,
  })

  _ = drive(edit comparison, batch => machine.time(batch, costs[batch.candidate]))
  comparison.report()
}

fn many_reports(costs: [F64], trouble: Trouble) -> List<Report> {
  List.filled_by(200, seed => compare(costs, trouble, seed))
}

// At 95%, 10 of 200 comparisons are expected to miss, with a standard deviation of 3.
const allowed_misses = 19

test "equal candidates seldom get a winner" {
  reports = many_reports([40.0, 40.0, 40.0], each(Trouble.all))
  false_winners = reports.count(
    report => [(0, 1), (0, 2), (1, 2)].any(((a, b)) => report.verdict_between(a, b) is :winner(_))
  )
  expect false_winners <= allowed_misses
}

test "a ratio's range holds the true ratio" {
  reports = many_reports([60.0, 40.0], each(Trouble.all))
  expect reports.count(report => not report.ratio(0, 1).includes(1.5)) <= allowed_misses
  expect reports.all(report => report.verdict() != :winner(0))
}

// The other troubles change what a call really costs.
test "a cost's range holds the true cost" {
  reports = many_reports([60.0, 40.0], each(:jitter, :coarse_clock, :cold_caches))
  held =
    reports.count(report => report.costs_ns[0].includes(60.0) and report.costs_ns[1].includes(40.0))
  expect reports.size - held <= allowed_misses
}

test "a real difference is found" {
  reports = many_reports([50.0, 40.0], each(:jitter, :warm_up, :drift, :coarse_clock))
  expect reports.count(report => report.verdict() != :winner(1)) <= allowed_misses
}

// Checks a cost against a baseline of 40 ns, for which the default margin allows up to 42 ns.
fn many_outcomes(cost: F64, trouble: Trouble) -> List<Outcome?> {
  List.filled_by(200, seed => compare([40.0, cost], trouble, seed, baseline: "0").check?.outcome)
}

// Only a miss on one side misleads, so 5 of 200 are expected, with a standard deviation of 2.2.
const allowed_wrong_outcomes = 12

test "a candidate just over the margin seldom passes, and one just under it seldom fails" {
  (cost, wrong) = each((42.01, Outcome.passed), (41.99, Outcome.failed))
  expect many_outcomes(cost, each(Trouble.all)).count(outcome => outcome == wrong)
    <= allowed_wrong_outcomes
}

test "a candidate that's well clear of the margin is nearly always decided" {
  (cost, right) = each((32.0, Outcome.passed), (53.0, Outcome.failed))
  outcomes = many_outcomes(cost, each(:jitter, :warm_up, :drift, :coarse_clock))
  expect outcomes.count(outcome => outcome != right) <= allowed_misses
}

// Its cost's range misses 0 on the high side in 2.5 of 200 comparisons, so that many may get past.
test "work that vanished after calibration seldom wins, however noisy the overhead" {
  noise_ns = each(1000, 30_000, 1_000_000, 10_000_000)
  count = each(2, 3)
  wins = List.filled_by(200, seed => seed).count(seed => {
    var comparison = Comparison.new(List.filled_by(count, i => "{i}"), 100, Options { seed })
    var rng = random.new(-1 - seed)
    _ = drive(edit comparison, batch => {
      work_ns = if batch.candidate == 1 and batch.place is not none { 0 } else { 100 * batch.calls }
      50_000 + rng.below(noise_ns) + work_ns
    })

    report = comparison.report() catch :unmeasurable(_) { return false }
    report.verdict_between(0, 1) == :winner(1)
  })

  expect wins <= 9
}
