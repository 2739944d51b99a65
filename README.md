# fairbench
fairbench is a Stet package for finding out which of several implementations is faster. Timing one and then the other mostly measures warm-up and background noise, so this package directs the timing for you. It tells you which *candidate* to run next and how many times, and you tell it how long that took.

At the end it reports each candidate's cost per call and the ratio of each pair, with uncertainty ranges. It names the faster one, or says that the evidence is insufficient. It can also check that new code isn't slower than old, so that a build can fail on a regression. It runs nothing and reads no clock, so it needs no grants.

## Running a comparison
Add the package with `stet add DIR you/fairbench`, where DIR is this folder. This program compares two ways to take a square root.

```stet
import you/fairbench { Comparison }

fn main() {
  // resolution_ns is the tick of your clock. If in doubt, overstate it.
  var comparison = Comparison.new(["sqrt", "pow"], resolution_ns: 100)
  var x = 1.0
  while comparison.next() is some(batch) {
    start = FineClock.nanos()
    if batch.candidate == 0 {
      for i in 0..batch.calls { x = (x + F64(i)).sqrt() }
    } else {
      for i in 0..batch.calls { x = (x + F64(i)).pow(0.5) }
    }

    comparison.record(batch, FineClock.nanos() - start)
  }

  Console.print("x = {x}")  // Use the result, or the compiler may drop the work.
  Console.print("{comparison.report()}")
}
```

Save it as src/main.stet, and run `stet build && tmp/main`. Don't time it with `stet run`, which doesn't optimize. It takes about a second, and prints something like this:

    x = 632.1068786898761
    sqrt: 7.87 ns per call (7.80 ns to 7.94 ns)
    pow: 36.82 ns per call (36.14 ns to 37.49 ns)
    pow / sqrt: 4.679 (4.603 to 4.756), sqrt is faster
    Fastest: sqrt

The numbers in brackets are the ranges. A pair only has a winner if the range of its ratio excludes 1. demo/main.stet is a larger example, with three ways to search, which you can run with `stet build demo/main.stet -o tmp/demo && tmp/demo`.

## What happens in a comparison
A *batch* is a number of calls of one candidate, which you time together, and its *reading* is the time that it took. A *tick* is the smallest step of your clock.

The comparison starts with *calibration*, which is also the warm-up. It finds two sizes for each candidate: a *short batch*, and a *long batch* with four times the calls. The cost of a call comes from the difference between the two, so a fixed overhead, such as reading the clock, doesn't count.

Then it measures. A *round* has one batch of each candidate. A *block* is a set of rounds, half short and half long, in which every candidate takes every position equally often. Each block gives one sample of each cost, and the ranges come from how much those samples vary. There are 30 blocks by default, and there's no report until all have been run.

Last, it judges whether the clock really timed the work. A cost is *untimed* if it's too small for the clock, or may be only noise. If such a cost would win, you get an error in place of a report. "The rules in detail" below has the exact tests.

## Failing a build on a regression
Name one candidate as the *baseline*, and the report gets a *check* of whether any other is slower by more than a *margin*. This program exits with 1 unless it can show that new is at most 5% slower than old.

```stet
import you/fairbench { Comparison, Options }

fn main() -> u8 {
  var comparison = Comparison.new(["old", "new"], 100, Options { baseline: "old", margin: 0.05 })
  var x = 1.0
  while comparison.next() is some(batch) {
    start = FineClock.nanos()
    if batch.candidate == 0 {
      for i in 0..batch.calls { x = (x + F64(i)).sqrt() }
    } else {
      for i in 0..batch.calls { x = (x + F64(i)).cbrt() }
    }

    comparison.record(batch, FineClock.nanos() - start)
  }

  report = comparison.report()  // If there's no report, main fails and exits with 1.
  Console.print("x = {x}\n{report}")
  if report.check?.outcome == :passed { 0 } else { 1 }
}
```

A cube root takes longer, so it exits with 1, and its report ends like this:

    new against old: 4.080 (4.012 to 4.149), regressed
    Check against old, margin 5.00%: failed

Each candidate but the baseline gets a *finding*, which goes by the range of its cost divided by the baseline's. The upper limit is 1 + margin, and the lower is 1 / (1 + margin). The first row that applies decides.

| Finding | When |
|-|-|
| `:undecided` | Its cost or the baseline's is untimed, which means that it's too small for the clock or may be only noise. |
| `:regressed` | The whole range is above the upper limit. |
| `:undecided` | Part of it is above the upper limit. |
| `:improved` | The whole range is below the lower limit. |
| `:equivalent` | It lies within both limits, which it may touch. |
| `:acceptable` | Otherwise. |

The check's outcome is `:failed` if any candidate regressed. Otherwise it's `:undecided` if any is undecided, and `:passed` if none is.

**Undecided isn't a pass.** It leaves a regression open, so test for `:passed`, and not just for `:failed`. An undecided check may end with a suggestion, such as "Try one new comparison with 446 blocks". Run that one comparison and accept its answer. If you repeat a check until it passes, a regression will get through in the end.

## Fitting a time limit
When calibration ends, `block_forecast_ns` says how long one block should take, and `set_blocks` changes the number of blocks without calibrating again. This program runs as many as should fit in 10 s, and gives up if that's fewer than 10.

```stet
import you/fairbench { Comparison }

const limit_ns = 10_000_000_000
const min_blocks = 10  // Fewer can give false passes and winners.

fn main() -> u8 {
  deadline = FineClock.nanos() + limit_ns
  var comparison = Comparison.new(["sqrt", "pow"], resolution_ns: 100)
  var x = 1.0, is_fitted = false
  while comparison.next() is some(batch) {
    start = FineClock.nanos()
    if batch.candidate == 0 {
      for i in 0..batch.calls { x = (x + F64(i)).sqrt() }
    } else {
      for i in 0..batch.calls { x = (x + F64(i)).pow(0.5) }
    }

    comparison.record(batch, FineClock.nanos() - start)
    if not is_fitted and comparison.block_forecast_ns is some(block_ns) {
      usable_ns = (deadline - FineClock.nanos()) * 3 / 4  // The rest is in case it's too low.
      blocks = usable_ns / block_ns
      if blocks < min_blocks {
        Log.line("there's no time for {min_blocks} blocks")
        return 1
      }

      comparison.set_blocks(blocks)
      is_fitted = true
    }
  }

  Console.print("x = {x}\n{comparison.report()}")
  0
}
```

**Change the blocks before you record the first measured batch,** which is the first that has a `place`. Until then you may raise or lower them as often as you like, and you get the batches and the report of a comparison that had that many from the start. After that a change is refused, since stopping early or going on while one candidate looks ahead would name false winners.

## Calls and options
Times are in nanoseconds, and a candidate is an index into the names.

| Call | What it does |
|-|-|
| `Comparison.new(names, resolution_ns, options)` | Starts a comparison of two or more candidates with different names. It fails with `:unknown_baseline(name)` if no candidate has the baseline's name, or `:margin_too_fine` if an Int can't count the nanoseconds in 20 / margin ticks. |
| `comparison.next()` | Returns the batch to time, or none at the end. |
| `comparison.record(batch, elapsed_ns)` | Takes the whole batch's time. It fails with `:unexpected_batch` for any batch but the one that `next()` returns, or else with `:negative_reading(ns)` for a negative time. |
| `comparison.planned_rounds`, `completed_rounds()` | Show progress. |
| `comparison.block_forecast_ns` | How long one block should take. It's none until every candidate is calibrated, or if an Int can't count it. Once there is one, it stays the same. |
| `comparison.set_blocks(blocks)` | Changes the number of blocks, to at least 2. It fails with `:too_many_rounds` if an Int can't count the rounds, or else `:already_measuring` for a different number once a measured batch has been recorded. If it fails, nothing has changed. |
| `comparison.report()` | Fails with `:unfinished` before the last round, or `:unmeasurable(name)` if a candidate's batch sizes never settled, or its measured work couldn't be timed. It fails with `:disturbed(name)` if a pause, other noise or its own rare slow calls swamped a winner's cost. Run the comparison again, and if that error comes back, raise `blocks` or `min_batch_ns`, so that a run holds more of those calls. |
| `report.costs_ns[a]`, `report.ratio(a, b)` | An `Estimate { value, low, high }` of a's cost, or of a's divided by b's. A ratio's `high` is infinite if b's cost can't be told from zero. |
| `report.verdict_between(a, b)` | `:winner(candidate)` or `:inconclusive`, which doesn't mean equal. |
| `report.verdict()` | The same, for a candidate that beats all the others. |
| `report.check` | A `Check`, or none without a baseline. It has the `baseline`'s index, the `margin` and the three fields below. |
| `check.findings[a]` | a's `Finding`, or none for the baseline. |
| `check.outcome` | `:passed`, `:failed` or `:undecided`. |
| `check.suggested_blocks` | The `blocks` for one new comparison, or none. |

| `Options` field | Default | Meaning |
|-|-|-|
| `blocks` | 30 | Blocks of rounds to measure, at least 2. Raise it for narrower ranges, and lower it for slow candidates, though fewer than 10 can mislead. |
| `confidence` | 0.95 | The chance that all the ratios' ranges hold together, and likewise all the costs'. |
| `min_batch_ns` | 2 ms | How much longer a long batch must take than a short one. At least 100 ticks are always required. With a baseline, so are 20 / margin ticks, rounded up, so that the ticks can't outweigh the margin. Raising it also lengthens the warm-up. |
| `max_calls` | 2^40 | The most calls in one batch, at least 5. |
| `seed` | 0 | Decides the order of the rounds in each block, and their extra calls. |
| `baseline` | none | The name of a candidate to check the others against. |
| `margin` | 0.05 | By what fraction a candidate may be slower than the baseline, from 0.001 to 1. It has no effect without a baseline. |

The ranges of the resolution, the options, a changed number of blocks and a candidate's index are checked at run time, and breaking one panics.

## The rules in detail
**Calibration.** The *target* is how much longer a long batch must take than a short one, as `min_batch_ns` describes. A *trial* is a short batch and then a long one. A candidate's sizes start at 1 and 4 calls. They double until five long batches all outlast five short ones by the target, and each short one lasts a tenth of the target. Sizes that `max_calls` won't let grow get five attempts, and then the candidate is `:unmeasurable`.

A candidate is also `:unmeasurable` at its sixth *overrun*. That's a trial that fails though both its batches took the target, and ten times the candidate's fastest reading. Each overrun doubles how long the next must be. This stops slow calls that grow with the batches, which doubling can never outweigh.

**Shared sizes.** Each candidate is measured at the largest sizes of any that's like it. Two are alike if they're within a factor of four, both in size and in time per call over the ten readings that settled them. So when all are alike they run the same batches, and a far slower one keeps its own.

**Rounds.** With n candidates, a block has 2n rounds, or 4n if n is odd, in shuffled order. It's a Williams design at each batch size, which balances both positions and who follows whom in a round. Each batch gets a random number of *extra calls*, under three times its short size, so that periodic work such as a flush seldom stays in step with the blocks. Near `max_calls`, calls are taken away instead, as long as a short batch should still last 10 ticks.

**Costs and ranges.** A candidate's cost in a block is the slope of time against calls. Costs get Student's t intervals, and ratios get Fieller's, paired by block. Both are corrected for how many there are (Bonferroni), and widened by a tick for each reading.

**Judging.** A candidate's work can vanish after calibration, so its readings are judged again once every planned round has been run.
- Its batches were *too brief* if a long one took under 10 ticks, or if all of them in some block were less than 10 ticks apart.
- Its work *showed* in a block if its fastest long batch there outlasted its fastest short one by 10 ticks.
- Its cost is untimed if, on average, its long batches didn't outlast its short ones by 10 ticks. It's also untimed if its range reaches 0, unless its work showed in over three quarters of the blocks.

There's no report if any candidate's batches were too brief, or if one would beat another with an untimed cost. The error is `:disturbed` for such a winner whose work showed in over three quarters of the blocks, and otherwise it's `:unmeasurable`. An unmeasurable candidate is named before a disturbed one.

**Suggested blocks.** Only an undecided check has a suggestion. Each undecided candidate needs blocks × (ln(high / low) / ln(1 + margin))² blocks, rounded up. The suggestion is the largest need, and at least twice the present blocks. There's none if that's over 100,000, if any cost is untimed, or if an undecided range reaches 0 or infinity.

**The forecast.** In each round, a candidate counts for 0.12 of the five short and five long readings that settled its sizes, which covers a batch of three times that short size. Where its mean measured batch has more calls or fewer, the difference is counted at the slope of those readings, so an overhead doesn't grow with it. The block's total is rounded up.

## Limits
The figures here are from simulations. Unless they say otherwise, the options are the defaults, the tick is 100 ns and the readings are exact.

**The ranges describe this run.** They assume that blocks are roughly independent and normal, and they can't see a bias that lasts throughout the run, such as code layout. Your own loop counts as part of a call, and nothing checks the tick that you state. If a result is inconclusive, run one longer comparison, since repeating until there's a winner will find false ones.

**Work that one candidate leaves for the next batch is charged to its rival.** Garbage that's collected later is an example, so finish such work before you stop the clock. In one simulation both candidates took 100 ns a call, but new left another 50 ns a call for whichever batch ran next. Of 200 seeds, new was named the fastest in 124, and passed a 5% check in 174.

**A call may have no one cost.** If it depends on how far into its batch the call comes, as when a collection fills or a cache warms, the reported cost holds only for the size that was measured, and a ratio between different sizes can mislead. Sizes can still differ between candidates that aren't alike, or between two when a third is like only one of them. `batch.calls` shows whether they do.

**Slow calls that grow with the batches may get no report.** A growing array's copy can end calibration in `:unmeasurable`, so give such an array its room beforehand.

**Few blocks can give false passes and false winners,** since they can agree by chance, or all miss a slow call. These figures are for writers whose calls take 1 ms, with a periodic flush that adds 312.5 us a call on average. Each is out of 1,000 seeds, for a flush on every 16th call, and in brackets for the worst period from 2 to 60.

| Blocks | Passes a 5% check, though it's 9% slower | Gets a winner against its equal |
|-|-|-|
| 2 | 145 (1,000) | 312 (1,000) |
| 3 | 44 (358) | 98 (590) |
| 5 | 15 (69) | 61 (215) |
| 10 | 4 (68) | 60 (159) |
| 30 | 0 (17) | 54 (94) |

**Periodic slow calls get some false winners.** With eight or more calls in a short batch, a writer that flushes got a false winner against its equal in 4.5 runs of 100 over all the periods tried, and in 8 at the worst.
- With fewer calls in a short batch, the worst period gave about 10 in 100.
- A `max_calls` under seven short batches leaves less room for extra calls, and the worst period gave about 20 in 100.
- A slow call that's rarer than the whole run may not be seen at all. Raise `blocks` or `min_batch_ns` until a run holds several.

**An uneven candidate can be refused as `:unmeasurable`.**
- A small `max_calls` may keep its sizes from settling.
- Flushes can happen to make all of a block's batches read alike. At the worst period that was 2 runs in 100, or 10 with two calls in a short batch.
- A fixed overhead can cost it its report. An overhead of a tenth of the target lets calibration accept short batches that hold no slow call. Calls of 10 ns with a 5 ms flush on every 38th got a report for all of 200 seeds behind 199 us of overhead, but 48 were refused behind 200 us. With 1% jitter, none was.

**Vanished work can win behind a noisy overhead.** If the overhead varies by far more than 10 ticks, work that vanished after calibration can get past the judging by luck, and then wins and passes a check. That happens in up to about 2% of such comparisons, and in up to about one in five with two or five blocks.

**Suggested blocks can't help on a coarse clock after a large speed-up.** Calibration sizes the batches so that the ticks can't outweigh the margin, but they can again if the calls then get much faster, and no number of blocks narrows that part of a range. With a tick of 1 ms, two equal candidates that got eight times as fast were undecided at 0.929 to 1.077. The 277 blocks that were suggested gave the same range, and a suggestion of 2,553. Raise `min_batch_ns` instead.

**The forecast is no promise.** It only knows calibration's readings, so the blocks take longer if the calls slow down, cost more in larger batches or meet a busy machine, and it leaves out whatever you do between batches. Nothing stops a comparison at your limit, so leave some room.

## What's proved
The proofs stop at the formulas. They say what goes into the costs and the ranges, and not that the numbers that come out are right. So a rule below about a winner or a check says that it follows from the reported range, and not that the range holds the true ratio. "Limits" has cases where it often doesn't. The proofs also cover only calls that return, so they don't rule out a panic.

**Rounds and readings**
- Within a completed block, every candidate has had every position equally often. Each round has each candidate once, and no turn is skipped or repeated.
- No reading changes the planned number of rounds or their order, and there's no report until all are done.
- A reading is taken exactly when it's for the requested batch and isn't negative, and only once. One that's refused changes nothing.
- A measured reading counts once, for the candidate and the size that were asked for.

**Calibration and batch sizes**
- Calibration readings never enter the estimate. They do choose the batch sizes.
- Calibration accepts sizes exactly when five of the candidate's own trials meet the target, as described above. The margin only affects the target if there's a baseline.
- Calibration gives up on a candidate exactly at its sixth overrun, or its fifth failure at the largest sizes.
- Each candidate is measured at the largest sizes of any that's like it. So when all are alike they're measured at the same sizes, and sharing never shrinks a candidate's own.
- A measured batch has its size plus the round's extra calls. Calls are only taken away if `max_calls` is under seven short batches, and no batch has more than `max_calls`.
- Every `max_calls` that's allowed leaves room for each candidate's measured batches to vary in size.

**Costs and winners**
- Adding the same overhead to each of a candidate's batches in a block leaves its cost in that block exactly the same.
- A block's short rounds draw as many extra calls as its long ones.
- Each range is made from its own candidates' costs in each block, and their allowance for the clock. With n candidates, the risk is split among n costs or n(n - 1)/2 pairs, and there's one degree of freedom fewer than there are blocks.
- A pair has no winner while its ratio's range includes 1. Otherwise, the winner is the one that the range favors. An overall winner beats every other candidate.

**Refused reports**
- A finished comparison has a report exactly when it passes the judging, so no winner has a cost of 0. Otherwise, its error names a candidate that failed it. This is checked on every call of `report()`: batches that became too brief are still run, but never reported.
- A candidate is called disturbed only if it would win a pair with a mean cost that's too small for the clock, its work showed in over three quarters of the blocks, and no candidate is unmeasurable. That doesn't show that the machine was at fault, since the candidate's own slow calls can look the same.
- Once the rounds are done, a candidate whose work showed in over three quarters of the blocks is called unmeasurable only if its batches were too brief.

**Checks against a baseline**
- A report has a check exactly when you named a baseline, and it uses that baseline and your margin. The baseline has no finding, and every other candidate has the one that the table of findings gives for its own range.
- A check passes exactly when every cost was timed, and no other candidate's range against the baseline reaches above 1 + margin. It fails exactly when a candidate's finding is `:regressed`.
- A regressed candidate loses `verdict_between(candidate, baseline)`, and an improved one wins it.
- A check changes none of the ranges that the readings give. Naming a baseline can still make the batches longer.
- Blocks are only suggested for an undecided check whose costs were all timed, and then from twice the present blocks to 100,000.

**The forecast, and changing the blocks**
- There's no forecast until every candidate is calibrated. After that it's none only if an Int can't count it, and it never changes. It's never 0, and it follows the formula above, for the mean batch that it's given.
- Until a measured reading is recorded, a change to 2 or more blocks is accepted exactly when an Int can count its rounds, and the planned rounds show it at once. After that, nothing changes the planned rounds. A change that's refused changes nothing.
- Changing the blocks at the start is the same as starting with that many. Changing them just after a calibration reading is the same as changing them just before it.

## What's only tested
**Rounds, calibration and batch sizes**
- Candidates follow each other equally often within a block's rounds.
- Sizes double until they're accepted, and calibration ends.
- The rule on overruns stops a growing array in time, and spares slow calls and large overheads.
- Measured batches do vary in size.

**Costs and winners**
- The arithmetic of the costs, of Student's t and of the intervals is right, and the extra calls cancel in it. Tests use reference values, and a plain model that works out whole reports from the raw readings, for 2 to 6 candidates and 2 to 30 blocks.
- Apart from the limits above, the ranges hold as often as they say. That's tested on simulated machines with jitter, warm-up, drift, stalls, a coarse clock and cold caches, and for candidates with periodic slow calls.
- Like candidates get their true ratio when a call's cost depends on its place in the batch.
- A pair gets the same verdict in either order.
- Vanished work seldom wins behind a noisy overhead, and a candidate with random slow calls is seldom refused.

**Checks against a baseline**
- On those simulated machines, a candidate just over the margin seldom passes, and one just under it seldom fails. A check is only as sound as its ranges.
- Whole comparisons with different baselines get the same batches, ranges, winners and refusals.
- Blocks are suggested when they should be, and their number follows the formula.

**The forecast, and changing the blocks**
- The forecast's formula is given the true mean of the measured batches.
- A mean block takes from 0.8 to 1.1 of the forecast, in simulations where a call's cost doesn't depend on its place in the batch.
- A whole comparison whose blocks were changed gets the same batches and report as one that started with that many.

Tests alone also cover the default options, which comparisons `new` refuses, which of several candidates with the same error is named, and the printed text, including which name it prints as the winner.
