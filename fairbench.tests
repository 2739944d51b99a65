import ./tests/helpers { drive, is_measured, is_short, old_and_new, with_pause }

const brief = Options { blocks: 3, min_batch_ns: 3000 }

fn two_candidates() -> Comparison { Comparison.new(["a", "b"], resolution_ns: 1, options: brief) }

test "the cheaper call wins, despite its larger overhead" {
  var comparison = two_candidates()
  _ = drive(
    edit comparison,
    batch => [30 * batch.calls, 900_000 + 20 * batch.calls][batch.candidate],
  )
  found = comparison.report()
  expect found.costs_ns.map(cost => cost.value) == [30.0, 20.0]
  expect found.ratio(0, 1).value == 1.5
  expect found.verdict() == :winner(1)
}

test "the default options are those in the README" {
  expect Options {} == Options {
    blocks: 30,
    confidence: 0.95,
    min_batch_ns: 2_000_000,
    max_calls: 1 << 40,
    seed: 0,
    baseline: none,
    margin: 0.05,
  }
}

// The first sizes are 1 and 4 calls, so they're far enough apart once 3 calls take the target. A
// measured batch gets up to three short batches of extra calls, less two calls.
test "by default, a long batch outlasts a short one by 2 ms and by 100 ticks" {
  (tick, cost, expected_calls) = each(
    (1, 666_667, [1, 2, 4, 5]),
    (1, 666_666, [2, 3, 4, 5, 6, 8, 9, 10, 11, 12]),
    (30_000, 1_000_000, [1, 2, 4, 5]),
    (30_000, 999_999, [2, 3, 4, 5, 6, 8, 9, 10, 11, 12]),
  )

  var comparison = Comparison.new(["a", "b"], tick)
  measured = drive(edit comparison, batch => cost * batch.calls).filter(is_measured)
  expect Set.of(measured.map(batch => batch.calls)) == Set.of(expected_calls)
  expect measured.size == 30 * 4 * 2
}

test "a comparison that makes no sense is refused" {
  expect Comparison.new([], 1) fails :too_few_candidates
  expect Comparison.new(["a"], 1) fails :too_few_candidates
  expect Comparison.new(["a", "b", "a"], 1) fails :duplicate_name("a")
  expect Comparison.new(["a", "b", "b", "c"], 1) fails :duplicate_name("b")
  expect Comparison.new(List.filled_by(64, i => "{i}"), 1, Options {
    blocks: 1 << 56,
  }) fails :too_many_rounds
}

test "the least limit is five calls" {
  expect CallLimit.of(each(3, 4)) is none
  expect CallLimit.of(5) == 5
}

test "only a sound reading of the requested batch is taken, and only once" {
  var comparison = two_candidates()
  while comparison.next() is some(batch) {
    expect comparison.record(
      Batch { ..batch, candidate: 1 - batch.candidate },
      5,
    ) fails :unexpected_batch
    expect comparison.record(Batch { ..batch, calls: batch.calls + 1 }, 5) fails :unexpected_batch
    expect comparison.record(batch, -1) fails :negative_reading(-1)
    comparison.record(batch, 10 * batch.calls)
    expect comparison.record(batch, 10 * batch.calls) fails :unexpected_batch
  }

  expect comparison.report().costs_ns.map(cost => cost.value) == [10.0, 10.0]
}

test "a negative reading of a batch that wasn't asked for is refused as unexpected" {
  var comparison = Comparison.new(old_and_new, resolution_ns: 100)
  batch = comparison.next() else panic("it has only just started")
  expect comparison.record(Batch { ..batch, number: 1 }, -1) fails :unexpected_batch
  expect comparison.next() == batch
}

test "a comparison that ended in calibration takes no more readings" {
  var comparison = Comparison.new(old_and_new, resolution_ns: 100)
  batches = drive(edit comparison, _ => 0)
  expect batches.size == 86
  expect comparison.completed_rounds() == 0 and comparison.planned_rounds == 120

  last = batches[85]
  expect comparison.record(last, 0) fails :unexpected_batch
  expect comparison.record(Batch { ..last, number: last.number + 1 }, 0) fails :unexpected_batch
  expect comparison.report() fails :unmeasurable("old")
}

test "every planned round is run before there's a report, whoever is ahead" {
  costs = [each(1, 50, 1_000_000), 50]
  var comparison = two_candidates(), measured = 0
  while comparison.next() is some(batch) {
    expect comparison.planned_rounds == 12 and comparison.completed_rounds() == measured / 2
    expect comparison.report() fails :unfinished
    comparison.record(batch, costs[batch.candidate] * batch.calls)
    if batch.place is not none { measured += 1 }
  }

  expect measured == 24 and comparison.completed_rounds() == 12
}

test "the batches that a caller is given are balanced in each block" {
  count = each(2..6)
  var comparison = Comparison.new(List.filled_by(count, i => "{i}"), 1, brief)
  batches = drive(edit comparison, batch => 99 * batch.calls).filter(is_measured)
  for block in batches.chunks(batches.size / brief.blocks) {
    var seen = Map<(Int, Int), Int>()
    for index, batch in block { seen.increment((batch.candidate, index % count)) }
    expect seen.size == count * count and Set.of(seen.values()).size == 1
  }
}

test "a candidate that was slow during calibration isn't held to it" {
  var comparison = two_candidates()
  _ = drive(
    edit comparison,
    batch => batch.calls * if batch.place is none and batch.candidate == 0 { 70 } else { 10 },
  )
  expect comparison.report().costs_ns.map(cost => cost.value) == [10.0, 10.0]
  expect comparison.report().verdict() == :inconclusive
}

test "measured batches span many ticks of a coarse clock" {
  tick = each(1, 1000, 15_625_000)
  var comparison = Comparison.new(["a", "b"], tick, Options { blocks: 2, min_batch_ns: 0 })
  batches = drive(edit comparison, batch => batch.calls * [3, 800][batch.candidate] / tick * tick)
  for batch in batches.filter(is_measured) {
    expect batch.calls * [3, 800][batch.candidate] >= 33 * tick
  }

  expect comparison.report().ratio(0, 1).includes(3.0 / 800.0)
}

test "a slow first call doesn't end a comparison that's limited to five calls a batch" {
  var comparison = Comparison.new(["a", "b"], 100, Options { max_calls: 5 })
  batches = drive(edit comparison, batch => {
    batch.calls * 100_000_000 + if batch.number == 0 { 1_000_000_000 } else { 0 }
  })

  expect comparison.report().costs_ns.map(cost => cost.value) == [1e8, 1e8]
  expect comparison.report().verdict() == :inconclusive
  measured = batches.filter(is_measured)
  expect Set.of(measured.map(batch => batch.calls)) == Set.of([1, 2, 4, 5])
}

test "extra calls stop at the limit" {
  max_calls = each(400, 401, 402)
  var comparison = Comparison.new(["a", "b"], 1, Options { ..brief, blocks: 500, max_calls })
  batches = drive(edit comparison, batch => 10 * batch.calls)
  expect batches.map(batch => batch.calls).max() == max_calls
  expect comparison.report().costs_ns.map(cost => cost.value) == [10.0, 10.0]
}

test "calls that are taken away at the limit leave a short batch ten ticks" {
  tick = each(1, 10, 30)
  var comparison =
    Comparison.new(["a", "b"], tick, Options { ..brief, blocks: 500, max_calls: 400 })
  measured = drive(edit comparison, batch => 10 * batch.calls).filter(is_measured)
  expect measured.all(batch => 10 * batch.calls >= 10 * tick)
}

test "the measured rounds take at most 1.5 times what half a short batch of extra calls would" {
  short = each(1, 2, 4, 8, 1024)
  options = Options { blocks: 300, min_batch_ns: 3000 * short }
  var comparison = Comparison.new(["a", "b"], 1, options)
  measured = drive(edit comparison, batch => 1000 * batch.calls).filter(is_measured)
  mean_calls = F64(measured.sum(batch => batch.calls)) / F64(measured.size)
  expect mean_calls <= 1.5 * F64(5 * short + short.ceil_div(2)) / 2.0
}

test "under any limit that's allowed, a candidate's short and long batches both vary in size" {
  max_calls = each(List.filled_by(70, limit => limit).filter_map(limit => CallLimit.of(limit)))

  // The first candidate needs the largest sizes that the limit allows, and the second the smallest.
  costs = [1000.ceil_div(max_calls / 4), 1000]
  var comparison = Comparison.new(["a", "b"], 1, Options { ..brief, blocks: 30, max_calls })
  batches = drive(edit comparison, batch => costs[batch.candidate] * batch.calls)
  for candidate in 0..2 {
    own = batches.filter(batch => batch.place is not none and batch.candidate == candidate)
    calls = own.map(batch => batch.calls).sorted()
    for alike in calls.chunks(calls.size / 2) { expect Set.of(alike).size >= 2 }
  }
}

test "the largest batches have room for their extra calls" {
  var comparison = Comparison.new(["a", "b"], 1, Options { ..brief, max_calls: Int.max_value() })
  batches = drive(edit comparison, batch => batch.calls >> 50)
  expect batches.any(batch => batch.place is not none and batch.calls > 1 << 62)
  expect comparison.report().verdict() == :inconclusive
}

test "a candidate whose work was optimized away is named, and doesn't win" {
  var comparison = two_candidates()
  batches = drive(edit comparison, batch => 25 + batch.calls * [10, 0][batch.candidate])
  expect batches.all(batch => batch.place is none)
  expect comparison.report() fails :unmeasurable("b")
}

// Runs "a" and "b" with the default options and a tick of 100 ns. A call takes 100 ns, except in
// b's measured batches, where `work` gives the time of all the calls.
fn with_measured_work(overhead: Int, work: fn(Batch, Place) -> Int) -> Comparison {
  var comparison = Comparison.new(["a", "b"], resolution_ns: 100)
  _ = drive(edit comparison, batch => {
    if batch.candidate == 1 and batch.place is some(place) { return overhead + work(batch, place) }
    overhead + 100 * batch.calls
  })

  expect comparison.completed_rounds() == comparison.planned_rounds
  comparison
}

test "a candidate whose work vanishes after calibration is named, and doesn't win" {
  expect with_measured_work(each(25, 0, 1_000_000), (_, _) => 0).report() fails :unmeasurable("b")
}

test "of several candidates, the error names the one whose work vanished" {
  names: List<Text> = ["a", "b", "c", "d"]
  idle = each(0..4)
  passes_calibration = each(false, true)
  var comparison = Comparison.new(names, 1, brief)
  _ = drive(edit comparison, batch => {
    does_work = batch.candidate != idle or (passes_calibration and batch.place is none)
    if does_work { 25 + 10 * batch.calls } else { 25 }
  })

  expect comparison.report() fails :unmeasurable(name) and name == names[idle]
}

test "one block that's too brief is enough to refuse a report" {
  block = each(0, 14, 29)
  comparison = with_measured_work(each(25, 1_000_000), (batch, place) => {
    if place.block == block { 100 * (batch.number % 3) } else { 100 * batch.calls }
  })

  expect comparison.report() fails :unmeasurable("b")
}

test "stalls in its short batches don't hide a candidate's brief long ones" {
  comparison = with_measured_work(25, (batch, _) => if is_short(batch) { 50_000 } else { 0 })
  expect comparison.report() fails :unmeasurable("b")
}

// Its overhead varies by 50 ticks within each block, and its work takes 9 ticks or none.
test "a noisy overhead doesn't let a candidate win with work that the clock can't time" {
  gap = each(0, 900)
  var turns = Map<Bool, Int>()
  comparison = with_measured_work(50_000, (batch, _) => {
    turns.increment(is_short(batch))
    noise = 5000 * (turns[is_short(batch)] % 2)
    if is_short(batch) { noise } else { noise + gap }
  })

  expect comparison.report() fails :unmeasurable("b")
}

// Its overhead varies by 1,000 ticks, which happens to favor its long batches in 18 blocks of 30.
test "a candidate doesn't win with a cost that's only noise" {
  comparison = with_measured_work(50_000, (batch, place) => {
    if is_short(batch) == (place.block % 5 < 2) { 100_000 } else { 0 }
  })

  expect comparison.report() fails :unmeasurable("b")
}

// All its short batches stall in those blocks, which leaves it a range that reaches 0.
test "a winner that's stalled in under a quarter of its blocks still wins" {
  stalled_blocks = each(7, 8)
  comparison = with_measured_work(25, (batch, place) => {
    10 * batch.calls + if is_short(batch) and place.block < stalled_blocks { 850_000 } else { 0 }
  })

  if stalled_blocks == 7 {
    expect comparison.report().verdict() == :winner(1)
    expect comparison.report().costs_ns[1].low == 0.0
  } else {
    expect comparison.report() fails :unmeasurable("b")
  }
}

test "a winner whose range excludes 0 wins, though a third of its blocks were stalled" {
  comparison = with_measured_work(25, (batch, place) => {
    10 * batch.calls + if is_short(batch) and place.block < 10 { 300_000 } else { 0 }
  })

  expect comparison.report().verdict() == :winner(1)
}

test "a candidate that speeds up wins, as long as its work spans ten ticks" {
  gap = each(999, 1000)
  comparison = with_measured_work(25, (batch, _) => if is_short(batch) { 0 } else { gap })
  if gap == 1000 {
    expect comparison.report().verdict() == :winner(1)
  } else {
    expect comparison.report() fails :unmeasurable("b")
  }
}

test "a stall that outweighs all the work leaves the report inconclusive" {
  comparison = with_measured_work(25, (batch, place) => {
    if place.block == 3 and is_short(batch) { 1_000_000_000 } else { 100 * batch.calls }
  })

  found = comparison.report()
  expect found.costs_ns[1].value == 0.0 and found.costs_ns[1].includes(100.0)
  expect found.verdict() == :inconclusive
}

test "a pause that swamps a winner's cost isn't blamed on its code" {
  comparison = with_pause(:short, 500_000_000)
  expect comparison.report() fails :disturbed("new")
  expect comparison.report() fails error
    and "{error}"
      == `the timing of "new" was swamped by a pause, other noise or its own rare slow calls. Run the comparison again, and if this comes back, raise Options.blocks or Options.min_batch_ns`
}

test "the same pause in a long batch leaves a report with no winner" {
  found = with_pause(:long, 500_000_000).report()
  expect found.costs_ns[1].value.to_fixed(2) == "439.08" and found.verdict() == :inconclusive
}

test "a shorter pause leaves a report with its winner" {
  found = with_pause(:short, 100_000_000).report()
  expect found.costs_ns[1].value.to_fixed(2) == "32.18" and found.verdict() == :winner(1)
}

test "no pause, wherever it falls in the rounds, gets a sound candidate called unmeasurable" {
  count = each(2, 3)
  block = each(0, 29)
  paused = each(0..count * schedule.rounds_per_block(count))
  pause_ns = each(1_000_000, 500_000_000, 3_600_000_000_000)
  var comparison = Comparison.new(List.filled_by(count, i => "{i}"), resolution_ns: 100)
  _ = drive(edit comparison, batch => {
    is_paused = batch.place == Place { block, round: paused / count, position: paused % count }
    25 + [1000, 100, 1][batch.candidate] * batch.calls + if is_paused { pause_ns } else { 0 }
  })

  _ = comparison.report() catch error {
    expect error is :disturbed(_)
    return
  }
}

// How a candidate's measured batches go. In calibration, each takes 100 ns a call, except that a
// slow one always takes 1,000 ns.
type Fate = slow | paused | noisy | idle

fn with_fates(fates: [Fate]) -> Comparison {
  names: List<Text> = ["a", "b", "c", "d"]
  var comparison = Comparison.new(copy names[..fates.size], 100), has_paused = Set<Size>()
  _ = drive(edit comparison, batch => {
    fate = fates[batch.candidate]
    plain_ns = 25 + batch.calls * if fate is :slow { 1000 } else { 100 }
    place = batch.place else return plain_ns
    match fate {
      :slow => plain_ns
      :paused => plain_ns
        + if is_short(batch) and has_paused.add(batch.candidate) { 500_000_000 } else { 0 }
      :noisy => if is_short(batch) == (place.block < 12) { 150_000 } else { 50_000 }
      :idle => 25
    }
  })

  comparison
}

test "an unmeasurable candidate is named before a disturbed one, and otherwise the first" {
  expect with_fates([:slow, :idle]).report() fails :unmeasurable("b")
  expect with_fates([:slow, :paused, :slow]).report() fails :disturbed("b")
  expect with_fates([:slow, :paused, :noisy]).report() fails :unmeasurable("c")
  expect with_fates([:slow, :noisy, :paused]).report() fails :unmeasurable("b")
  expect with_fates([:slow, :paused, :idle]).report() fails :unmeasurable("c")
  expect with_fates([:slow, :noisy, :idle]).report() fails :unmeasurable("c")
  expect with_fates([:slow, :paused, :noisy, :noisy]).report() fails :unmeasurable("c")
  expect with_fates([:slow, :slow, :paused, :paused]).report() fails :disturbed("c")
}

// All its short batches stall in those blocks, which outweighs its work in the others.
test "a candidate is only disturbed if its work showed in over three quarters of the blocks" {
  (stalled_blocks, wanted) =
    each((4, ReportError.disturbed("b")), (5, ReportError.unmeasurable("b")))
  var comparison = Comparison.new(["a", "b"], 100, Options { blocks: 20 })
  _ = drive(edit comparison, batch => {
    is_stalled = batch.place is some(place) and place.block < stalled_blocks and is_short(batch)
    25
      + [1000, 100][batch.candidate] * batch.calls
      + if batch.candidate == 1 and is_stalled { 20_000_000 } else { 0 }
  })

  expect comparison.report() fails error and error == wanted
}

// The costs of those two blocks cancel, and are so large that an F64 loses the work beside them.
test "a candidate doesn't win with a cost that was rounded away" {
  var comparison = Comparison.new(["a", "b"], 1, Options { ..brief, blocks: 2, confidence: 5e-324 })
  _ = drive(edit comparison, batch => {
    place = batch.place else return 1000 * batch.calls
    if batch.candidate == 0 { return batch.calls << 58 }
    10 * batch.calls + if (batch.calls < 4) == (place.block == 0) { 1 << 62 } else { 0 }
  })

  expect comparison.report() fails :unmeasurable("b")
}

test "any measured readings are too brief, or give a report whose estimates are in order" (
  first: Nanoseconds,
  rest: List<Nanoseconds>,
  seed: Int,
  confidence: Confidence,
) {
  // Generated readings are mostly tiny, so they're also tried on top of some work.
  cost = each(0, 10)
  readings = rest + [first]
  var comparison = Comparison.new(["a", "b"], 1, Options { ..brief, seed, confidence })
  var by_block = Map<(Size, Size), List<Int>>(), too_brief = List<Size>()
  var fastest = Map<(Size, Size, Bool), Int>()
  _ = drive(edit comparison, batch => {
    place = batch.place else return 1000 * batch.calls
    reading = readings[batch.number % readings.size].saturating_add(cost * batch.calls)
    by_block.get_or_insert((batch.candidate, place.block), []).push(reading)
    key = (batch.candidate, place.block, batch.calls >= 4)
    fastest[key] = min(reading, fastest.get(key) else reading)
    if batch.calls >= 4 and reading < 10 { too_brief.push(batch.candidate) }
    reading
  })

  for (candidate, _), own in by_block {
    if own.all(slow => own.all(fast => slow - fast < 10)) { too_brief.push(candidate) }
  }

  // At a winner's estimated cost, the three extra calls of a long batch have to take ten ticks.
  // If its range reaches 0, its fastest batches have to show that in each of the three blocks.
  :measuring(measured) = comparison.stage else panic("calibration settles on 1 and 4 calls")
  unchecked = report.analyze(comparison.names, measured, confidence)
  if too_brief.is_empty() and unchecked.verdict() is :winner(ahead) {
    found_cost = unchecked.costs_ns[ahead]
    has_shown_work = [0, 1, 2].all(block => {
      fastest[(ahead, block, true)] - fastest[(ahead, block, false)] >= 10
    })

    if found_cost.value < 10.0 / 3.0 and has_shown_work {
      expect comparison.report() fails :disturbed(name) and name == comparison.names[ahead]
      return
    }

    is_noise = found_cost.low == 0.0 and not has_shown_work
    if found_cost.value < 10.0 / 3.0 or is_noise { too_brief.push(ahead) }
  }

  if too_brief.min() is some(candidate) {
    expect comparison.report() fails :unmeasurable(name) and name == comparison.names[candidate]
    return
  }

  found = comparison.report()
  for range in found.costs_ns + [found.ratio(0, 1), found.ratio(1, 0)] {
    expect 0.0 <= range.low <= range.value <= range.high
  }

  expect found.verdict_between(0, 1) == found.verdict_between(1, 0)
}

test "each error says what went wrong" {
  expect "{SetupError.too_few_candidates}" == "a comparison needs at least two candidates"
  expect "{SetupError.duplicate_name("sort")}" == "two candidates are named sort"
  expect "{SetupError.too_many_rounds}".contains("Options.blocks")
  expect "{SetupError.unknown_baseline("Old")}"
    == `"Old" is Options.baseline, but no candidate has that name`
  expect "{SetupError.margin_too_fine}".contains("Options.margin")
  expect "{BlocksError.too_many_rounds}" == "{SetupError.too_many_rounds}"
  expect "{BlocksError.already_measuring}".contains("once a measured batch has been recorded")
  expect "{RecordError.unexpected_batch}" == "the comparison isn't waiting for that batch"
  expect "{RecordError.negative_reading(-3)}" == "a batch can't take -3 ns"
  expect "{ReportError.disturbed("merge sort")}".starts_with(`the timing of "merge sort" was`)
  expect "{ReportError.unfinished}" == "the planned rounds haven't all been run"
  expect "{ReportError.unmeasurable("sort")}".starts_with(
    `"sort" is too fast or too uneven to time`
  )
}
