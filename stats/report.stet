// The result of a comparison, and the rule for naming a winner.

import ../plan/measurement { Measurement }
import ./check { Check, Evidence, Margin }
import ./estimate { Estimate, Series }
import ./student

part wording

pub type Confidence = F64 where 0.0 < it < 1.0

// `inconclusive` says that the evidence is insufficient, and not that the candidates are equal.
pub type Verdict = winner(Size) | inconclusive

// A candidate is identified by its index in `names`.
pub type Report {
  pub readonly names: List<Text>,

  // Each candidate's mean time for one call, in nanoseconds.
  pub readonly costs_ns: List<Estimate>,
  ratios: List<List<Estimate>>,

  // How the other candidates compare with the baseline, or none if there's no baseline.
  pub readonly check: Check? = none,
}
  claim @costs_ns.size == @names.size and @ratios.size == @names.size
  claim every row in @ratios { row.size == @names.size }
  claim if @check is some(own) { own.findings.size == @names.size }

pub fn analyze(names: [Text], measured: Measurement, confidence: Confidence) -> Report {
  proved require names.size == measured.plan.sizes.size
  proved require measured.is_finished() and measured.plan.blocks >= 2

  claim result.names == names and result.check is none

  // Each range comes from its own candidates' blocks and clock errors, with its share of the risk.
  spec degrees = measured.plan.blocks - 1
  spec n = F64(names.size)

  claim every candidate, cost in result.costs_ns {
    identical(
      cost,
      estimate.cost(
        own_series(measured, candidate),
        student.critical_value((1.0 - confidence) / n, degrees),
      ),
    )
  }

  claim every top in 0..names.size {
    every bottom in 0..names.size {
      top == bottom
        or identical(
          result.ratio(top, bottom),
          estimate.ratio(
            own_series(measured, top),
            own_series(measured, bottom),
            student.critical_value((1.0 - confidence) / (n * (n - 1.0) / 2.0), degrees),
          ),
        )
    }
  }

  series = List.filled_by(names.size, candidate => own_series(measured, candidate))

  // The risk is split among the costs, and again among the pairs (Bonferroni's correction), so that
  // adding candidates doesn't make a false winner likelier.
  count = F64(names.size)
  pairs = count * (count - 1.0) / 2.0
  for_costs = student.critical_value((1.0 - confidence) / count, measured.costs.size - 1)
  for_ratios = student.critical_value((1.0 - confidence) / pairs, measured.costs.size - 1)
  ratios = List.filled_by(names.size, top => {
    List.filled_by(names.size, bottom => {
      if top == bottom { return Estimate { value: 1.0, low: 1.0, high: 1.0 } }
      estimate.ratio(series[top], series[bottom], for_ratios)
    })
  })

  Report { names, costs_ns: series.map(one => estimate.cost(one, for_costs)), ratios }
}

fn own_series(measured: Measurement, candidate: Size) -> Series {
  proved require candidate < measured.plan.sizes.size and measured.costs.size >= 2

  spec sizes = measured.plan.sizes[candidate]

  claim result.costs.size == measured.costs.size
  claim every block, cost in result.costs { identical(cost, measured.costs[block][candidate]) }
  claim identical(
    result.clock_error,
    2.0 * F64(measured.plan.resolution_ns) / F64(sizes.long - sizes.short),
  )

  Series {
    costs: measured.costs.map(block => block[candidate]),
    clock_error: measured.plan.clock_error_ns(candidate),
  }
}

// Adds a check against the baseline. `timed` says of each candidate whether its cost was timed.
pub fn with_check(
  take found: Report,
  timed: [Bool],
  baseline: Size,
  margin: Margin,
  blocks: Size,
) -> Report {
  proved require timed.size == found.names.size and baseline < timed.size and timed.size >= 2

  claim has_same_ranges(result, old found)
  claim result.check is some(checked)
    and checked.baseline == baseline
    and identical(checked.margin, margin)
    and every candidate, finding in checked.findings {
      if finding is some(own) {
        check.fits(
          own,
          result.ratio(candidate, baseline),
          timed[candidate] and timed[baseline],
          margin,
        )
      }
    }

  claim (result.check?.outcome == :passed) == every candidate in 0..timed.size {
    timed[candidate]
      and (candidate == baseline or result.ratio(candidate, baseline).high <= 1.0 + margin)
  }

  claim if result.check is some(checked) and checked.suggested_blocks is some(suggested) {
    2 * blocks <= suggested <= 100_000 and every candidate in 0..timed.size { timed[candidate] }
  }

  evidence = List.filled_by(timed.size, candidate => {
    Evidence { range: found.ratio(candidate, baseline), is_timed: timed[candidate] }
  })

  found.check = check.judge(evidence, baseline, margin, blocks)
  found
}

// Whether two reports differ in nothing but their checks.
pub spec fn has_same_ranges(first: Report, second: Report) -> Bool {
  first.names == second.names
    and identical(first.costs_ns, second.costs_ns)
    and identical(first.ratios, second.ratios)
}

// The cost of `first` divided by that of `second`, so it's below 1 if `first` is faster.
pub fn Report.ratio(self, first: Size, second: Size) -> Estimate {
  require first < @names.size, second < @names.size

  @ratios[first][second]
}

// Says which of two candidates is faster.
pub fn Report.verdict_between(self, first: Size, second: Size) -> Verdict {
  require first < @names.size, second < @names.size

  spec range = @ratio(first, second)

  // No winner is named while the interval includes a tie, and none is withheld once it doesn't.
  claim if range.low <= 1.0 <= range.high { result is :inconclusive }
  claim if range.high < 1.0 or range.low > 1.0 { result is :winner(_) }

  // The slower one isn't named.
  claim if result is :winner(named) {
    (named == first and range.high < 1.0) or (named == second and range.low > 1.0)
  }

  ratio = @ratio(first, second)
  if ratio.high < 1.0 { return :winner(first) }
  if ratio.low > 1.0 { :winner(second) } else { :inconclusive }
}

// Names the candidate that's faster than every other, if there is one.
pub fn Report.verdict(self) -> Verdict {
  claim match result {
    :winner(named) => @beats_all(named)
    :inconclusive => every candidate in 0..@names.size { not @beats_all(candidate) }
  }

  for candidate in 0..@names.size {
    if @wins_every_pair(candidate) { return :winner(candidate) }
  }

  :inconclusive
}

fn Report.wins_every_pair(self, candidate: Size) -> Bool {
  require candidate < @names.size

  claim result == @beats_all(candidate)

  for other in 0..@names.size {
    if other != candidate and @verdict_between(candidate, other) != :winner(candidate) {
      return false
    }
  }

  true
}

// Whether the candidate's ratio to each of the others has its whole interval below a tie.
pub spec fn Report.beats_all(self, candidate: Size) -> Bool {
  candidate < @names.size
    and every other in 0..@names.size { other == candidate or @ratio(candidate, other).high < 1.0 }
}
