// Checks candidates against a baseline, with a margin within which a difference doesn't matter.

import ./estimate { Estimate }

const most_suggested_blocks = 100_000

// A fraction of the baseline's cost.
pub type Margin = F64 where 0.001 <= it <= 1.0

// How a candidate compares with the baseline. An `acceptable` one isn't slower by more than the
// margin, and may be faster by more.
pub type Finding = regressed | undecided | improved | equivalent | acceptable

// `undecided` isn't a pass, since it leaves a regression open.
pub type Outcome = passed | failed | undecided

pub type Check {
  pub readonly baseline: Size,
  pub readonly margin: Margin,

  // By candidate. The baseline's is none.
  pub readonly findings: List<Finding?>,
  pub readonly outcome: Outcome,

  // How many blocks one new comparison should have, if this one is undecided and more would help.
  pub readonly suggested_blocks: Int?,
}
  claim @baseline < @findings.size
  claim every candidate, finding in @findings { (finding is none) == (candidate == @baseline) }
  claim (@outcome is :failed) == @findings.has(:regressed)
  claim (@outcome is :passed) == not (@findings.has(:regressed) or @findings.has(:undecided))
  claim if @suggested_blocks is not none { @outcome is :undecided }

// What's known of one candidate: its cost divided by the baseline's, and whether its cost was
// timed.
pub data Evidence { range: Estimate, is_timed: Bool }

// `evidence` is by candidate, and includes the baseline's. It came from `blocks` blocks.
pub fn judge(evidence: [Evidence], baseline: Size, margin: Margin, blocks: Size) -> Check {
  proved require baseline < evidence.size and evidence.size >= 2

  claim result.baseline == baseline and identical(result.margin, margin)
  claim every candidate in 0..evidence.size {
    candidate == baseline
      or result.findings.get(candidate) is some(some(finding))
        and fits(
          finding,
          evidence[candidate].range,
          evidence[candidate].is_timed and evidence[baseline].is_timed,
          margin,
        )
  }

  claim (result.outcome is :passed) == every candidate, own in evidence {
    own.is_timed and (candidate == baseline or own.range.high <= 1.0 + margin)
  }

  claim if result.suggested_blocks is some(suggested) {
    2 * blocks <= suggested <= 100_000 and every own in evidence { own.is_timed }
  }

  findings: List<Finding?> = List.filled_by(evidence.size, candidate => {
    if candidate == baseline { return none }
    own = evidence[candidate]
    if own.is_timed and evidence[baseline].is_timed {
      finding_for(own.range, margin)
    } else {
      :undecided
    }
  })

  // An untimed baseline has no finding of its own, but there's always another candidate's.
  prove if not evidence[baseline].is_timed {
    findings[if baseline == 0 { 1 } else { 0 }] == :undecided
  }

  outcome = outcome_of(findings)
  suggested_blocks = if outcome is :undecided {
    suggestion(evidence, findings, margin, blocks)
  } else {
    none
  }

  Check { baseline, margin, findings, outcome, suggested_blocks }
}

pub fn upper_limit(margin: Margin) -> F64 { 1.0 + margin }

fn finding_for(range: Estimate, margin: Margin) -> Finding {
  claim fits(result, range, true, margin)

  upper = upper_limit(margin)
  lower = 1.0 / upper
  if range.high < lower { return :improved }
  if range.high <= upper {
    return if range.low >= lower { :equivalent } else { :acceptable }
  }

  if range.low > upper { :regressed } else { :undecided }
}

// Whether a finding is true of a range. Only one ever is.
pub spec fn fits(finding: Finding, range: Estimate, are_both_timed: Bool, margin: Margin) -> Bool {
  // The limits are on either side of a tie.
  claim if result and finding is :regressed { range.low > 1.0 and not (range.high < 1.0) }
  claim if result and finding is :improved { range.high < 1.0 }

  upper = 1.0 + margin
  lower = 1.0 / (1.0 + margin)
  stays_within_upper = range.high <= upper
  if not are_both_timed { return finding is :undecided }
  match finding {
    :regressed => not stays_within_upper and range.low > upper
    :undecided => not stays_within_upper and not (range.low > upper)
    :improved => stays_within_upper and range.high < lower
    :equivalent => lower <= range.high <= upper and range.low >= lower
    :acceptable => lower <= range.high <= upper and not (range.low >= lower)
  }
}

fn outcome_of(findings: [Finding?]) -> Outcome {
  if findings.has(:regressed) { return :failed }
  if findings.has(:undecided) { :undecided } else { :passed }
}

fn suggestion(evidence: [Evidence], findings: [Finding?], margin: Margin, blocks: Size) -> Int? {
  proved require findings.size == evidence.size

  if evidence.any(own => not own.is_timed) { return none }
  var largest = 2 * blocks
  for candidate, finding in findings {
    if finding == :undecided {
      largest = max(largest, try blocks_needed(evidence[candidate].range, margin, blocks))
    }
  }

  if largest <= most_suggested_blocks { largest } else { none }
}

// How many blocks would narrow the range to the width of the margin, since four times as many about
// halves it. Returns none if no count of them would.
fn blocks_needed(range: Estimate, margin: Margin, blocks: Size) -> Int? {
  if range.low == 0.0 or range.high == F64.infinity() { return none }
  width_in_margins = (range.high / range.low).ln() / upper_limit(margin).ln()
  (F64(blocks) * width_in_margins.powi(2)).ceil().to_int()
}
