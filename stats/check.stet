// Checks candidates against a baseline, with a margin within which a difference doesn't matter.

import ./estimate { Estimate }

// A fraction of the baseline's cost.
pub type Margin = F64 where 0.001 <= it <= 1.0

// How a candidate compares with the baseline. An `acceptable` one isn't slower by more than the
// margin, and may be faster by more.
pub type Finding = regressed | undecided | improved | equivalent | acceptable

// `undecided` isn't a pass, since it leaves a regression open.
pub type Outcome = passed | failed | undecided

pub type Check {
  pub readonly baseline: Size,
  pub readonly margin: Margin,

  // By candidate. The baseline's is none.
  pub readonly findings: List<Finding?>,
  pub readonly outcome: Outcome,
}
  claim @baseline < @findings.size
  claim every candidate, finding in @findings { (finding is none) == (candidate == @baseline) }
  claim (@outcome is :failed) == @findings.has(:regressed)
  claim (@outcome is :passed) == not (@findings.has(:regressed) or @findings.has(:undecided))

// What's known of one candidate: its cost divided by the baseline's, and whether its cost was
// timed.
pub data Evidence { range: Estimate, is_timed: Bool }

// `evidence` is by candidate, and includes the baseline's.
pub fn judge(evidence: [Evidence], baseline: Size, margin: Margin) -> Check {
  proved require baseline < evidence.size

  findings: List<Finding?> = List.filled_by(evidence.size, candidate => {
    if candidate == baseline { return none }
    own = evidence[candidate]
    if own.is_timed and evidence[baseline].is_timed {
      finding_for(own.range, margin)
    } else {
      :undecided
    }
  })

  Check { baseline, margin, findings, outcome: outcome_of(findings) }
}

pub fn upper_limit(margin: Margin) -> F64 { 1.0 + margin }

fn finding_for(range: Estimate, margin: Margin) -> Finding {
  upper = upper_limit(margin)
  lower = 1.0 / upper
  if range.high < lower { return :improved }
  if range.high <= upper {
    return if range.low >= lower { :equivalent } else { :acceptable }
  }

  if range.low > upper { :regressed } else { :undecided }
}

fn outcome_of(findings: [Finding?]) -> Outcome {
  if findings.has(:regressed) { return :failed }
  if findings.has(:undecided) { :undecided } else { :passed }
}
