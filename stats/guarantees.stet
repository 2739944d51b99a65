// The terms in which `Comparison.report` says what it guarantees. Nothing here runs.

import ../plan/measurement { Measurement }
import ./check { Check }
import ./judging { is_timed_spec, is_untimed_winner, run_shows_work_spec }
import ./report { Report }

// Whether no batch or block was too brief, and no candidate would win with an untimed cost.
pub spec fn is_reportable(found: Report, measured: Measurement) -> Bool {
  not measured.too_brief.has(true)
    and every candidate in 0..found.names.size { not is_untimed_winner(found, measured, candidate) }
}

// Whether a candidate of that name may be called unmeasurable. Its code isn't blamed if the clock
// timed every block and its work plainly showed.
pub spec fn names_unmeasurable(found: Report, measured: Measurement, name: Str) -> Bool {
  any candidate, own_name in found.names {
    own_name == name
      and (measured.too_brief.get(candidate) == true
        or is_untimed_winner(found, measured, candidate)
          and not run_shows_work_spec(measured, candidate))
  }
}

// Whether a candidate of that name may be called disturbed. It would win with an untimed cost,
// though its work showed, and no candidate is unmeasurable.
pub spec fn names_disturbed(found: Report, measured: Measurement, name: Str) -> Bool {
  not measured.too_brief.has(true)
    and (any candidate, own_name in found.names {
      own_name == name and is_untimed_winner(found, measured, candidate)
    })
    and every candidate in 0..found.names.size {
      if is_untimed_winner(found, measured, candidate) { run_shows_work_spec(measured, candidate) }
    }
}

// Whether nothing is called faster at no cost at all.
pub spec fn has_no_free_winner(found: Report) -> Bool {
  every first in 0..found.names.size {
    every second in 0..found.names.size {
      if found.verdict_between(first, second) is :winner(named) {
        found.costs_ns[named].value > 0.0
      }
    }
  }
}

// Whether each finding goes by its own candidate's range, with the baseline as the divisor.
pub spec fn findings_fit_ranges(found: Report, checked: Check, measured: Measurement) -> Bool {
  checked.findings.size == found.names.size and every candidate, finding in checked.findings {
    if finding is some(own) {
      check.fits(
        own,
        found.ratio(candidate, checked.baseline),
        is_timed_spec(found, measured, candidate)
          and is_timed_spec(found, measured, checked.baseline),
        checked.margin,
      )
    }
  }
}

// Whether a regressed candidate loses its pair with the baseline, and an improved one wins it.
pub spec fn findings_fit_verdicts(found: Report, checked: Check) -> Bool {
  checked.findings.size == found.names.size and every candidate, finding in checked.findings {
    verdict = found.verdict_between(candidate, checked.baseline)
    match finding {
      some(:regressed) => verdict == :winner(checked.baseline)
      some(:improved) => verdict == :winner(candidate)
      else => true
    }
  }
}

// Whether every cost was timed, and nothing may be slower than the margin allows.
pub spec fn deserves_to_pass(found: Report, checked: Check, measured: Measurement) -> Bool {
  checked.baseline < found.names.size and every candidate in 0..found.names.size {
    is_timed_spec(found, measured, candidate)
      and (candidate == checked.baseline
        or found.ratio(candidate, checked.baseline).high <= 1.0 + checked.margin)
  }
}

pub spec fn are_all_timed(found: Report, measured: Measurement) -> Bool {
  every candidate in 0..found.names.size { is_timed_spec(found, measured, candidate) }
}
