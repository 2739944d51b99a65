// Student's t distribution.

import ./search

// Pairs of terms, which is enough for any degrees of freedom.
const fraction_depth = 100

// Returns how many standard errors an interval needs on each side, to miss the true mean with
// probability `risk`. `degrees` is one less than the number of samples.
pub fn critical_value(risk: F64, degrees: Int) -> F64 {
  require 0.0 < risk <= 1.0, degrees >= 1

  // With few samples and a small risk the answer is huge, so the search is for its logarithm.
  search.last_where(-100.0, 100.0, log => both_tails(log.exp(), F64(degrees)) > risk).exp()
}

// The probability of a value further from 0 than `t`.
fn both_tails(t: F64, degrees: F64) -> F64 {
  x = degrees / (degrees + t * t)
  a = degrees / 2.0
  b = 0.5
  if x < (a + 1.0) / (a + b + 2.0) {
    incomplete_beta(x, a, b)
  } else {
    1.0 - incomplete_beta(1.0 - x, b, a)
  }
}

// The regularized incomplete beta function, by its continued fraction (DLMF 8.17.22). That
// converges quickly for x below (a + 1) / (a + b + 2).
fn incomplete_beta(x: F64, a: F64, b: F64) -> F64 {
  var fraction = 1.0
  for term in reverse 0..fraction_depth {
    m = F64(term)
    even = (m + 1.0) * (b - m - 1.0) * x / ((a + 2.0 * m + 1.0) * (a + 2.0 * m + 2.0))
    odd = -(a + m) * (a + b + m) * x / ((a + 2.0 * m) * (a + 2.0 * m + 1.0))
    fraction = 1.0 + odd / (1.0 + even / fraction)
  }

  log_beta = a.ln_gamma() + b.ln_gamma() - (a + b).ln_gamma()
  (a * x.ln() + b * (-x).log1p() - log_beta).exp() / (a * fraction)
}
