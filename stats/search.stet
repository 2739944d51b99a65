// Returns the last number from `low` toward `high` for which `holds` is true, by bisection. It has
// to be true at `low`, and to stay false once it's false. The answer is within a 2^-64th of the
// range.
pub fn last_where(low: F64, high: F64, holds: fn(F64) -> Bool) -> F64 {
  var inside = low, outside = high
  for _ in 0..64 {
    middle = (inside + outside) / 2.0
    if holds(middle) { inside = middle } else { outside = middle }
  }

  inside
}

expect (last_where(0.0, 9.0, x => x * x < 2.0) - 2.0.sqrt()).abs() < 1e-15
