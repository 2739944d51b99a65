// Checks candidates against a baseline, with a margin within which a difference doesn't matter.

// A fraction of the baseline's cost.
pub type Margin = F64 where 0.001 <= it <= 1.0
