// Gives like candidates the same batch sizes.
//
// A call's cost may depend on how far into its batch it comes, as when a collection fills. Costs at
// different sizes then can't be compared, and a small difference or one pause is enough to make
// calibration settle on different ones.

import ./calibration { Calibrated, Sizes }

// Candidates are alike if their sizes are within this factor, and so are their times per call. The
// second test keeps a far slower candidate from being given longer batches.
const like_factor = 4

// The sizes to measure each candidate at, which are the largest of any that's like it.
pub fn shared_sizes(all: [Calibrated]) -> List<Sizes> {
  claim result.size == all.size
  claim every i, own in all { is_largest_like(result[i], own, all) }

  // When all the candidates are alike, they're measured at the same sizes.
  claim if every a in all {
    every b in all { are_alike(a, b) }
  } {
    every sizes in result { sizes == result[0] }
  }

  // No candidate's sizes shrink, and none grow over fourfold.
  claim every i, own in all { own.sizes.short <= result[i].short <= 4 * own.sizes.short }

  all.map(own => largest_like(own, all))
}

fn largest_like(own: Calibrated, all: [Calibrated]) -> Sizes {
  claim is_largest_like(result, own, all)

  var largest = own.sizes
  for other in all {
    if other.sizes.short > largest.short and is_within(own, other) and is_within(other, own) {
      largest = other.sizes
    }
  }

  largest
}

// Whether neither the sizes of `own` nor its time per call is over the factor times the other's.
fn is_within(own: Calibrated, other: Calibrated) -> Bool {
  claim result == is_at_most_fourfold(own, other)

  if own.sizes.short > like_factor * other.sizes.short { return false }
  allowed_ns = (like_factor * other.total_ns()).mul_div(own.sizes.short, other.sizes.short, :floor)
  own.total_ns() <= (allowed_ns else panic("it's at most 16 times the other's total"))
}

spec fn is_largest_like(sizes: Sizes, own: Calibrated, all: [Calibrated]) -> Bool {
  sizes.short >= own.sizes.short
    and (sizes == own.sizes or any other in all { are_alike(own, other) and sizes == other.sizes })
    and every other in all {
      if are_alike(own, other) { other.sizes.short <= sizes.short }
    }
}

spec fn are_alike(a: Calibrated, b: Calibrated) -> Bool {
  is_at_most_fourfold(a, b) and is_at_most_fourfold(b, a)
}

// A candidate's ten readings hold 25 times the calls of its short batch.
spec fn is_at_most_fourfold(a: Calibrated, b: Calibrated) -> Bool {
  a.sizes.short <= 4 * b.sizes.short
    and (a.short_ns + a.long_ns) * b.sizes.short <= 4 * (b.short_ns + b.long_ns) * a.sizes.short
}
