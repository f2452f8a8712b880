// Turns window sums into scores. A window's similarity is a factor for brightness times one for
// contrast and structure:
//
//                3600                     2 covariance + c2
//     --------------------------  *  ----------------------------
//     3600 + (mean_a - mean_b)^2     variance_a + variance_b + c2
//
// The second is from the structural similarity formula of Wang et al. (2004). Their first goes by
// the ratio of the means, so it misses a plain change to a light shade and flags an invisible one
// to black.
//
// A strong contrast swamps the second factor, and would hide a plain change beside it. So a score
// is the lesser of the similarity and this ceiling:
//
//               3600
//     ------------------------
//     3600 + mean of (a - b)^2

import ./image { lanes, window_side }
import ./model { Pair, Place, Totals, Verdicts }
import ./sums { Sums }

// A mean that moves by 60 levels halves the score. At the default threshold, it may move by 8.
const c1 = 3600.0

// The standard constant, which keeps the formula steady in flat areas.
const c2 = (0.03 * 255.0) * (0.03 * 255.0)

pub type Scores = [F32; lanes]

// How many pixels a window has.
pub type Area = i32 where 1 <= it <= window_side * window_side

// Scores a row of a strip's windows.
pub inline fn scores(row: Sums, area: Area) -> Scores {
  claim every k in 0..lanes { identical(result[k], lane_score(row, k, area)) }

  mean_products = sums.add_half_dots([0; lanes], row.levels, sums.twice_after_sums(row.levels))
  mean_squares = sums.add_half_dots([0; lanes], row.levels, row.levels)
  var found: Scores = [0.0; lanes]
  for k in 0..lanes {
    found[k] = score(mean_products[k], mean_squares[k], row.products[k], row.squares[k], area)
  }

  found
}

// Each term is multiplied by the square of the window's area, which makes the means, variances and
// covariance exact integers. Only a lane that has no window could wrap.
inline fn score(
  mean_products: i32,
  mean_squares: i32,
  products: i32,
  squares: i32,
  area: Area,
) -> F32 {
  scaled_c1 = F32(c1 * F64(area * area))
  scaled_c2 = F32(c2 * F64(area * area))
  squared_shift = mean_squares -% mean_products
  covariances = 2 * area *% products -% mean_products
  variances = area *% squares -% mean_squares
  squared_moves = area *% squares -% 2 * area *% products

  // Equal windows make these two the same number, so their score is exactly 1.
  numerator = scaled_c1 * (F32(covariances) + scaled_c2)
  denominator = (F32(squared_shift) + scaled_c1) * (F32(variances) + scaled_c2)
  ceiling = scaled_c1 / (F32(squared_moves) + scaled_c1)
  lower(numerator / denominator, ceiling)
}

// Unlike `min`, this is one instruction, since no score is NaN.
pub inline fn lower(a: F32, b: F32) -> F32 {
  if a < b { a } else { b }
}

pub spec fn lane_score(row: Sums, k: Int, area: Area) -> F32 {
  opaque

  require 0 <= k < lanes

  levels = row.levels[k]
  mean_products = i32.wrap(sums.half_dot(levels, levels >> 15))
  score(
    mean_products,
    i32.wrap(sums.half_dot(levels, levels)),
    row.products[k],
    row.squares[k],
    area,
  )
}

// Whether these are exactly the scores of the strip's windows in row y.
pub spec fn are_exact(row: Scores, place: Place, y: Int) -> Bool {
  every k in 0..lanes {
    if place.has_lane(k) { identical(row[k], place.window_score(k, y)) }
  }
}

pub proof fn exact_sums_give_exact_scores(row: Sums, area: Area, place: Place, y: Int) {
  require place.is_valid(), 0 <= y < place.rows
  require row.are_exact(place, y), area == place.pair.window_area()

  claim are_exact(scores(row, area), place, y)

  prove every k in 0..lanes {
    if place.has_lane(k) {
      identical(lane_score(row, k, area), place.window_score(k, y))
    }
  } by {
    model.terms_are_bounded(place.pair, place.left + k, place.top + y)
    nothing_wraps(row, k, area, place.window_totals(k, y))
  }
}

proof fn nothing_wraps(row: Sums, k: Int, area: Area, totals: Totals) {
  require 0 <= k < lanes, row.has_lane(k, totals)
  require totals.could_be_of(area), totals.terms(area).are_possible()

  claim identical(lane_score(row, k, area), totals.terms(area).score())

  // The dot products and the wrapping arithmetic give each term exactly.
  (levels, terms) = (row.levels[k], totals.terms(area))
  sums.halves_are_sums(levels, totals.before, totals.after)
  (a, b) = (totals.before, totals.after)
  (mean_products, mean_squares) = (2 * a * b, a * a + b * b)
  prove sums.half_dot(levels, levels >> 15) == mean_products
    and sums.half_dot(levels, levels) == mean_squares
    and i32(mean_squares) -% i32(mean_products) == terms.squared_shift
    and 2 * area *% row.products[k] -% i32(mean_products) == terms.covariances
    and area *% row.squares[k] -% i32(mean_squares) == terms.variances
    and area *% row.squares[k] -% 2 * area *% row.products[k] == terms.squared_moves
}

// A threshold, as the least F32 that isn't below it, so that a score is compared with it exactly.
pub type Cutoff { pub readonly score: F32, pub readonly threshold: ProofOnly<F64> }
  claim every other: F32 { (other < @score) == (F64(other) < @threshold) }
  claim @score <= 1.0

pub fn Cutoff.new(threshold: F64) -> Cutoff {
  require -1.0 <= threshold <= 1.0

  claim identical(result.threshold, threshold)

  nearest = F32(threshold)
  score = if F64(nearest) < threshold { next_up(nearest) } else { nearest }
  Cutoff { score, threshold: proof_only(threshold) }
}

pub spec fn Cutoff.verdicts(self, pair: Pair, tolerance: Int) -> Verdicts {
  Verdicts { pair, threshold: @threshold, tolerance }
}

// This is `nextafter`, which a proof can't follow. Adding 0 turns -0 into 0.
fn next_up(number: F32) -> F32 {
  require -1.0 <= number < 1.0

  claim number < result <= 1.0 and every other: F32 { not (number < other < result) }

  F32.from_ordered_bits((number + 0.0).ordered_bits() + 1)
}
