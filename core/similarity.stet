// Turns window sums into scores, by the structural similarity formula of Wang et al. (2004):
//
//     (2 mean_a mean_b + c1) (2 covariance + c2)
//     -------------------------------------------------------
//     (mean_a^2 + mean_b^2 + c1) (variance_a + variance_b + c2)

import ./image { lanes, window_side }
import ./sums { Sums }

// The standard constants, which keep the formula steady in dark and in flat areas.
const c1 = (0.01 * 255.0) * (0.01 * 255.0)
const c2 = (0.03 * 255.0) * (0.03 * 255.0)

pub type Scores = [F32; lanes]

// How many pixels a window has.
pub type Area = i32 where 1 <= it <= window_side * window_side

// Scores a row of a strip's windows.
pub inline fn scores(row: Sums, area: Area) -> Scores {
  // Each term is multiplied by the square of the window's area, which makes the means, variances
  // and covariance exact integers. They stay under 2 * (64 * 255)^2, which is under 2^29, so none
  // wraps.
  scaled_c1 = F32(c1 * F64(area * area))
  scaled_c2 = F32(c2 * F64(area * area))

  mean_products = sums.add_half_dots([0; lanes], row.levels, sums.twice_after_sums(row.levels))
  mean_squares = sums.add_half_dots([0; lanes], row.levels, row.levels)
  var found: Scores = [0.0; lanes]
  for k in 0..lanes {
    covariances = 2 * area *% row.products[k] -% mean_products[k]
    variances = area *% row.squares[k] -% mean_squares[k]

    // Equal windows make these two the same number, so their score is exactly 1.
    numerator = (F32(mean_products[k]) + scaled_c1) * (F32(covariances) + scaled_c2)
    denominator = (F32(mean_squares[k]) + scaled_c1) * (F32(variances) + scaled_c2)
    found[k] = numerator / denominator
  }

  found
}

// The least F32 that isn't below the threshold, so that a score is compared with it exactly.
pub fn cutoff(threshold: F64) -> F32 {
  nearest = F32(threshold)
  if F64(nearest) < threshold { nearest.nextafter(F32.infinity()) } else { nearest }
}
