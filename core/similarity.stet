// Turns window sums into scores, by the structural similarity formula of Wang et al. (2004):
//
//     (2 mean_a mean_b + c1) (2 covariance + c2)
//     -------------------------------------------------------
//     (mean_a^2 + mean_b^2 + c1) (variance_a + variance_b + c2)

import ./image { Grid }
import ./sums { Sums, lanes }

// The standard constants, which keep the formula steady in dark and in flat areas.
const c1 = (0.01 * 255.0) * (0.01 * 255.0)
const c2 = (0.03 * 255.0) * (0.03 * 255.0)

// Scores a row of windows, and returns how far the scores fall short of 1 in total. The padding's
// sums are zero, like those of two black windows, so it scores 1 and adds nothing.
pub simd fn score_row(row: Sums, grid: Grid, edit scores: [F32]) -> F64 {
  require scores.size == row.levels.size

  // Each term is multiplied by the square of the window's area, which makes the means, variances
  // and covariance exact integers. They stay under 2 * (64 * 255)^2, which is under 2^29, so none
  // wraps.
  area = i32(grid.window_width * grid.window_height)
  scaled_c1 = F32(c1 * F64(area * area))
  scaled_c2 = F32(c2 * F64(area * area))

  var shortfalls = [0.0; lanes]
  for block in 0..scores.size / lanes {
    at = block * lanes
    var block_scores = [F32(0); lanes]
    for k in 0..lanes {
      a = sums.before_sum(row.levels[at + k])
      b = sums.after_sum(row.levels[at + k])
      mean_products = 2 *% a *% b
      mean_squares = a *% a +% b *% b
      covariances = 2 * area *% row.products[at + k] -% mean_products
      variances = area *% row.squares[at + k] -% mean_squares

      // Equal windows make these two the same number, so their score is exactly 1.
      numerator = (F32(mean_products) + scaled_c1) * (F32(covariances) + scaled_c2)
      denominator = (F32(mean_squares) + scaled_c1) * (F32(variances) + scaled_c2)
      block_scores[k] = numerator / denominator
    }

    // This total is in F64 so that its error doesn't grow noticeably with the image's width.
    for k in 0..lanes { shortfalls[k] += F64(1.0 - block_scores[k]) }
    for k in 0..lanes { scores[at + k] = block_scores[k] }
  }

  var total = 0.0
  for shortfall in shortfalls { total += shortfall }
  total
}
