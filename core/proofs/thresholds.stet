// Which windows fall below a threshold of 1, and below the default of 0.98.

part of model

// Returns the sums of a - b and of (a - b)^2.
spec fn Totals.differences(self) -> (Int, Int) { (@before - @after, @squares - 2 * @products) }

spec fn Terms.structure_gap(self) -> Int { @variances - @covariances }

proof fn lone_change_in_row(pair: Pair, left: Int, row: Int, width: Int, x: Int, y: Int) {
  require every i in left..left + width { not pair.is_changed(i, row) or (i == x and row == y) }

  spec step = if left <= x < left + width and row == y { pair.mix(-1, x, y) } else { 0 }

  claim pair.row_totals(left, row, width).differences() == (step, step * step)

  if width > 0 { lone_change_in_row(pair, left, row, width - 1, x, y) }
}

proof fn lone_change(pair: Pair, left: Int, top: Int, width: Int, height: Int, x: Int, y: Int) {
  require every j in top..top + height {
    every i in left..left + width { not pair.is_changed(i, j) or (i == x and j == y) }
  }

  spec step = if left <= x < left + width and top <= y < top + height {
    pair.mix(-1, x, y)
  } else {
    0
  }

  claim pair.totals(left, top, width, height).differences() == (step, step * step)

  if height > 0 {
    lone_change(pair, left, top, width, height - 1, x, y)
    lone_change_in_row(pair, left, top + height - 1, width, x, y)
  }
}

pub proof fn unchanged_window_scores_1(pair: Pair, left: Int, top: Int) {
  require pair.has_window(left, top)
  require every y in top..top + pair.window_height() {
    every x in left..left + pair.window_width() { not pair.is_changed(x, y) }
  }

  claim pair.window_score(left, top) == 1.0

  terms_are_bounded(pair, left, top)
  lone_change(pair, left, top, pair.window_width(), pair.window_height(), -1, -1)
  no_gaps(pair.window_terms(left, top))
}

proof fn no_gaps(terms: Terms) {
  require terms.are_possible(), terms.squared_shift == 0, terms.structure_gap() == 0

  claim terms.score() == 1.0

  factors_are_possible(terms)
  score_is_the_lesser(terms)
  prove terms.rounded_ceiling() == 1.0
}

pub proof fn changed_window_scores_below_1(pair: Pair, left: Int, top: Int, x: Int, y: Int) {
  require pair.has_window(left, top), pair.window_has(left, top, x, y), pair.is_changed(x, y)

  claim pair.window_score(left, top) < 1.0

  (n, totals) = (pair.window_area(), pair.window_totals(left, top))
  (sum, squares) = totals.differences()
  terms_are_bounded(pair, left, top)
  window_parabola(pair, left, top, -1, 1, 0, 0, x, y)
  window_parabola(pair, left, top, -1, 1, sum.floor_div(n), sum.floor_div(n) + 1, x, y)
  prove pair.mix(-1, x, y) * pair.mix(-1, x, y) >= 1
  least_gap(n, sum, squares, sum.floor_div(n))
  gap_outlasts_rounding(totals.terms(n))
  score_is_the_lesser(totals.terms(n))
}

// Either every pixel has moved by the same step, or the differences have a variance of at least
// that of one pixel that moved by 1.
proof fn least_gap(n: Int, sum: Int, squares: Int, mean: Int) {
  require 1 <= n <= 64, squares >= 1, 0 <= sum - n * mean < n
  require squares - (2 * mean + 1) * sum + n * mean * (mean + 1) >= 0

  claim sum * sum >= n * n or 4096 * (n * squares - sum * sum) >= 63 * (n * n)

  mul_nonnegative(n, squares - (2 * mean + 1) * sum + n * mean * (mean + 1))

  // The variance is least when `rest` of the differences are mean + 1, and the others are the mean.
  rest = sum - n * mean
  prove n * squares - sum * sum >= rest * (n - rest)
}

proof fn gap_outlasts_rounding(terms: Terms) {
  require terms.are_possible()
  require terms.squared_shift >= terms.scale or 4096 * terms.structure_gap() >= 63 * terms.scale

  claim terms.rounded_similarity() < 1.0

  factors = terms.factors()
  factors_are_possible(terms)
  prove F64(factors.brightness) <= F64(factors.best_brightness) * (1.0 - 2.2e-7)
      or F64(factors.structure) <= F64(factors.best_structure) * (1.0 - 2.2e-7) by {
    unfold terms.factors()
    cases terms.squared_shift >= terms.scale
  }

  product_is_below(factors, 1.0 - 2.2e-7)
}

// That's so whatever else is in the window, since the ceiling takes no account of contrast.
pub proof fn plain_change_is_noticed(pair: Pair, left: Int, top: Int, x: Int, y: Int) {
  require pair.has_window(left, top), pair.window_has(left, top, x, y)
  require (level(pair.before, x, y) - level(pair.after, x, y)).abs() >= 69

  claim F64(pair.window_score(left, top)) < 0.98

  (n, totals) = (pair.window_area(), pair.window_totals(left, top))
  terms_are_bounded(pair, left, top)
  window_parabola(pair, left, top, -1, 1, 0, 0, x, y)
  large_move(totals, n, pair.mix(-1, x, y))
  low_ceiling(totals.terms(n))
}

proof fn large_move(totals: Totals, n: Int, step: Int) {
  require 1 <= n <= 64, step.abs() >= 69, totals.differences().1 >= step * step

  claim totals.terms(n).squared_moves >= 74 * totals.terms(n).scale
}

proof fn low_ceiling(terms: Terms) {
  require terms.are_possible(), terms.squared_moves >= 74 * terms.scale

  claim F64(terms.score()) < 0.98

  ceiling_rounds_well(terms)
  prove terms.ceiling() <= 0.9799
}

// Whether a lone pixel's step is small enough for `small_gaps`, in a window of n pixels.
pub spec fn is_faint(step: Int, n: Int) -> Bool {
  (61 * (n - 1) + 1) * (step * step) <= 71 * (n * n)
}

pub proof fn faint_pixel_is_not_noticed(pair: Pair, left: Int, top: Int, x: Int, y: Int) {
  spec (width, height) = (pair.window_width(), pair.window_height())

  require pair.has_window(left, top)
  require is_faint(level(pair.before, x, y) - level(pair.after, x, y), pair.window_area())
  require every j in top..top + height {
    every i in left..left + width { not pair.is_changed(i, j) or (i == x and j == y) }
  }

  claim F64(pair.window_score(left, top)) >= 0.98

  terms_are_bounded(pair, left, top)
  lone_change(pair, left, top, width, height, x, y)
  step = if pair.window_has(left, top, x, y) { pair.mix(-1, x, y) } else { 0 }
  lone_gaps(pair.window_totals(left, top), pair.window_area(), step)
  small_gaps(pair.window_terms(left, top))
}

proof fn lone_gaps(totals: Totals, n: Int, step: Int) {
  require is_faint(step, n), totals.differences() == (step, step * step)

  claim totals.terms(n).has_small_gaps()
}

// A score loses at most 1/3600 of the shift and 1/58.5 of the structure's gap. So the second weighs
// 61 times as much, and together these lose under 0.02.
spec fn Terms.has_small_gaps(self) -> Bool { @squared_shift + 61 * @structure_gap() <= 71 * @scale }

proof fn small_gaps(terms: Terms) {
  require terms.are_possible(), terms.has_small_gaps()

  claim F64(terms.score()) >= 0.98

  high_ceiling(terms)
  high_similarity(terms)
}

proof fn high_ceiling(terms: Terms) {
  require terms.are_possible(), terms.has_small_gaps()

  claim F64(terms.rounded_ceiling()) >= 0.98
}

proof fn high_similarity(terms: Terms) {
  require terms.are_possible(), terms.has_small_gaps()

  claim F64(terms.rounded_similarity()) >= 0.98

  similarity_rounds_well(terms)
  (c1, c2) = (3600.0 * F64(terms.scale), 58.5225 * F64(terms.scale))
  (shift, gap) =
    (F64(terms.squared_shift) / F64(terms.scale), F64(terms.structure_gap()) / F64(terms.scale))
  prove shift + 61.0 * gap <= 71.001
  brightness = c1 / (F64(terms.squared_shift) + c1)
  structure = (F64(terms.covariances) + c2) / (F64(terms.variances) + c2)
  prove brightness >= 0.999999 - shift / 3600.0
  prove structure >= 0.999999 - gap / 58.5225
  prove brightness * structure >= 0.98001
}
