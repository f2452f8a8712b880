// What becomes of a window whose shade has changed, and of its negative.

part of model

pub proof fn shifted_window_is_noticed(pair: Pair, left: Int, top: Int) {
  spec (n, totals) = (pair.window_area(), pair.window_totals(left, top))

  require pair.has_window(left, top), (totals.before - totals.after).abs() >= 9 * n

  claim F64(pair.window_score(left, top)) < 0.98

  terms_are_bounded(pair, left, top)
  large_shift(n, totals.before - totals.after)
  low_ceiling(totals.terms(n))
}

proof fn large_shift(n: Int, sum: Int) {
  require n >= 1, sum.abs() >= 9 * n

  claim sum * sum >= 81 * (n * n)
}

proof fn wash_in_row(pair: Pair, left: Int, y: Int, width: Int, step: Int) {
  require width >= 0, every x in left..left + width { pair.mix(-1, x, y) == step }

  claim pair.row_totals(left, y, width).differences() == (width * step, width * step * step)

  if width > 0 { wash_in_row(pair, left, y, width - 1, step) }
}

proof fn wash(pair: Pair, left: Int, top: Int, width: Int, height: Int, step: Int) {
  require width >= 0, height >= 0
  require every y in top..top + height {
    every x in left..left + width { pair.mix(-1, x, y) == step }
  }

  spec n = width * height

  claim pair.totals(left, top, width, height).differences() == (n * step, n * step * step)

  if height > 0 {
    wash(pair, left, top, width, height - 1, step)
    wash_in_row(pair, left, top + height - 1, width, step)
  }
}

pub proof fn faint_wash_is_not_noticed(pair: Pair, left: Int, top: Int, step: Int) {
  require pair.has_window(left, top), -8 <= step <= 8
  require every y in top..top + pair.window_height() {
    every x in left..left + pair.window_width() {
      level(pair.before, x, y) - level(pair.after, x, y) == step
    }
  }

  claim F64(pair.window_score(left, top)) >= 0.98

  terms_are_bounded(pair, left, top)
  wash(pair, left, top, pair.window_width(), pair.window_height(), step)
  wash_gaps(pair.window_totals(left, top), pair.window_area(), step)
  small_gaps(pair.window_terms(left, top))
}

proof fn wash_gaps(totals: Totals, n: Int, step: Int) {
  require -8 <= step <= 8, totals.differences() == (n * step, n * step * step)

  claim totals.terms(n).has_small_gaps()
}

// The sums of `count` pixels, once each level v has become 255 - v.
spec fn Totals.negative(self, count: Int) -> Totals {
  gain = 255 * (255 * count - @before - @after)
  Totals {
    before: 255 * count - @before,
    after: 255 * count - @after,
    squares: @squares + 2 * gain,
    products: @products + gain,
  }
}

pub spec fn Pair.is_negative_at(self, other: Pair, x: Int, y: Int) -> Bool {
  level(@before, x, y) == 255 - level(other.before, x, y)
    and level(@after, x, y) == 255 - level(other.after, x, y)
}

proof fn negative_row(light: Pair, dark: Pair, left: Int, y: Int, width: Int) {
  require width >= 0, every x in left..left + width { dark.is_negative_at(light, x, y) }

  claim dark.row_totals(left, y, width) == light.row_totals(left, y, width).negative(width)

  if width > 0 { negative_row(light, dark, left, y, width - 1) }
}

proof fn negative_totals(light: Pair, dark: Pair, left: Int, top: Int, width: Int, height: Int) {
  require width >= 0, height >= 0
  require every y in top..top + height {
    every x in left..left + width { dark.is_negative_at(light, x, y) }
  }

  claim dark.totals(left, top, width, height)
    == light.totals(left, top, width, height).negative(width * height)

  if height > 0 {
    negative_totals(light, dark, left, top, width, height - 1)
    negative_row(light, dark, left, top + height - 1, width)
  }
}

proof fn negative_terms(totals: Totals, n: Int) {
  claim totals.negative(n).terms(n) == totals.terms(n)
}

pub proof fn negative_window_scores_alike(light: Pair, dark: Pair, left: Int, top: Int) {
  require dark.before.width == light.before.width, dark.before.height == light.before.height
  require light.has_window(left, top)
  require every y in top..top + light.window_height() {
    every x in left..left + light.window_width() { dark.is_negative_at(light, x, y) }
  }

  claim identical(dark.window_score(left, top), light.window_score(left, top))

  negative_totals(light, dark, left, top, light.window_width(), light.window_height())
  negative_terms(light.window_totals(left, top), light.window_area())
}
