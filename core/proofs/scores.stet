// What a window's score says about its pixels, rounding and all.

part of model

// A weighted total of a rectangle's sums and of its count of pixels.
spec data Weights { before: Int, after: Int, squares: Int, products: Int, count: Int }

spec fn Weights.of(self, totals: Totals, count: Int) -> Int {
  @before * totals.before
    + @after * totals.after
    + @squares * totals.squares
    + @products * totals.products
    + @count * count
}

// The weights that add up (p * u - q) * (p * u - r), where u is a + sign * b.
spec fn parabola(sign: Int, p: Int, q: Int, r: Int) -> Weights {
  linear = -p * (q + r)
  Weights {
    before: linear,
    after: sign * linear,
    squares: p * p,
    products: 2 * sign * p * p,
    count: q * r,
  }
}

spec fn Pair.weight(self, weights: Weights, x: Int, y: Int) -> Int {
  opaque

  weights.of(@pixel_totals(x, y), 1)
}

spec fn Pair.is_never_negative(self, weights: Weights) -> Bool {
  every x in 0..@before.width {
    every y in 0..@before.height { @weight(weights, x, y) >= 0 }
  }
}

proof fn row_outweighs_pixel(pair: Pair, weights: Weights, left: Int, y: Int, width: Int, x: Int) {
  require pair.is_never_negative(weights)
  require 0 <= left <= left + width <= pair.before.width, 0 <= y < pair.before.height

  claim weights.of(pair.row_totals(left, y, width), width)
    >= if left <= x < left + width { pair.weight(weights, x, y) } else { 0 }

  if width > 0 {
    row_outweighs_pixel(pair, weights, left, y, width - 1, x)
    unfold pair.weight(weights, left + width - 1, y)
    weights_add(
      weights,
      pair.row_totals(left, y, width - 1),
      width - 1,
      pair.pixel_totals(left + width - 1, y),
      1,
    )
  }
}

proof fn weights_add(weights: Weights, a: Totals, a_count: Int, b: Totals, b_count: Int) {
  claim weights.of(a.plus(b), a_count + b_count) == weights.of(a, a_count) + weights.of(b, b_count)
}

proof fn totals_outweigh_pixel(
  pair: Pair,
  weights: Weights,
  left: Int,
  top: Int,
  height: Int,
  x: Int,
  y: Int,
) {
  spec width = pair.window_width()

  require pair.is_never_negative(weights)
  require 0 <= left <= pair.before.width - width, 0 <= top <= top + height <= pair.before.height

  claim weights.of(pair.totals(left, top, width, height), width * height)
    >= if left <= x < left + width and top <= y < top + height {
      pair.weight(weights, x, y)
    } else {
      0
    }

  if height > 0 {
    totals_outweigh_pixel(pair, weights, left, top, height - 1, x, y)
    row_outweighs_pixel(pair, weights, left, top + height - 1, width, x)
    above = pair.totals(left, top, width, height - 1)
    weights_add(
      weights,
      above,
      width * (height - 1),
      pair.row_totals(left, top + height - 1, width),
      width,
    )
  }
}

spec fn Pair.mix(self, sign: Int, x: Int, y: Int) -> Int {
  level(@before, x, y) + sign * level(@after, x, y)
}

proof fn pixel_parabola(pair: Pair, sign: Int, p: Int, q: Int, r: Int, x: Int, y: Int) {
  require sign == 1 or sign == -1, r == q or r == q + 1

  spec u = p * pair.mix(sign, x, y)

  claim pair.weight(parabola(sign, p, q, r), x, y) == (u - q) * (u - r) >= 0
}

proof fn no_integer_between(a: Int, b: Int) {
  require b == a or b == a - 1

  claim a * b >= 0
}

// No pixel's term is negative, so their total over a window is at least that of the one at x, y.
proof fn window_parabola(
  pair: Pair,
  left: Int,
  top: Int,
  sign: Int,
  p: Int,
  q: Int,
  r: Int,
  x: Int,
  y: Int,
) {
  require pair.has_window(left, top), pair.window_has(left, top, x, y)
  require sign == 1 or sign == -1, r == q or r == q + 1

  spec totals = pair.window_totals(left, top)
  spec u = p * pair.mix(sign, x, y)

  claim p * p * (totals.squares + 2 * sign * totals.products)
      - p * (q + r) * (totals.before + sign * totals.after)
      + pair.window_area() * q * r
    >= (u - q) * (u - r)
    >= 0

  weights = parabola(sign, p, q, r)
  prove every i in 0..pair.before.width {
    every j in 0..pair.before.height { pair.weight(weights, i, j) >= 0 }
  } by {
    pixel_parabola(pair, sign, p, q, r, i, j)
  }

  totals_outweigh_pixel(pair, weights, left, top, pair.window_height(), x, y)
  pixel_parabola(pair, sign, p, q, r, x, y)
}

proof fn variance_is_limited(n: Int, sum: Int) {
  claim 4 * (255 * n * sum - sum * sum) <= 65_025 * (n * n)
}

pub proof fn terms_are_bounded(pair: Pair, left: Int, top: Int) {
  require pair.has_window(left, top)

  claim 1 <= pair.window_area() <= 64
    and pair.window_totals(left, top).could_be_of(pair.window_area())
  claim pair.window_terms(left, top).are_possible()

  (n, totals) = (pair.window_area(), pair.window_totals(left, top))
  (a, b) = (totals.before, totals.after)
  totals_are_bounded(pair, left, top, pair.window_width(), pair.window_height())
  window_parabola(pair, left, top, 1, n, a + b, a + b, left, top)
  window_parabola(pair, left, top, -1, n, a - b, a - b, left, top)
  possible_terms(totals, n)
}

proof fn possible_terms(totals: Totals, n: Int) {
  spec (a, b) = (totals.before, totals.after)

  require 1 <= n <= 64, totals.could_be_of(n)
  require n * (totals.squares + 2 * totals.products) >= (a + b) * (a + b)
  require n * (totals.squares - 2 * totals.products) >= (a - b) * (a - b)

  claim totals.terms(n).are_possible()

  no_integer_between(a - b, a - b)
  mul_nonnegative(a, b)
  mul_nonnegative(255 * n - a, 255 * n + a)
  mul_nonnegative(255 * n - b, 255 * n + b)
  mul_monotonic(totals.squares, 255 * (a + b), n)
  variance_is_limited(n, a)
}
