// Says what a comparison means, one pixel and one window at a time. The claims are written in these
// terms. None of it is built, and it shares no arithmetic with the code.

import ./image { Band, Grid, Image, Rect }

part places, proofs/model, proofs/scores, proofs/thresholds, proofs/rounding, proofs/shades
part proofs/ignoring, proofs/tolerance, proofs/panels

pub spec data Pair { before: Image, after: Image }

// The gray level at x, y. It's 0 outside the image.
pub spec fn level(picture: Image, x: Int, y: Int) -> Int {
  opaque

  claim 0 <= result <= 255
  claim if x >= picture.width or y >= picture.height { result == 0 }

  is_inside = 0 <= x < picture.width and 0 <= y < picture.height
  if is_inside { Int(picture.pixels.get(y * picture.width + x) else 0) } else { 0 }
}

pub spec fn Pair.is_same_size(self) -> Bool {
  @before.width == @after.width and @before.height == @after.height
}

pub spec fn Pair.grid_is(self, grid: Grid) -> Bool {
  grid.window_width == @window_width()
    and grid.window_height == @window_height()
    and grid.across == @before.width - @window_width() + 1
    and grid.down == @before.height - @window_height() + 1
}

pub spec fn Pair.is_changed(self, x: Int, y: Int) -> Bool {
  level(@before, x, y) != level(@after, x, y)
}

// Whether two places have the same level before, and the same level after.
pub spec fn Pair.is_like(self, x: Int, y: Int, other_x: Int, other_y: Int) -> Bool {
  level(@before, x, y) == level(@before, other_x, other_y)
    and level(@after, x, y) == level(@after, other_x, other_y)
}

pub spec fn is_ignored(ignored: [Rect], x: Int, y: Int) -> Bool {
  any area in ignored {
    area.left <= x < area.left + area.width and area.top <= y < area.top + area.height
  }
}

// Whether each area has some pixels, all inside the picture, and together they leave some out.
pub spec fn can_ignore(picture: Image, ignored: [Rect]) -> Bool {
  are_inside = every area in ignored {
    area.left < area.left + area.width <= picture.width
      and area.top < area.top + area.height <= picture.height
  }

  are_inside and (ignored.is_empty() or not is_all_ignored(picture.width, picture.height, ignored))
}

pub spec fn is_all_ignored(width: Int, height: Int, ignored: [Rect]) -> Bool {
  every x in 0..width {
    every y in 0..height { is_ignored(ignored, x, y) }
  }
}

// The pair as it's compared, in which each ignored pixel has its before level in both images.
pub spec fn Pair.ignoring(self, ignored: [Rect]) -> Pair {
  opaque

  claim identical(result.before, @before)
  claim result.after.width == @after.width and result.after.height == @after.height
  claim if ignored.is_empty() or @before.pixels == @after.pixels { identical(result, self) }

  if not @is_same_size() { return self }
  pixels = List.filled_by(@after.pixels.size, i => {
    is_kept = is_ignored(ignored, i % @before.width, i / @before.width)
    if is_kept { @before.pixels[i] } else { @after.pixels[i] }
  })

  Pair { before: @before, after: @after.with_pixels(pixels) }
}

// Whether the panel has some pixels, all inside the picture.
pub spec fn fits(picture: Image, panel: Rect) -> Bool {
  panel.left < panel.left + panel.width <= picture.width
    and panel.top < panel.top + panel.height <= picture.height
}

pub spec fn is_panel_ignored(panel: Rect, ignored: [Rect]) -> Bool {
  every y in panel.top..panel.top + panel.height {
    every x in panel.left..panel.left + panel.width { is_ignored(ignored, x, y) }
  }
}

// Whether the panel, if there is one, fits and has a pixel that isn't ignored.
pub spec fn can_judge(picture: Image, ignored: [Rect], panel: Rect?) -> Bool {
  if panel is some(rect) {
    fits(picture, rect) and not is_panel_ignored(rect, ignored)
  } else {
    true
  }
}

// What the picture shows in the panel, as an image of its own.
pub spec fn shown_in(picture: Image, panel: Rect) -> Image {
  opaque

  claim if fits(picture, panel) {
    result.width == panel.width and result.height == panel.height
  }

  claim if fits(picture, panel) {
    every i in 0..result.pixels.size {
      result.pixels[i] == level(picture, panel.left + i % panel.width, panel.top + i / panel.width)
    }
  }

  if not fits(picture, panel) { return picture }
  pixels = List.filled_by(panel.width * panel.height, i => {
    u8(level(picture, panel.left + i % panel.width, panel.top + i / panel.width))
  })

  Image.new(panel.width, panel.height, pixels) catch _ { picture }
}

// The pair as it's judged, with any panel cut out of both images.
pub spec fn Pair.within(self, panel: Rect?) -> Pair {
  rect = panel else return self
  Pair { before: shown_in(@before, rect), after: shown_in(@after, rect) }
}

// Where that pair's top left pixel is in the whole image.
pub spec fn origin(panel: Rect?) -> (Int, Int) {
  if panel is some(rect) { (rect.left, rect.top) } else { (0, 0) }
}

// Windows are 8x8, unless the images are smaller.
pub spec fn Pair.window_width(self) -> Int { min(@before.width, 8) }

pub spec fn Pair.window_height(self) -> Int { min(@before.height, 8) }

pub spec fn Pair.window_area(self) -> Int { @window_width() * @window_height() }

// There's a window at every place where it fits. It goes by its top left pixel.
pub spec fn Pair.has_window(self, left: Int, top: Int) -> Bool {
  0 <= left < @before.width
    and 0 <= top < @before.height
    and left + @window_width() <= @before.width
    and top + @window_height() <= @before.height
}

pub spec fn Pair.window_has(self, left: Int, top: Int, x: Int, y: Int) -> Bool {
  left <= x < left + @window_width() and top <= y < top + @window_height()
}

// The sums of a, of b, of a^2 + b^2 and of a * b, where a and b are a pixel's two levels.
pub spec data Totals { before: Int = 0, after: Int = 0, squares: Int = 0, products: Int = 0 }

pub spec fn Totals.plus(self, more: Totals) -> Totals {
  Totals {
    before: @before + more.before,
    after: @after + more.after,
    squares: @squares + more.squares,
    products: @products + more.products,
  }
}

// The limits on the sums of this many pixels.
pub spec fn Totals.could_be_of(self, count: Int) -> Bool {
  0 <= @before <= 255 * count
    and 0 <= @after <= 255 * count
    and 0 <= 2 * @products <= @squares <= 255 * (@before + @after)
}

pub spec fn Pair.pixel_totals(self, x: Int, y: Int) -> Totals {
  (a, b) = (level(@before, x, y), level(@after, x, y))
  Totals { before: a, after: b, squares: a * a + b * b, products: a * b }
}

pub spec fn Pair.row_totals(self, left: Int, y: Int, width: Int) -> Totals {
  if width <= 0 { return Totals {} }
  @row_totals(left, y, width - 1).plus(@pixel_totals(left + width - 1, y))
}

pub spec fn Pair.totals(self, left: Int, top: Int, width: Int, height: Int) -> Totals {
  if height <= 0 { return Totals {} }
  @totals(left, top, width, height - 1).plus(@row_totals(left, top + height - 1, width))
}

pub spec fn Pair.window_totals(self, left: Int, top: Int) -> Totals {
  @totals(left, top, @window_width(), @window_height())
}

// The parts of a score's formula, each multiplied by `scale`, which is the square of the window's
// area. That makes them integers.
pub spec data Terms {
  scale: Int,
  // (mean_a - mean_b)^2.
  squared_shift: Int,
  // 2 covariance, and variance_a + variance_b.
  covariances: Int,
  variances: Int,
  // The mean of (a - b)^2.
  squared_moves: Int,
}

pub spec fn Totals.terms(self, area: Int) -> Terms {
  (mean_products, mean_squares) = (2 * @before * @after, @before * @before + @after * @after)
  Terms {
    scale: area * area,
    squared_shift: (@before - @after) * (@before - @after),
    covariances: 2 * area * @products - mean_products,
    variances: area * @squares - mean_squares,
    squared_moves: area * (@squares - 2 * @products),
  }
}

pub spec fn Pair.window_terms(self, left: Int, top: Int) -> Terms {
  @window_totals(left, top).terms(@window_area())
}

// The limits on any window's terms.
pub spec fn Terms.are_possible(self) -> Bool {
  1 <= @scale <= 64 * 64
    and 0 <= @squared_shift <= 65_025 * @scale
    and -@variances <= @covariances <= @variances <= 32_513 * @scale
    and @squared_moves == @squared_shift + @variances - @covariances
}

// A factor for the difference of the means, times that of Wang et al. (2004) for structure.
pub spec fn Terms.similarity(self) -> F64 {
  if not @are_possible() { return 0.0 }
  (c1, c2) = (3600.0 * F64(@scale), 58.5225 * F64(@scale))
  brightness = c1 / (F64(@squared_shift) + c1)
  brightness * ((F64(@covariances) + c2) / (F64(@variances) + c2))
}

// The most that a window may score, by how far its pixels moved.
pub spec fn Terms.ceiling(self) -> F64 {
  if not @are_possible() { return 0.0 }
  c1 = 3600.0 * F64(@scale)
  c1 / (F64(@squared_moves) + c1)
}

// The whole formula, in F64.
pub spec fn Terms.formula(self) -> F64 { min(@similarity(), @ceiling()) }

// The same, with each step rounded to an F32. This is what the threshold is compared with.
pub spec fn Terms.score(self) -> F32 {
  opaque

  if @rounded_similarity() < @rounded_ceiling() {
    @rounded_similarity()
  } else {
    @rounded_ceiling()
  }
}

pub spec fn Terms.rounded_similarity(self) -> F32 {
  opaque

  if not @are_possible() { return 0.0 }
  c1 = F32(3600.0 * F64(@scale))
  c2 = F32((0.03 * 255.0) * (0.03 * 255.0) * F64(@scale))
  numerator = c1 * (F32(@covariances) + c2)
  numerator / ((F32(@squared_shift) + c1) * (F32(@variances) + c2))
}

pub spec fn Terms.rounded_ceiling(self) -> F32 {
  opaque

  if not @are_possible() { return 0.0 }
  c1 = F32(3600.0 * F64(@scale))
  c1 / (F32(@squared_moves) + c1)
}

pub spec fn Pair.window_score(self, left: Int, top: Int) -> F32 {
  opaque

  @window_terms(left, top).score()
}

// Whether the whole of a window is inside the box.
pub spec fn Pair.is_in_box(self, left: Int, top: Int, box: Rect) -> Bool {
  box.left <= left
    and box.top <= top
    and left + @window_width() <= box.left + box.width
    and top + @window_height() <= box.top + box.height
}

// The lowest and the highest of some levels.
pub spec data Extremes { low: Int, high: Int }

spec fn Extremes.including(self, other: Extremes) -> Extremes {
  Extremes { low: min(@low, other.low), high: max(@high, other.high) }
}

spec fn pixel_extremes(picture: Image, x: Int, y: Int) -> Extremes {
  Extremes { low: level(picture, x, y), high: level(picture, x, y) }
}

// Those of a pixel and of any above and below it.
pub spec fn column_extremes(picture: Image, x: Int, y: Int) -> Extremes {
  opaque

  var found = pixel_extremes(picture, x, y)
  if y > 0 { found = found.including(pixel_extremes(picture, x, y - 1)) }
  if y + 1 < picture.height { found = found.including(pixel_extremes(picture, x, y + 1)) }
  found
}

// The highest level minus the lowest, among a pixel and its neighbors inside the image.
pub spec fn contrast(picture: Image, x: Int, y: Int) -> Int {
  opaque

  claim 0 <= result <= 255

  var found = column_extremes(picture, x, y)
  if x > 0 { found = found.including(column_extremes(picture, x - 1, y)) }
  if x + 1 < picture.width { found = found.including(column_extremes(picture, x + 1, y)) }
  found.high - found.low
}

// Whether the pixel moved by at most 2 levels plus this percentage of its contrast.
pub spec fn Pair.is_within_tolerance(self, x: Int, y: Int, tolerance: Int) -> Bool {
  opaque

  moved = (level(@before, x, y) - level(@after, x, y)).abs()
  100 * (moved - 2) <= tolerance * min(contrast(@before, x, y), contrast(@after, x, y))
}

// Whether all the window's pixels are within tolerance.
pub spec fn Pair.has_no_strays(self, left: Int, top: Int, tolerance: Int) -> Bool {
  opaque

  every y in top..top + @window_height() {
    every x in left..left + @window_width() { @is_within_tolerance(x, y, tolerance) }
  }
}

// Whether the window's mean moved by 9 levels or more.
pub spec fn Pair.has_new_shade(self, left: Int, top: Int) -> Bool {
  opaque

  totals = @window_totals(left, top)
  (totals.before - totals.after).abs() >= 9 * @window_area()
}

pub spec fn Pair.is_excusable(self, left: Int, top: Int, tolerance: Int) -> Bool {
  @has_no_strays(left, top, tolerance) and not @has_new_shade(left, top)
}

// Says which windows of a pair are flagged.
pub spec data Verdicts { pair: Pair, threshold: F64, tolerance: Int = 0 }

pub spec fn Verdicts.is_flagged(self, left: Int, top: Int) -> Bool {
  opaque

  claim if result { @pair.has_window(left, top) }

  @pair.has_window(left, top)
    and F64(@pair.window_score(left, top)) < @threshold
    and not (@tolerance > 0 and @pair.is_excusable(left, top, @tolerance))
}

// Whether each side of this rectangle of windows has one that's flagged. The bounds are inclusive.
pub spec fn Verdicts.reach_each_side(self, left: Int, top: Int, right: Int, bottom: Int) -> Bool {
  opaque

  claim if result {
    left <= right
      and top <= bottom
      and @pair.has_window(left, top)
      and @pair.has_window(right, bottom)
  }

  (any y in top..bottom + 1 { @is_flagged(left, y) })
    and (any y in top..bottom + 1 { @is_flagged(right, y) })
    and (any x in left..right + 1 { @is_flagged(x, top) })
    and (any x in left..right + 1 { @is_flagged(x, bottom) })
}

// Whether the box is the smallest around the flagged windows inside it, of which there are some.
pub spec fn Verdicts.fill(self, box: Rect) -> Bool {
  right = box.left + box.width - @pair.window_width()
  @reach_each_side(box.left, box.top, right, box.top + box.height - @pair.window_height())
}
