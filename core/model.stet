// Says what a comparison means, one pixel and one window at a time. The claims are written in these
// terms. None of it is built, and it shares no arithmetic with the code.

import ./image { Image }

pub spec data Pair { before: Image, after: Image }

// The gray level at x, y. It's 0 outside the image.
pub spec fn level(picture: Image, x: Int, y: Int) -> Int {
  opaque

  claim 0 <= result <= 255

  is_inside = 0 <= x < picture.width and 0 <= y < picture.height
  if is_inside { Int(picture.pixels.get(y * picture.width + x) else 0) } else { 0 }
}

pub spec fn Pair.is_same_size(self) -> Bool {
  @before.width == @after.width and @before.height == @after.height
}

pub spec fn Pair.is_changed(self, x: Int, y: Int) -> Bool {
  level(@before, x, y) != level(@after, x, y)
}

// Windows are 8x8, unless the images are smaller.
pub spec fn Pair.window_width(self) -> Int { min(@before.width, 8) }

pub spec fn Pair.window_height(self) -> Int { min(@before.height, 8) }

pub spec fn Pair.window_area(self) -> Int { @window_width() * @window_height() }

// There's a window at every place where it fits. It goes by its top left pixel.
pub spec fn Pair.has_window(self, left: Int, top: Int) -> Bool {
  0 <= left < @before.width
    and 0 <= top < @before.height
    and left + @window_width() <= @before.width
    and top + @window_height() <= @before.height
}

// The sums of a, of b, of a^2 + b^2 and of a * b, where a and b are a pixel's two levels.
pub spec data Totals { before: Int = 0, after: Int = 0, squares: Int = 0, products: Int = 0 }

pub spec fn Totals.plus(self, more: Totals) -> Totals {
  Totals {
    before: @before + more.before,
    after: @after + more.after,
    squares: @squares + more.squares,
    products: @products + more.products,
  }
}

pub spec fn Pair.pixel_totals(self, x: Int, y: Int) -> Totals {
  (a, b) = (level(@before, x, y), level(@after, x, y))
  Totals { before: a, after: b, squares: a * a + b * b, products: a * b }
}

pub spec fn Pair.row_totals(self, left: Int, y: Int, width: Int) -> Totals {
  if width <= 0 { return Totals {} }
  @row_totals(left, y, width - 1).plus(@pixel_totals(left + width - 1, y))
}

pub spec fn Pair.totals(self, left: Int, top: Int, width: Int, height: Int) -> Totals {
  if height <= 0 { return Totals {} }
  @totals(left, top, width, height - 1).plus(@row_totals(left, top + height - 1, width))
}

pub spec fn Pair.window_totals(self, left: Int, top: Int) -> Totals {
  @totals(left, top, @window_width(), @window_height())
}
