// What ignoring an area does to each pixel, and to a rectangle's sums.

part of model

pub proof fn level_when_ignoring(pair: Pair, ignored: [Rect], x: Int, y: Int) {
  require pair.is_same_size(), 0 <= x < pair.before.width, 0 <= y < pair.before.height

  claim level(pair.ignoring(ignored).after, x, y)
    == if is_ignored(ignored, x, y) { level(pair.before, x, y) } else { level(pair.after, x, y) }
}

pub proof fn alike_outside_areas(pair: Pair, other: Image, ignored: [Rect]) {
  spec (width, height) = (pair.before.width, pair.before.height)

  require pair.is_same_size(), other.width == width, other.height == height
  require every y in 0..height {
    every x in 0..width {
      is_ignored(ignored, x, y) or level(other, x, y) == level(pair.after, x, y)
    }
  }

  claim identical(
    Pair { before: pair.before, after: other }.ignoring(ignored),
    pair.ignoring(ignored),
  )

  prove every i in 0..other.pixels.size {
    is_ignored(ignored, i % width, i / width) or other.pixels[i] == pair.after.pixels[i]
  }
}

proof fn clear_row(pair: Pair, ignored: [Rect], left: Int, y: Int, width: Int) {
  require pair.is_same_size(),
    0 <= left,
    left + width <= pair.before.width,
    0 <= y < pair.before.height
  require every x in left..left + width { not is_ignored(ignored, x, y) }

  claim pair.ignoring(ignored).row_totals(left, y, width) == pair.row_totals(left, y, width)

  if width > 0 {
    clear_row(pair, ignored, left, y, width - 1)
    level_when_ignoring(pair, ignored, left + width - 1, y)
  }
}

// A rectangle that's clear of the ignored areas keeps its sums.
pub proof fn clear_totals(
  pair: Pair,
  ignored: [Rect],
  left: Int,
  top: Int,
  width: Int,
  height: Int,
) {
  require pair.is_same_size(), 0 <= left, left + width <= pair.before.width
  require 0 <= top, top + height <= pair.before.height
  require every y in top..top + height {
    every x in left..left + width { not is_ignored(ignored, x, y) }
  }

  claim pair.ignoring(ignored).totals(left, top, width, height)
    == pair.totals(left, top, width, height)

  if height > 0 {
    clear_totals(pair, ignored, left, top, width, height - 1)
    clear_row(pair, ignored, left, top + height - 1, width)
  }
}
