// Facts about the sums of a rectangle of pixels.

part of model

proof fn row_is_bounded(pair: Pair, left: Int, y: Int, width: Int) {
  require width >= 0

  claim pair.row_totals(left, y, width).could_be_of(width)

  if width > 0 { row_is_bounded(pair, left, y, width - 1) }
}

pub proof fn totals_are_bounded(pair: Pair, left: Int, top: Int, width: Int, height: Int) {
  require width >= 0, height >= 0

  claim pair.totals(left, top, width, height).could_be_of(width * height)

  if height > 0 {
    totals_are_bounded(pair, left, top, width, height - 1)
    row_is_bounded(pair, left, top + height - 1, width)
  }
}

proof fn alike_rows(pair: Pair, left: Int, y: Int, other_left: Int, other_y: Int, width: Int) {
  require every i in 0..width { pair.is_like(left + i, y, other_left + i, other_y) }

  claim pair.row_totals(left, y, width) == pair.row_totals(other_left, other_y, width)

  if width > 0 { alike_rows(pair, left, y, other_left, other_y, width - 1) }
}

// Two rectangles that hold the same pixels have the same sums.
pub proof fn alike_totals(
  pair: Pair,
  left: Int,
  top: Int,
  other_left: Int,
  other_top: Int,
  width: Int,
  height: Int,
) {
  require every j in 0..height {
    every i in 0..width {
      pair.is_like(left + i, top + j, other_left + i, other_top + j)
    }
  }

  claim pair.totals(left, top, width, height) == pair.totals(other_left, other_top, width, height)

  if height > 0 {
    alike_totals(pair, left, top, other_left, other_top, width, height - 1)
    alike_rows(pair, left, top + (height - 1), other_left, other_top + (height - 1), width)
  }
}

proof fn row_ends_at_the_edge(pair: Pair, left: Int, y: Int, width: Int) {
  require pair.is_same_size(), left >= 0

  spec inside = if y < pair.before.height { min(width, pair.before.width - left) } else { 0 }

  claim pair.row_totals(left, y, width) == pair.row_totals(left, y, inside)

  if width > 0 { row_ends_at_the_edge(pair, left, y, width - 1) }
}

proof fn totals_end_at_the_edges(pair: Pair, left: Int, top: Int, width: Int, height: Int) {
  require pair.is_same_size(), left >= 0, top >= 0

  spec across = min(width, pair.before.width - left)
  spec down = min(height, pair.before.height - top)

  claim pair.totals(left, top, width, height) == pair.totals(left, top, across, down)

  if height > 0 {
    totals_end_at_the_edges(pair, left, top, width, height - 1)
    row_ends_at_the_edge(pair, left, top + height - 1, width)
  }
}

// A window that has shrunk to fit has the sums of a full one, with zeros beyond the edges.
pub proof fn padding_adds_nothing(pair: Pair, left: Int, top: Int) {
  require pair.is_same_size(), pair.has_window(left, top)

  claim pair.window_totals(left, top) == pair.totals(left, top, 8, 8)

  totals_end_at_the_edges(pair, left, top, 8, 8)
}

// Says which of an image's bytes are in row y.
pub proof fn row_of_index(i: Int, width: Int, y: Int) {
  require i >= 0, width > 0

  claim (i / width == y) == (y * width <= i < y * width + width)
  claim if i / width == y { i % width == i - y * width }
}
