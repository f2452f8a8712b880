// Why rows that are filled out with their nearest pixels give the right contrasts.

part of edges

spec fn nearest_level(picture: Image, x: Int, y: Int) -> Int {
  opaque

  model.level(picture, max(0, min(x, picture.width - 1)), max(0, min(y, picture.height - 1)))
}

spec fn is_row(loaded: Loaded, picture: Image, left: Int, y: Int) -> Bool {
  opaque

  every i in 0..load_size { loaded[i] == nearest_level(picture, left - 1 + i, y) }
}

spec fn Neighbors.are_at(self, picture: Image, left: Int, y: Int) -> Bool {
  is_row(@above, picture, left, y - 1)
    and is_row(@middle, picture, left, y)
    and is_row(@below, picture, left, y + 1)
}

spec fn Neighbors.high(self, i: Int) -> Int {
  require 0 <= i < load_size

  max(max(@above[i], @middle[i]), @below[i])
}

spec fn Neighbors.low(self, i: Int) -> Int {
  require 0 <= i < load_size

  min(min(@above[i], @middle[i]), @below[i])
}

spec fn Neighbors.contrast(self, i: Int) -> Int {
  opaque

  require 0 < i < load_size - 1

  max(max(@high(i - 1), @high(i)), @high(i + 1)) - min(min(@low(i - 1), @low(i)), @low(i + 1))
}

proof fn column_is_right(neighbors: Neighbors, picture: Image, left: Int, y: Int, i: Int) {
  require neighbors.are_at(picture, left, y), 0 <= i < load_size, 0 <= y < picture.height

  spec x = max(0, min(left - 1 + i, picture.width - 1))

  claim model.column_extremes(picture, x, y)
    == model.Extremes { low: neighbors.low(i), high: neighbors.high(i) }
}

proof fn contrast_is_right(neighbors: Neighbors, picture: Image, left: Int, y: Int, i: Int) {
  require neighbors.are_at(picture, left, y), 0 < i < load_size - 1
  require 0 <= left - 1 + i < picture.width, 0 <= y < picture.height

  claim neighbors.middle[i] == model.level(picture, left - 1 + i, y)
  claim neighbors.contrast(i) == model.contrast(picture, left - 1 + i, y)

  // A column outside the image repeats the middle one, and so adds no new level.
  column_is_right(neighbors, picture, left, y, i - 1)
  column_is_right(neighbors, picture, left, y, i)
  column_is_right(neighbors, picture, left, y, i + 1)
}

// Whether lane k's windows have a stray in row y of the strip's pixels.
spec fn has_stray(place: Place, k: Int, y: Int, tolerance: Int) -> Bool {
  opaque

  any x in place.left + k..place.left + k + place.pair.window_width() {
    not place.pair.is_within_tolerance(x, place.top + y, tolerance)
  }
}

// Whether the bits mark just the strays in row y of the strip's pixels.
spec fn marks_strays(strays: u32, place: Place, y: Int, tolerance: Int) -> Bool {
  every x in place.left..min(place.left + load_size - 2, place.pair.before.width) {
    has_bit32(strays, x - place.left + 1)
      == not place.pair.is_within_tolerance(x, place.top + y, tolerance)
  }
}

proof fn strays_are_marked(
  was: Neighbors,
  now: Neighbors,
  place: Place,
  y: Int,
  tolerance: Tolerance,
) {
  spec (before, after, row) = (place.pair.before, place.pair.after, place.top + y)

  require place.is_valid(), 0 <= row < before.height
  require was.are_at(before, place.left, row), now.are_at(after, place.left, row)

  claim marks_strays(find_strays(was, now, tolerance), place, y, tolerance)

  strays = find_strays(was, now, tolerance)
  prove every x in place.left..min(place.left + load_size - 2, before.width) {
    has_bit32(strays, x - place.left + 1) == not place.pair.is_within_tolerance(x, row, tolerance)
  } by {
    contrast_is_right(was, before, place.left, row, x - place.left + 1)
    contrast_is_right(now, after, place.left, row, x - place.left + 1)
  }
}

proof fn rows_find_strays(strays: u64, place: Place, k: Int, y: Int, tolerance: Int) {
  require 0 <= y < image.max_band_rows, place.pair.window_height() >= 1
  require every row in y..y + 8 {
    has_bit(strays, row)
      == (row < y + place.pair.window_height() and has_stray(place, k, row, tolerance))
  }

  claim has_bit(rows.spread_up(strays), y)
    == not place.pair.has_no_strays(place.left + k, place.top + y, tolerance)
}
