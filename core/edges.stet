// Finds the windows that an edge tolerance excuses, if they score too low.
//
// A pixel's contrast takes in neighbors that are outside the window. So unlike a score, the answer
// can't be shared between windows that hold the same pixels.

import masks
import ./image { Band, Grid, Image, Side, lanes }
import ./model { Pair, Place }
import ./rows { Row }
import ./similarity { Area }
import ./sums { History, Padded, Strip, Sums, Walk }

part proofs/edges

pub const max_tolerance = 60

// The percentage of its contrast that a pixel may move by, on top of `free_levels`.
pub type Tolerance = Int where 0 <= it <= max_tolerance

const free_levels = 2

// A window whose mean has moved by this many levels has a new shade, and is never excused.
const new_shade = 9

// A set of rows for each of a strip's columns of windows.
pub type Columns = [u64; lanes]

pub spec fn are_inexcusable(
  found: Columns,
  place: Place,
  first: Row,
  last: Row,
  tolerance: Int,
) -> Bool {
  every k in 0..lanes {
    every y in first..last + 1 {
      if place.has_lane(k) {
        has_bit(found[k], y)
          == not place.pair.is_excusable(place.left + k, place.top + y, tolerance)
      }
    }
  }
}

// Returns the windows in a strip's rows from `first` to `last` that can't be excused. What it says
// of other rows means nothing.
pub simd fn inexcusable(
  before: Image,
  after: Image,
  band: Band,
  left: Size,
  first: Row,
  last: Row,
  tolerance: Tolerance,
) -> Columns {
  spec pair = Pair { before, after }
  spec place = pair.place(band, left)

  proved require place.is_valid(), first <= last < band.rows

  claim are_inexcusable(result, place, first, last, tolerance)

  grid = Grid.new(before.width, before.height)
  area = i32(grid.window_width * grid.window_height)
  var found = if Strip.in_place(before, after, band, left) is some(strip) {
    new_shades(strip, first, last, area)
  } else {
    new_shades(Padded.new(before, after, band, left).strip(), first, last, area)
  }

  strays = stray_rows(before, after, band, left, first, last, tolerance)
  prove every k in 0..lanes {
    every y in first..last + 1 {
      if place.has_lane(k) {
        has_bit(rows.spread_up(strays[k]), y)
          == not pair.has_no_strays(left + k, band.top + y, tolerance)
      }
    }
  } by {
    rows_find_strays(strays[k], place, k, y, tolerance)
  }

  for k in 0..lanes { found[k] |= rows.spread_up(strays[k]) }
  found
}

inline fn new_shades(strip: Strip, first: Row, last: Row, area: Area) -> Columns {
  spec place = strip.place

  proved require first <= last < place.rows, area == place.pair.window_area()

  claim every k in 0..lanes {
    every y in first..last + 1 {
      if place.has_lane(k) { has_bit(result[k], y) == place.has_new_shade(k, y) }
    }
  }

  var found: Columns = [0; lanes], history: History = [Sums {}; image.window_side]
  var walk = Walk.new(strip, first, edit history)
  for y in first..last + 1 {
    invariant walk.top == max(first, y - 1) and walk.is_in(place, history)
    invariant every k in 0..lanes {
      every row in first..64 {
        if place.has_lane(k) {
          has_bit(found[k], row) == (row < y and place.has_new_shade(k, row))
        }
      }
    }

    if y > first { walk.move_to(y, strip, edit history) }
    totals = walk.sums(strip, history)
    prove every k in 0..lanes {
      if place.has_lane(k) {
        is_new_shade(totals.levels[k], area) == place.has_new_shade(k, y)
      }
    } by {
      model.terms_are_bounded(place.pair, place.left + k, place.top + y)
    }

    add_row(edit found, y, k => is_new_shade(totals.levels[k], area))
  }

  found
}

inline fn is_new_shade(levels: i32, area: Area) -> Bool {
  (sums.before_sum(levels) - sums.after_sum(levels)).abs() >= new_shade * area
}

// A stray is a pixel that isn't within tolerance. This returns the rows of pixels in which each
// column of windows has one.
inline fn stray_rows(
  before: Image,
  after: Image,
  band: Band,
  left: Size,
  first: Row,
  last: Row,
  tolerance: Tolerance,
) -> Columns {
  spec place = Pair { before, after }.place(band, left)

  proved require place.is_valid(), first <= last < band.rows

  claim every k in 0..lanes {
    every y in first..64 {
      if place.has_lane(k) {
        has_bit(result[k], y)
          == (y < last + place.pair.window_height() and has_stray(place, k, y, tolerance))
      }
    }
  }

  grid = Grid.new(before.width, before.height)
  var found: Columns = [0; lanes]
  var was = Neighbors.new(before, left, band.top + first)
  var now = Neighbors.new(after, left, band.top + first)
  for y in first..last + grid.window_height {
    invariant every k in 0..lanes {
      every row in first..64 {
        if place.has_lane(k) {
          has_bit(found[k], row) == (row < y and has_stray(place, k, row, tolerance))
        }
      }
    }

    strays = find_strays(was, now, tolerance)
    proof strays_are_marked(was, now, place, y, tolerance)

    add_row(edit found, y, k => is_in_lane(strays, grid.window_width, k))
    was.move_down(load(before, left, band.top + y + 2))
    now.move_down(load(after, left, band.top + y + 2))
  }

  found
}

// Whether any of these loaded pixels is under lane k's windows.
inline fn is_in_lane(pixels: u32, window_width: Side, k: masks.Lane16) -> Bool {
  claim result == any j in 0..8 { j < window_width and has_bit32(pixels, k + 1 + j) }

  pixels & (((u32(1) << window_width) - 1) << (k + 1)) != 0
}

inline fn add_row(edit found: Columns, y: Row, is_in_column: pure fn(masks.Lane16) -> Bool) {
  claim every k in 0..lanes {
    every other in 0..64 {
      has_bit(found[k], other)
        == (has_bit((old found)[k], other) or (other == y and is_in_column(k)))
    }
  }

  row = rows.only(y)
  for k in 0..lanes {
    found[k] |= if is_in_column(k) { row } else { 0 }
  }
}

// Returns a bit for each stray in the middle row.
inline fn find_strays(was: Neighbors, now: Neighbors, tolerance: Tolerance) -> u32 {
  claim every i in 1..load_size - 1 {
    spec moved = (Int(was.middle[i]) - now.middle[i]).abs()
    has_bit32(result, i) == (100 * (moved - 2) > tolerance * min(was.contrast(i), now.contrast(i)))
  }

  (before, after) = (was.contrasts(), now.contrasts())
  masks.bitmask_x32(i => {
    moved = max(was.middle[i], now.middle[i]) - min(was.middle[i], now.middle[i])
    100 * u16(moved) > 100 * free_levels + u16(tolerance) * u16(min(before[i], after[i]))
  })
}

// A row of a strip's windows covers 23 pixels. They're loaded from the one to their left on.
const load_size = 32

type Loaded = [u8; load_size]

// Three rows of one image.
type Neighbors { above: Loaded, middle: Loaded, below: Loaded }

inline fn Neighbors.new(picture: Image, left: Size, y: Size) -> Neighbors {
  Neighbors {
    above: load(picture, left, y - 1),
    middle: load(picture, left, y),
    below: load(picture, left, y + 1),
  }
}

inline fn Neighbors.move_down(edit self, next: Loaded) {
  self = Neighbors { above: @middle, middle: @below, below: next }
}

// The contrast of each pixel in the middle row, apart from the two at its ends.
inline fn Neighbors.contrasts(self) -> Loaded {
  claim every i in 1..load_size - 1 { result[i] == @contrast(i) }

  var highs = @middle, lows = @middle, found = @middle
  for i in 0..load_size {
    highs[i] = max(max(@above[i], @middle[i]), @below[i])
    lows[i] = min(min(@above[i], @middle[i]), @below[i])
  }

  for i in 0..load_size {
    (left, right) = ((i + load_size - 1) % load_size, (i + 1) % load_size)
    highest = max(max(highs[left], highs[i]), highs[right])
    found[i] = highest - min(min(lows[left], lows[i]), lows[right])
  }

  found
}

// A place outside the image gets the nearest pixel's level, which changes no contrast.
inline fn load(picture: Image, left: Size, y: Int) -> Loaded {
  require left < picture.width, picture.height > 0

  claim is_row(result, picture, left, y)

  line = picture.row(y.clamp(0, picture.height - 1), 0, picture.width)
  var loaded = [u8(0); load_size]
  if 1 <= left <= line.size - load_size + 1 {
    source = line[left - 1..left - 1 + load_size]
    for i in 0..load_size { loaded[i] = source[i] }
  } else {
    count = min(load_size - 1, line.size - left)
    loaded = [line[line.size - 1]; load_size]
    loaded[0] = line[max(left - 1, 0)]
    loaded[1..1 + count].copy_from(line[left..left + count])
  }

  loaded
}
