// Finds the windows that an edge tolerance excuses, if they score too low.
//
// A pixel's contrast takes in neighbors that are outside the window. So unlike a score, the answer
// can't be shared between windows that hold the same pixels.

import masks
import ./image { Band, Grid, Image, lanes }
import ./rows { Row }
import ./similarity { Area }
import ./sums { History, Padded, Strip, Sums, Walk }

pub const max_tolerance = 60

// The percentage of its contrast that a pixel may move by, on top of `free_levels`.
pub type Tolerance = Int where 0 <= it <= max_tolerance

const free_levels = 2

// A window whose mean has moved by this many levels has a new shade, and is never excused.
const new_shade = 9

// A set of rows for each of a strip's columns of windows.
pub type Columns = [u64; lanes]

// Returns the windows in a strip's rows from `first` to `last` that can't be excused. What it says
// of other rows means nothing.
pub simd fn inexcusable(
  before: Image,
  after: Image,
  band: Band,
  left: Size,
  first: Row,
  last: Row,
  tolerance: Tolerance,
) -> Columns {
  require before.width == after.width, before.height == after.height

  grid = Grid.new(before.width, before.height)
  area = i32(grid.window_width * grid.window_height)
  var found = if Strip.in_place(before, after, band, left) is some(strip) {
    new_shades(strip, first, last, area)
  } else {
    new_shades(Padded.new(before, after, band, left).strip(), first, last, area)
  }

  strays = stray_rows(before, after, band, left, first, last, tolerance)
  for k in 0..lanes { found[k] |= rows.spread_up(strays[k]) }
  found
}

inline fn new_shades(strip: Strip, first: Row, last: Row, area: Area) -> Columns {
  var found: Columns = [0; lanes], history: History = [Sums {}; image.window_side]
  var walk = Walk.new(strip, first, edit history)
  for y in first..last + 1 {
    if y > first { walk.move_to(y, strip, edit history) }
    levels = walk.sums(strip, history).levels
    add_row(edit found, y, k => {
      (sums.before_sum(levels[k]) - sums.after_sum(levels[k])).abs() >= new_shade * area
    })
  }

  found
}

// A stray is a pixel that isn't within tolerance. This returns the rows of pixels in which each
// column of windows has one.
inline fn stray_rows(
  before: Image,
  after: Image,
  band: Band,
  left: Size,
  first: Row,
  last: Row,
  tolerance: Tolerance,
) -> Columns {
  grid = Grid.new(before.width, before.height)
  window = (u32(1) << grid.window_width) - 1
  var found: Columns = [0; lanes]
  var was = Neighbors.new(before, left, band.top + first)
  var now = Neighbors.new(after, left, band.top + first)
  for y in first..last + grid.window_height {
    strays = find_strays(was, now, tolerance)
    add_row(edit found, y, k => strays & (window << (k + 1)) != 0)
    was.move_down(load(before, left, band.top + y + 2))
    now.move_down(load(after, left, band.top + y + 2))
  }

  found
}

inline fn add_row(edit found: Columns, y: Row, is_in_column: fn(masks.Lane16) -> Bool) {
  row = rows.only(y)
  for k in 0..lanes {
    found[k] |= if is_in_column(k) { row } else { 0 }
  }
}

// Returns a bit for each stray in the middle row.
inline fn find_strays(was: Neighbors, now: Neighbors, tolerance: Tolerance) -> u32 {
  (before, after) = (was.contrasts(), now.contrasts())
  masks.bitmask_x32(i => {
    moved = max(was.middle[i], now.middle[i]) - min(was.middle[i], now.middle[i])
    100 * u16(moved) > 100 * free_levels + u16(tolerance) * u16(min(before[i], after[i]))
  })
}

// A row of a strip's windows covers 23 pixels. They're loaded from the one to their left on.
const load_size = 32

type Loaded = [u8; load_size]

// Three rows of one image.
type Neighbors { above: Loaded, middle: Loaded, below: Loaded }

inline fn Neighbors.new(picture: Image, left: Size, y: Size) -> Neighbors {
  Neighbors {
    above: load(picture, left, y - 1),
    middle: load(picture, left, y),
    below: load(picture, left, y + 1),
  }
}

inline fn Neighbors.move_down(edit self, next: Loaded) {
  self = Neighbors { above: @middle, middle: @below, below: next }
}

// The contrast of each pixel in the middle row, apart from the two at its ends.
inline fn Neighbors.contrasts(self) -> Loaded {
  var highs = @middle, lows = @middle, found = @middle
  for i in 0..load_size {
    highs[i] = max(max(@above[i], @middle[i]), @below[i])
    lows[i] = min(min(@above[i], @middle[i]), @below[i])
  }

  for i in 0..load_size {
    (left, right) = ((i + load_size - 1) % load_size, (i + 1) % load_size)
    highest = max(max(highs[left], highs[i]), highs[right])
    found[i] = highest - min(min(lows[left], lows[i]), lows[right])
  }

  found
}

// A place outside the image gets the nearest pixel's level, which changes no contrast.
inline fn load(picture: Image, left: Size, y: Int) -> Loaded {
  require left < picture.width, picture.height > 0

  line = picture.row(y.clamp(0, picture.height - 1), 0, picture.width)
  var loaded = [u8(0); load_size]
  if 1 <= left <= line.size - load_size + 1 {
    source = line[left - 1..left - 1 + load_size]
    for i in 0..load_size { loaded[i] = source[i] }
  } else {
    count = min(load_size - 1, line.size - left)
    loaded = [line[line.size - 1]; load_size]
    loaded[0] = line[max(left - 1, 0)]
    loaded[1..1 + count].copy_from(line[left..left + count])
  }

  loaded
}
