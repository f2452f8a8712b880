// Adds up the pixels of every window, in integers and with vector instructions.
//
// Each column keeps a running total over the rows that the windows span. Moving down a row adds one
// pixel to it and takes one away, and a window's sum is then that of eight neighboring totals.
//
// The largest sum is 2 * 64 * 255^2, which is under 2^23, so nothing here wraps. The wrapping
// operators only keep overflow guards out of the vector loops.

import ./image { Grid, Image, Rect }

// How many neighboring windows are worked on at once: one AVX-512 vector, or two of AVX2.
pub const lanes = 16

type Lanes = [i32; lanes]

// Sums for a row of columns or windows, from the left. Each list is padded with zeros to a multiple
// of `lanes`.
pub data Sums {
  // The sums of the before pixels and of the after pixels. Each is under 2^14, so they share a lane
  // and one addition does both. `before_sum` and `after_sum` take them apart.
  levels: List<i32>,
  // The sum of before^2 + after^2. Similarity needs the two variances only as their total.
  squares: List<i32>,
  // The sum of before * after.
  products: List<i32>,
} where squares.size == levels.size and products.size == levels.size

pub inline fn before_sum(levels: i32) -> i32 { levels & 0xffff }

pub inline fn after_sum(levels: i32) -> i32 { levels >> 16 }

fn Sums.zeros(count: Size) -> Sums {
  zeros = List<i32>.filled(count.round_up(lanes), 0)
  Sums { levels: zeros, squares: zeros, products: zeros }
}

// Visits each row of the windows that lie wholly inside `area`, from the top. `visit` gets the
// row's y, and sums whose first item is for the window at the area's left edge. The area has to
// hold a whole window of the images' grid.
pub fn each_row(before: Image, after: Image, area: Rect, visit: fn(Size, Sums)) {
  require before.width == after.width, before.height == after.height
  require area.width > 0, area.right() <= before.width
  require area.height > 0, area.bottom() <= before.height

  grid = Grid.new(area.width, area.height)
  blank = List<u8>.filled(area.width, 0)
  var columns = Sums.zeros(area.width), windows = Sums.zeros(area.width)
  for y in area.top..area.bottom() {
    new_before = before.row(y, area.left, area.width)
    new_after = after.row(y, area.left, area.width)
    leaving = y - grid.window_height
    if leaving < area.top {
      columns.slide(new_before, new_after, blank, blank)
    } else {
      old_before = before.row(leaving, area.left, area.width)
      old_after = after.row(leaving, area.left, area.width)
      columns.slide(new_before, new_after, old_before, old_after)
    }

    top = leaving + 1
    if top >= area.top {
      add_across(columns.levels, grid.across, edit windows.levels)
      add_across(columns.squares, grid.across, edit windows.squares)
      add_across(columns.products, grid.across, edit windows.products)
      visit(top, windows)
    }
  }
}

// Adds a new row of each image to the columns' totals, and takes an old row away.
simd fn Sums.slide(
  edit self,
  new_before: [u8],
  new_after: [u8],
  old_before: [u8],
  old_after: [u8],
) {
  require new_after.size == new_before.size, new_before.size <= @levels.size
  require old_before.size == new_before.size, old_after.size == new_before.size

  for x in 0..new_before.size {
    (a, b) = (i32(new_before[x]), i32(new_after[x]))
    (old_a, old_b) = (i32(old_before[x]), i32(old_after[x]))
    @levels[x] = @levels[x] +% (a - old_a + (b - old_b) * 0x1_0000)
    @squares[x] = @squares[x] +% ((a - old_a) * (a + old_a) + (b - old_b) * (b + old_b))
    @products[x] = @products[x] +% (a * b - old_a * old_b)
  }
}

// Sets each of the first `count` windows to the sum of the eight columns that start there, and the
// rest to zero. A window of a narrower image needs no special case, since the padding adds nothing.
//
// It goes from right to left, and doubles the span three times in registers. That's several times
// faster than loading the columns at eight offsets.
simd fn add_across(columns: [i32], count: Size, edit windows: [i32]) {
  require windows.size == columns.size, count <= windows.size

  var next_ones: Lanes = [0; lanes], next_twos: Lanes = [0; lanes], next_fours: Lanes = [0; lanes]
  for block in reverse 0..columns.size / lanes {
    at = block * lanes
    var ones: Lanes = [0; lanes]
    for k in 0..lanes { ones[k] = columns[at + k] }
    twos = add_shifted(ones, next_ones, 1)
    fours = add_shifted(twos, next_twos, 2)
    eights = add_shifted(fours, next_fours, 4)
    for k in 0..lanes { windows[at + k] = eights[k] }
    (next_ones, next_twos, next_fours) = (ones, twos, fours)
  }

  windows[count..].fill(0)
}

// Adds to each lane the one that is `step` to its right, where `next` continues `row`.
inline fn add_shifted(row: Lanes, next: Lanes, step: Int) -> Lanes {
  require 0 < step < lanes

  var sums: Lanes = [0; lanes]
  for k in 0..lanes {
    sums[k] = row[k] +% (if k + step < lanes { row[k + step] } else { next[k + step - lanes] })
  }

  sums
}
