// Adds up the pixels of every window in a strip, in integers and with vector instructions.
//
// Each lane has one column of windows. Going down the strip, it adds its eight pixels of each row
// to running totals, and a window's sums are what those have gained over the last eight rows.
//
// The arithmetic is written in the shapes that become dot-product instructions, which multiply and
// add four bytes or two 16-bit halves in each lane. Check `stet asm` after changing it.
//
// A window's largest sum is 2 * 64 * 255^2, which is under 2^23. Only the running total of the
// levels can wrap, and its differences are still exact.

import ./image { Grid, Image, Band, lanes, window_side }
import ./rows { Row }

pub type Lanes = [i32; lanes]

// Sums for a row of a strip's windows, from the left.
pub data Sums {
  // The sums of the before pixels and of the after pixels. Each is under 2^14, so they share a
  // lane. `before_sum` and `after_sum` take them apart.
  levels: Lanes = [0; lanes],
  // The sum of before^2 + after^2. Similarity needs the two variances only as their total.
  squares: Lanes = [0; lanes],
  // The sum of before * after.
  products: Lanes = [0; lanes],
}

pub inline fn before_sum(levels: i32) -> i32 { i16.wrap(levels) }

pub inline fn after_sum(levels: i32) -> i32 { levels >> 16 }

// The before sum leaves the top bit of its half clear, so this is one shift.
pub inline fn twice_after_sums(levels: Lanes) -> Lanes {
  var twice: Lanes = [0; lanes]
  for k in 0..lanes { twice[k] = levels[k] >> 15 }
  twice
}

// Adds to each lane the products of its two 16-bit halves of x and of y.
pub inline fn add_half_dots(totals: Lanes, x: Lanes, y: Lanes) -> Lanes {
  (a, b) = (halves(x), halves(y))
  var sums: Lanes = [0; lanes]
  for k in 0..lanes {
    sums[k] = totals[k] +% (i32(a[2 * k]) * i32(b[2 * k]) +% i32(a[2 * k + 1]) * i32(b[2 * k + 1]))
  }

  sums
}

// Where the other factor's high half is zero, this one's could be too, but that costs an
// instruction.
inline fn in_both_halves(factor: i16) -> i32 { i32(factor) * 0x1_0001 }

inline fn halves(row: Lanes) -> [i16; 2 * lanes] {
  var split = [i16(0); 2 * lanes]
  for k in 0..lanes {
    split[2 * k] = i16.wrap(row[k])
    split[2 * k + 1] = i16.wrap(row[k] >> 16)
  }

  split
}

// A row of a strip's windows covers 23 pixels, which are loaded as this many.
const load_size = 32

// The pixels of both images, from a strip's top left corner on. Each row is `stride` after the
// last.
pub data Strip { before: [u8], after: [u8], stride: Size } where after.size == before.size

// Returns the strip where it lies in the images, unless loading its rows would run past their end,
// or its windows aren't full size. Lanes past the right edge get pixels from the next row.
pub inline fn Strip.in_place(before: Image, after: Image, band: Band, left: Size) -> Strip? {
  require before.width == after.width, before.height == after.height

  start = band.top * before.width + left
  end = start + (band.rows + window_side - 2) * before.width + load_size
  if before.width < window_side or end > before.pixels.size { return none }
  Strip { before: before.pixels[start..end], after: after.pixels[start..end], stride: before.width }
}

// Whether the two strips' windows have the same pixels in these rows.
pub inline fn Strip.is_like(self, other: Strip, set: u64) -> Bool {
  var rest = set
  while rest != 0 {
    y = rows.first(rest)
    rest &= rest - 1
    (a, other_a) = (load(@before, y * @stride), load(other.before, y * other.stride))
    (b, other_b) = (load(@after, y * @stride), load(other.after, y * other.stride))
    var differences: u32 = 0
    for k in 0..load_size {
      differences |= if ((a[k] ^ other_a[k]) | (b[k] ^ other_b[k])) != 0 { u32(1) << k } else { 0 }
    }

    if differences & ((1 << (lanes + window_side - 1)) - 1) != 0 { return false }
  }

  true
}

// A copy of a strip with zeros beyond the images' edges. They add nothing to any sum, so a window
// that has shrunk to fit can be summed as a full one.
pub type Padded { before: [u8; 64 * load_size], after: [u8; 64 * load_size] }

pub inline fn Padded.new(before: Image, after: Image, band: Band, left: Size) -> Padded {
  var padded = Padded { before: [0; 64 * load_size], after: [0; 64 * load_size] }
  count = min(load_size, before.width - left)
  for y in 0..Grid.new(before.width, before.height).pixel_rows(band) {
    padded.before[y * load_size..][..count].copy_from(before.row(band.top + y, left, count))
    padded.after[y * load_size..][..count].copy_from(after.row(band.top + y, left, count))
  }

  padded
}

pub inline fn Padded.strip(self) -> Strip {
  Strip { before: @before, after: @after, stride: load_size }
}

// The running totals as they were at each of the last eight rows. It's only scratch space.
pub type History = [Sums; window_side]

// Visits the rows of windows in `wanted`, from the top. A row can only be left out between two
// others if its pixels, and the row above them, are all alike, since then the last eight rows that
// were added stay the same.
pub inline fn Strip.each_row(self, wanted: u64, edit history: History, visit: fn(Row, Sums)) {
  require wanted != 0

  var totals = Sums {}, oldest = 0
  first = rows.first(wanted)
  for i in 0..window_side - 1 {
    history[i] = totals
    totals.add_row(self, first + i)
  }

  history[window_side - 1] = totals
  totals.add_row(self, first + window_side - 1)

  // Each pass adds the next row before it visits its own, so the visit has nothing to wait for.
  var top = first
  rows.each_in(wanted & (wanted - 1), next => {
    window = totals.since(history[oldest])
    history[oldest] = totals
    oldest = (oldest + 1) % window_side
    totals.add_row(self, next + window_side - 1)
    visit(top, window)
    top = next
  })

  visit(top, totals.since(history[oldest]))
}

// The instruction multiplies an unsigned byte by a signed one, so the running totals of squares and
// products are kept with 128 taken off each second factor. `since` makes up for that.
inline fn Sums.add_row(edit self, strip: Strip, y: Size) {
  before = load(strip.before, y * strip.stride)
  after = load(strip.after, y * strip.stride)
  (a, next_a) = (fours(before, 0), fours(before, 4))
  (b, next_b) = (fours(after, 0), fours(after, 4))

  // The after pixels go in the high half of the levels. A half can't hold 2^16 to multiply them by,
  // so that's done as 4 * 2^14.
  (ones, times_four) = ([i8(1); 4 * lanes], [i8(4); 4 * lanes])
  after_levels = add_dots(add_dots([0; lanes], b, times_four), next_b, times_four)
  @levels = add_half_dots(@levels, after_levels, [in_both_halves(1 << 14); lanes])
  @levels = add_dots(add_dots(@levels, a, ones), next_a, ones)
  @squares = add_dots(add_dots(@squares, a, less_128(a)), next_a, less_128(next_a))
  @squares = add_dots(add_dots(@squares, b, less_128(b)), next_b, less_128(next_b))
  @products = add_dots(add_dots(@products, b, less_128(a)), next_b, less_128(next_a))
}

// Returns the true sums of the rows that were added since the totals were `earlier`.
inline fn Sums.since(self, earlier: Sums) -> Sums {
  var sums = Sums {}
  for k in 0..lanes {
    sums.levels[k] = @levels[k] -% earlier.levels[k]
    sums.squares[k] = @squares[k] -% earlier.squares[k]
    sums.products[k] = @products[k] -% earlier.products[k]
  }

  sums.squares = add_half_dots(sums.squares, sums.levels, [in_both_halves(128); lanes])
  twice_after = twice_after_sums(sums.levels)
  sums.products = add_half_dots(sums.products, twice_after, [in_both_halves(64); lanes])
  sums
}

inline fn load(pixels: [u8], at: Size) -> [u8; load_size] {
  source = pixels[at..at + load_size]
  var row = [u8(0); load_size]
  for k in 0..load_size { row[k] = source[k] }
  row
}

// Gives lane k the four pixels that start at k + offset.
inline fn fours(row: [u8; load_size], offset: Int) -> [u8; 4 * lanes] {
  require 0 <= offset <= 4

  var bytes = [u8(0); 4 * lanes]
  for k in 0..4 * lanes { bytes[k] = row[offset + k / 4 + k % 4] }
  bytes
}

inline fn less_128(bytes: [u8; 4 * lanes]) -> [i8; 4 * lanes] {
  var signed = [i8(0); 4 * lanes]
  for k in 0..4 * lanes { signed[k] = i8.wrap(bytes[k] ^ 128) }
  signed
}

// Adds to each lane the products of its four bytes of x and of y.
inline fn add_dots(totals: Lanes, x: [u8; 4 * lanes], y: [i8; 4 * lanes]) -> Lanes {
  var sums: Lanes = [0; lanes]
  for k in 0..lanes {
    dot = i32(x[4 * k]) * i32(y[4 * k])
      + i32(x[4 * k + 1]) * i32(y[4 * k + 1])
      + i32(x[4 * k + 2]) * i32(y[4 * k + 2])
      + i32(x[4 * k + 3]) * i32(y[4 * k + 3])
    sums[k] = totals[k] +% dot
  }

  sums
}
