// Adds up the pixels of every window in a strip, in integers and with vector instructions.
//
// Each lane has one column of windows. Going down the strip, it adds its eight pixels of each row
// to running totals, and a window's sums are what those have gained over the last eight rows.
//
// The arithmetic is written in the shapes that become dot-product instructions, which multiply and
// add four bytes or two 16-bit halves in each lane. Check `stet asm` after changing it.
//
// A window's largest sum is 2 * 64 * 255^2, which is under 2^23. Only the running total of the
// levels can wrap, and its differences are still exact.

import masks
import ./image { Grid, Image, Band, lanes, window_side }
import ./model { Pair, Place, Totals }
import ./rows { Row }

part proofs/sums

pub type Lanes = [i32; lanes]

// Sums for a row of a strip's windows, from the left.
pub data Sums {
  // The sums of the before pixels and of the after pixels. Each is under 2^14, so they share a
  // lane. `before_sum` and `after_sum` take them apart.
  levels: Lanes = [0; lanes],
  // The sum of before^2 + after^2. Similarity needs the two variances only as their total.
  squares: Lanes = [0; lanes],
  // The sum of before * after.
  products: Lanes = [0; lanes],
}

// Whether lane k holds exactly these sums.
pub spec fn Sums.has_lane(self, k: Int, totals: Totals) -> Bool {
  require 0 <= k < lanes

  @levels[k] == totals.before + 0x1_0000 * totals.after
    and @squares[k] == totals.squares
    and @products[k] == totals.products
}

// Whether these are exactly the sums of the strip's windows in row y.
pub spec fn Sums.are_exact(self, place: Place, y: Int) -> Bool {
  opaque

  every k in 0..lanes {
    if place.has_lane(k) { @has_lane(k, place.window_totals(k, y)) }
  }
}

pub inline fn before_sum(levels: i32) -> i32 { i16.wrap(levels) }

pub inline fn after_sum(levels: i32) -> i32 { levels >> 16 }

// The before sum leaves the top bit of its half clear, so this is one shift.
pub inline fn twice_after_sums(levels: Lanes) -> Lanes {
  claim every k in 0..lanes { result[k] == levels[k] >> 15 }

  var twice: Lanes = [0; lanes]
  for k in 0..lanes { twice[k] = levels[k] >> 15 }
  twice
}

// Adds to each lane the products of its two 16-bit halves of x and of y.
pub inline fn add_half_dots(totals: Lanes, x: Lanes, y: Lanes) -> Lanes {
  claim every k in 0..lanes { is_gain(result[k], totals[k], half_dot(x[k], y[k])) }

  (a, b) = (halves(x), halves(y))
  var sums: Lanes = [0; lanes]
  for k in 0..lanes {
    sums[k] = totals[k] +% (i32(a[2 * k]) * i32(b[2 * k]) +% i32(a[2 * k + 1]) * i32(b[2 * k + 1]))
  }

  sums
}

pub spec fn half_dot(x: i32, y: i32) -> Int {
  Int(i16.wrap(x)) * i16.wrap(y) + Int(i16.wrap(x >> 16)) * i16.wrap(y >> 16)
}

// Where the other factor's high half is zero, this one's could be too, but that costs an
// instruction.
inline fn in_both_halves(factor: i16) -> i32 { i32(factor) * 0x1_0001 }

inline fn halves(row: Lanes) -> [i16; 2 * lanes] {
  claim every k in 0..lanes {
    result[2 * k] == i16.wrap(row[k]) and result[2 * k + 1] == i16.wrap(row[k] >> 16)
  }

  var split = [i16(0); 2 * lanes]
  for k in 0..lanes {
    split[2 * k] = i16.wrap(row[k])
    split[2 * k + 1] = i16.wrap(row[k] >> 16)
  }

  split
}

// A row of a strip's windows covers 23 pixels, which are loaded as this many.
const load_size = 32

type Loaded = [u8; load_size]

// The pixels of both images, from a strip's top left corner on. Each row is `stride` after the
// last.
pub type Strip { before: [u8], after: [u8], stride: Size, pub readonly place: ProofOnly<Place> }
  where after.size == before.size
  claim @place.is_valid()
  claim shows(@before, @stride, @place.pair.before, @place)
  claim shows(@after, @stride, @place.pair.after, @place)

// Whether these are the picture's pixels under the strip, with room to load each row.
spec fn shows(pixels: [u8], stride: Int, picture: Image, place: Place) -> Bool {
  opaque

  every y in 0..place.rows + window_side - 1 {
    0 <= y * stride <= pixels.size - load_size and every x in 0..load_size {
      if place.has_column(x) {
        pixels[y * stride + x] == model.level(picture, place.left + x, place.top + y)
      }
    }
  }
}

// Returns the strip where it lies in the images, unless loading its rows would run past their end,
// or its windows aren't full size. Lanes past the right edge get pixels from the next row.
pub inline fn Strip.in_place(before: Image, after: Image, band: Band, left: Size) -> Strip? {
  spec place = Pair { before, after }.place(band, left)

  proved require place.is_valid()
  require before.width == after.width, before.height == after.height

  claim if result is some(strip) {
    identical(strip.place, place) and before.width >= window_side and before.height >= window_side
  }

  start = band.top * before.width + left
  end = start + (band.rows + window_side - 2) * before.width + load_size
  if before.width < window_side or end > before.pixels.size { return none }

  Strip {
    before: before.pixels[start..end],
    after: after.pixels[start..end],
    stride: before.width,
    place: proof_only(place),
  }
}

// Whether the two strips' windows have the same pixels in these rows.
pub inline fn Strip.is_like(self, other: Strip, set: u64) -> Bool {
  proved require @place.rows == other.place.rows, identical(@place.pair, other.place.pair)
  proved require rows.are_above(set, @place.rows + window_side - 1)

  claim if result and @place.has_lane(lanes - 1) and other.place.has_lane(lanes - 1) {
    every y in 0..64 {
      if has_bit(set, y) { @place.is_like(other.place, y) }
    }
  }

  var rest = set
  while rest != 0 {
    invariant every y in 0..64 {
      if has_bit(rest, y) { has_bit(set, y) }
    }

    invariant if @place.has_lane(lanes - 1) and other.place.has_lane(lanes - 1) {
      every y in 0..64 {
        if has_bit(set, y) and not has_bit(rest, y) { @place.is_like(other.place, y) }
      }
    }

    y = rows.first(rest)
    rest = rows.without_first(rest)
    (a, b) = @row(y)
    (other_a, other_b) = other.row(y)
    if not are_alike(a, b, other_a, other_b) { return false }
  }

  true
}

// Whether two rows have the same pixels under a strip's windows.
inline fn are_alike(a: Loaded, b: Loaded, other_a: Loaded, other_b: Loaded) -> Bool {
  claim result
    == every x in 0..lanes + window_side - 1 { a[x] == other_a[x] and b[x] == other_b[x] }

  differences = masks.bitmask_x32(k => ((a[k] ^ other_a[k]) | (b[k] ^ other_b[k])) != 0)
  differences & ((1 << (lanes + window_side - 1)) - 1) == 0
}

// Returns row y's pixels before and after.
inline fn Strip.row(self, y: Size) -> (Loaded, Loaded) {
  proved require y < @place.rows + window_side - 1

  claim every x in 0..load_size {
    if @place.has_column(x) {
      result.0[x] == model.level(@place.pair.before, @place.left + x, @place.top + y)
        and result.1[x] == model.level(@place.pair.after, @place.left + x, @place.top + y)
    }
  }

  (load(@before, y * @stride), load(@after, y * @stride))
}

// A copy of a strip with zeros beyond the images' edges. They add nothing to any sum, so a window
// that has shrunk to fit can be summed as a full one.
pub type Padded {
  before: [u8; 64 * load_size],
  after: [u8; 64 * load_size],
  pub readonly place: ProofOnly<Place>,
}
  claim @place.is_valid()
  claim shows(@before, load_size, @place.pair.before, @place)
  claim shows(@after, load_size, @place.pair.after, @place)

pub inline fn Padded.new(before: Image, after: Image, band: Band, left: Size) -> Padded {
  spec place = Pair { before, after }.place(band, left)

  proved require place.is_valid()

  claim identical(result.place, place)

  Padded {
    before: pad(before, band, left, proof_only(place)),
    after: pad(after, band, left, proof_only(place)),
    place: proof_only(place),
  }
}

inline fn pad(
  picture: Image,
  band: Band,
  left: Size,
  place: ProofOnly<Place>,
) -> [u8; 64 * load_size] {
  proved require place.is_valid(),
    place.left == left,
    place.top == band.top,
    place.rows == band.rows
  proved require picture.width == place.pair.before.width,
    picture.height == place.pair.before.height

  claim shows(result, load_size, picture, place)

  var pixels = [u8(0); 64 * load_size]
  count = min(load_size, picture.width - left)
  for y in 0..Grid.new(picture.width, picture.height).pixel_rows(band) {
    invariant every i in 0..64 * load_size {
      pixels[i]
        == if i < y * load_size {
          model.level(picture, left + i % load_size, band.top + i / load_size)
        } else {
          0
        }
    }

    row = picture.row(band.top + y, left, count)

    pixels[y * load_size..][..count].copy_from(row)
  }

  pixels
}

pub inline fn Padded.strip(self) -> Strip {
  claim identical(result.place, @place)

  Strip { before: @before, after: @after, stride: load_size, place: @place }
}

// The running totals as they were at each of the last eight rows. It's only scratch space.
pub type History = [Sums; window_side]

// A walk down a strip's rows of windows. Its history is kept apart, since that's indexed by data
// and so has to be in memory, while the totals stay in registers.
pub type Walk { pub readonly top: Row, totals: Sums, oldest: Int where 0 <= it < window_side }

// The totals have gained the top row's eight rows of pixels since the oldest entry, seven of those
// since the next, and so on.
pub spec fn Walk.is_in(self, place: Place, history: History) -> Bool {
  opaque

  @top < place.rows and every i in 0..window_side {
    @totals.has_added(history[(@oldest + i) % window_side], place, @top + i, window_side - i)
  }
}

pub inline fn Walk.new(strip: Strip, top: Row, edit history: History) -> Walk {
  proved require top < strip.place.rows

  claim result.top == top and result.is_in(strip.place, history)

  var totals = Sums {}
  for i in 0..window_side {
    // Entry j has the totals from just before row j was added.
    invariant every j in 0..i { totals.has_added(history[j], strip.place, top + j, i - j) }

    spec last = totals
    history[i] = totals
    totals.add_row(strip, top + i)
    prove every j in 0..i + 1 {
      totals.has_added(history[j], strip.place, top + j, i + 1 - j)
    } by {
      one_more_row(totals, last, history[j], strip.place, top + j, i - j)
    }
  }

  Walk { top, totals, oldest: 0 }
}

// Goes down to another row. Rows can only be left out if their pixels, and the row above them, are
// all alike, since then the last eight rows that were added stay the same.
pub inline fn Walk.move_to(edit self, next: Row, strip: Strip, edit history: History) {
  proved require @is_in(strip.place, history), next < strip.place.rows
  proved require every j in 0..window_side - 1 { strip.place.are_alike(@top + 1 + j, next + j) }

  claim @top == next and @is_in(strip.place, history)

  spec last = @totals
  history[@oldest] = @totals
  @totals.add_row(strip, next + window_side - 1)
  prove every i in 0..window_side {
    @totals.has_added(
      history[(@oldest + 1 + i) % window_side],
      strip.place,
      next + i,
      window_side - i,
    )
  } by {
    earlier = history[(@oldest + 1 + i) % window_side]
    if i < 7 {
      alike_rows(last, earlier, strip.place, @top + 1 + i, next + i, 7 - i)
    }

    one_more_row(@totals, last, earlier, strip.place, next + i, 7 - i)
  }

  @oldest = (@oldest + 1) % window_side
  @top = next
}

// The sums of the windows in the row that the walk has reached.
pub inline fn Walk.sums(self, strip: Strip, history: History) -> Sums {
  proved require @is_in(strip.place, history)

  claim result.are_exact(strip.place, @top)

  spec place = strip.place
  prove @totals.has_added(history[@oldest], place, @top, window_side)
  sums = @totals.since(history[@oldest])
  prove every k in 0..lanes {
    if place.has_lane(k) { sums.has_lane(k, place.window_totals(k, @top)) }
  } by {
    model.padding_adds_nothing(place.pair, place.left + k, place.top + @top)
    model.totals_are_bounded(place.pair, place.left + k, place.top + @top, 8, 8)
    since_is_exact(@totals, history[@oldest], k, place.window_totals(k, @top))
  }

  sums
}

inline fn Sums.add_row(edit self, strip: Strip, y: Size) {
  proved require y < strip.place.rows + window_side - 1

  claim @has_added_row(old self, strip.place, y)

  spec place = strip.place
  (before, after) = strip.row(y)
  @add_pixels(before, after)
  prove every k in 0..lanes {
    if place.has_lane(k) {
      eight_pixels(before, after, k) == place.pair.row_totals(place.left + k, place.top + y, 8)
    }
  } by {
    loaded_row(before, after, place.pair, place.left, place.top + y, k)
  }
}

// The instruction multiplies an unsigned byte by a signed one, so the running totals of squares and
// products are kept with 128 taken off each second factor. `since` makes up for that.
inline fn Sums.add_pixels(edit self, before: Loaded, after: Loaded) {
  claim every k in 0..lanes { @has_gained(old self, k, eight_pixels(before, after, k)) }

  (a, next_a) = (fours(before, 0), fours(before, 4))
  (b, next_b) = (fours(after, 0), fours(after, 4))

  // The after pixels go in the high half of the levels. A half can't hold 2^16 to multiply them by,
  // so that's done as 4 * 2^14.
  (ones, times_four) = ([i8(1); 4 * lanes], [i8(4); 4 * lanes])
  after_levels = add_dots(add_dots([0; lanes], b, times_four), next_b, times_four)
  @levels = add_half_dots(@levels, after_levels, [in_both_halves(1 << 14); lanes])
  @levels = add_dots(add_dots(@levels, a, ones), next_a, ones)
  @squares = add_dots(add_dots(@squares, a, less_128(a)), next_a, less_128(next_a))
  @squares = add_dots(add_dots(@squares, b, less_128(b)), next_b, less_128(next_b))
  @products = add_dots(add_dots(@products, b, less_128(a)), next_b, less_128(next_a))
}

// Returns the true sums of the rows that were added since the totals were `earlier`.
inline fn Sums.since(self, earlier: Sums) -> Sums {
  claim every k in 0..lanes {
    spec levels = result.levels[k]
    levels == @levels[k] -% earlier.levels[k]
      and is_gain(result.squares[k], @squares[k] -% earlier.squares[k], half_dot(levels, 0x80_0080))
      and is_gain(
        result.products[k],
        @products[k] -% earlier.products[k],
        half_dot(levels >> 15, 0x40_0040),
      )
  }

  var sums = Sums {}
  for k in 0..lanes {
    sums.levels[k] = @levels[k] -% earlier.levels[k]
    sums.squares[k] = @squares[k] -% earlier.squares[k]
    sums.products[k] = @products[k] -% earlier.products[k]
  }

  sums.squares = add_half_dots(sums.squares, sums.levels, [in_both_halves(128); lanes])
  twice_after = twice_after_sums(sums.levels)
  sums.products = add_half_dots(sums.products, twice_after, [in_both_halves(64); lanes])
  sums
}

inline fn load(pixels: [u8], at: Size) -> Loaded {
  proved require at + load_size <= pixels.size

  claim every k in 0..load_size { result[k] == pixels[at + k] }

  source = pixels[at..at + load_size]
  var row = [u8(0); load_size]
  for k in 0..load_size { row[k] = source[k] }
  row
}

// Gives lane k the four pixels that start at k + offset.
inline fn fours(row: Loaded, offset: Int) -> [u8; 4 * lanes] {
  require 0 <= offset <= 4

  claim every k in 0..4 * lanes { result[k] == row[offset + k / 4 + k % 4] }

  var bytes = [u8(0); 4 * lanes]
  for k in 0..4 * lanes { bytes[k] = row[offset + k / 4 + k % 4] }
  bytes
}

inline fn less_128(bytes: [u8; 4 * lanes]) -> [i8; 4 * lanes] {
  claim every k in 0..4 * lanes { result[k] == Int(bytes[k]) - 128 }

  var signed = [i8(0); 4 * lanes]
  for k in 0..4 * lanes { signed[k] = i8.wrap(bytes[k] ^ 128) }
  signed
}

// Adds to each lane the products of its four bytes of x and of y.
inline fn add_dots(totals: Lanes, x: [u8; 4 * lanes], y: [i8; 4 * lanes]) -> Lanes {
  claim every k in 0..lanes { is_gain(result[k], totals[k], byte_dot(x, y, k)) }

  var sums: Lanes = [0; lanes]
  for k in 0..lanes {
    dot = i32(x[4 * k]) * i32(y[4 * k])
      + i32(x[4 * k + 1]) * i32(y[4 * k + 1])
      + i32(x[4 * k + 2]) * i32(y[4 * k + 2])
      + i32(x[4 * k + 3]) * i32(y[4 * k + 3])
    sums[k] = totals[k] +% dot
  }

  sums
}
