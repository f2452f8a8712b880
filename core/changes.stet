// Finds the windows that are worth scoring, which in two renderings of a chart are few. A window
// whose pixels are all unchanged scores exactly 1. One that holds the same pixels as the window
// above it, as inside a bar or along an upright line, has the same score.

import masks
import ./image { Band, Grid, Image, RowCount, lanes }
import ./model { Pair, Place }
import ./rows

part proofs/changes

// Pixels are compared in words of 8, and a vector's worth of words at a time.
const word_size = 8
const block_words = 8
const block_size = block_words * word_size

type Words = [u64; block_words]

// Memory is read fastest at several places at once.
const streams = 8

// This is `==`, but quicker for pixels that aren't in the cache.
pub simd fn are_same(before: [u8], after: [u8]) -> Bool {
  require before.size == after.size

  claim result == (before == after)

  blocks = before.size / (streams * block_size)
  stream_size = blocks * block_size
  for block in 0..blocks {
    invariant every stream in 0..streams {
      agree(before, after, stream * stream_size, block * block_size)
    }

    if not are_same_blocks(before, after, stream_size, block * block_size) { return false }
  }

  before[streams * stream_size..] == after[streams * stream_size..]
}

// Compares one block of each stream.
inline fn are_same_blocks(before: [u8], after: [u8], stream_size: Size, at: Size) -> Bool {
  require before.size == after.size
  require at + block_size <= stream_size, streams * stream_size <= before.size

  claim result
    == every stream in 0..streams { agree(before, after, stream * stream_size + at, block_size) }

  var differences = [u8(0); block_size]
  for stream in 0..streams {
    invariant is_zero(differences)
      == every done in 0..stream { agree(before, after, done * stream_size + at, block_size) }

    start = stream * stream_size + at
    before.prefetch(start + 4 * block_size)
    after.prefetch(start + 4 * block_size)
    add_differences(edit differences, before, after, start)
  }

  masks.bitmask_x64(k => differences[k] != 0) == 0
}

inline fn add_differences(edit differences: [u8; block_size], before: [u8], after: [u8], at: Size) {
  require before.size == after.size, at + block_size <= before.size

  claim is_zero(differences) == (is_zero(old differences) and agree(before, after, at, block_size))

  for k in 0..block_size { differences[k] |= before[at + k] ^ after[at + k] }
  prove every k in 0..block_size {
    (differences[k] == 0) == ((old differences)[k] == 0 and before[at + k] == after[at + k])
  }
}

spec fn is_zero(block: [u8; block_size]) -> Bool {
  every k in 0..block_size { block[k] == 0 }
}

spec fn agree(before: [u8], after: [u8], start: Int, count: Int) -> Bool {
  every i in start..start + count { before.get(i) == after.get(i) }
}

// Two sets of a band's rows for each column of words.
pub type Changes {
  band: Band,
  // Where the two images differ.
  changed: List<u64>,
  // Where either image differs from the row above.
  fresh: List<u64>,
  pair: ProofOnly<Pair>,
}
  claim @changed.size == @fresh.size == @pair.before.width.ceil_div(block_size) * block_words + 1
  claim every x in 0..@pair.before.width {
    spec height = @band.rows + @pair.window_height() - 1
    is_marked(@pair, x, @band.top, height, @changed[x / word_size], @fresh[x / word_size])
  }

pub spec fn Changes.place(self, strip: Int) -> Place { @pair.place(@band, strip * lanes) }

pub simd fn Changes.new(before: Image, after: Image, band: Band) -> Changes {
  spec pair = Pair { before, after }

  require before.width == after.width, before.height == after.height
  proved require pair.place(band, 0).is_valid()

  claim identical(result.place(0), pair.place(band, 0))

  height = Grid.new(before.width, before.height).pixel_rows(band)
  blocks = before.width.ceil_div(block_size)
  var changed = List<u64>.filled(blocks * block_words + 1, 0)
  var fresh = List<u64>.filled(blocks * block_words + 1, 0)
  for block in 0..blocks {
    invariant every x in 0..min(block * block_size, before.width) {
      is_marked(pair, x, band.top, height, changed[x / word_size], fresh[x / word_size])
    }

    search = Search.new(before, after, block * block_size, band.top, height)

    changed.chunk(block, block_words).copy_from(search.changed)
    fresh.chunk(block, block_words).copy_from(search.fresh)
  }

  Changes { band, changed, fresh, pair: proof_only(pair) }
}

// What has been found in a block of columns so far, on the way down a band.
type Search {
  changed: Words = [0; block_words],
  fresh: Words = [0; block_words],
  // The next row's bit, in every lane.
  row: Words = [1; block_words],
  above_before: Words = [0; block_words],
  above_after: Words = [0; block_words],
}

inline fn Search.new(
  before: Image,
  after: Image,
  left: Size,
  top: Size,
  height: RowCount,
) -> Search {
  spec pair = Pair { before, after }

  proved require pair.is_same_size(), left < before.width, top + height <= before.height

  claim result.has_marked(pair, left, top, height)

  var search = Search {}, at = top * before.width + left
  for y in 0..height {
    invariant at == (top + y) * before.width + left
    invariant y == 64 or every k in 0..block_words { search.row[k] == u64(1) << y }
    invariant y == 0 or holds_row(search.above_before, before, left, top + y - 1)
    invariant y == 0 or holds_row(search.above_after, after, left, top + y - 1)

    // The processor doesn't foresee a walk down the rows, so this asks for the next block's end.
    before.pixels.prefetch(at + 2 * block_size - 1)
    after.pixels.prefetch(at + 2 * block_size - 1)
    proof mul_monotonic(top + y + 1, before.height, before.width)
    search.add_row(load_words(before.pixels, at), load_words(after.pixels, at))
    prove holds_row(search.above_before, before, left, top + y)
    prove holds_row(search.above_after, after, left, top + y)
    prove every i in 0..block_size {
      if left + i < before.width {
        is_marked(
          pair,
          left + i,
          top,
          y + 1,
          search.changed[i / word_size],
          search.fresh[i / word_size],
        )
      }
    }

    at += before.width
  }

  search
}

inline fn Search.add_row(edit self, before: Words, after: Words) {
  spec was = old self

  claim @above_before == before and @above_after == after
  claim every k in 0..block_words {
    spec is_repeated = before[k] == was.above_before[k] and after[k] == was.above_after[k]
    @changed[k]
        == (if before[k] == after[k] { was.changed[k] } else { was.changed[k] | was.row[k] })
      and @fresh[k] == (if is_repeated { was.fresh[k] } else { was.fresh[k] | was.row[k] })
      and @row[k] == was.row[k] <<% 1
  }

  for k in 0..block_words {
    is_fresh = ((before[k] ^ @above_before[k]) | (after[k] ^ @above_after[k])) != 0
    @changed[k] = if before[k] != after[k] { @changed[k] | @row[k] } else { @changed[k] }
    @fresh[k] = if is_fresh { @fresh[k] | @row[k] } else { @fresh[k] }
    @row[k] = @row[k] <<% 1
  }

  (@above_before, @above_after) = (before, after)
}

// The rows of a strip's windows that are worth scoring.
pub data Plan {
  // From the first row that holds a changed pixel to the last.
  span: u64,
  // The span's first row, and those whose pixels, with the row above them, aren't all alike. Each
  // other row of the span repeats the fresh one above it.
  fresh: u64,
  // The rows of pixels under the span that aren't copies of the row above, and the first of them.
  fresh_pixels: u64,
}

// Whether scoring just the plan's fresh rows finds the score of every window in the strip.
pub spec fn Plan.is_for(self, place: Place) -> Bool {
  if @span == 0 { return false }
  (first, last) = (rows.first(@span), rows.last(@span))
  last < place.rows
    and has_bit(@fresh, first)
    and has_bit(@fresh_pixels, first)
    and (every y in 0..64 { has_bit(@span, y) == (first <= y <= last) })
    and (every y in 0..64 {
      if has_bit(@fresh, y) { first <= y <= last }
    })
    and rows.are_above(@fresh_pixels, last + 8)
    and (every y in 0..place.rows { first <= y <= last or place.has_no_changes(y) })
    and (every y in first..last + 1 { has_bit(@fresh, y) or place.repeats(y) })
    and (place.pair.before.height < 8
      or every y in first..last + 8 { has_bit(@fresh_pixels, y) or place.are_alike(y - 1, y) })
}

// Returns none if nothing has changed under the strip's windows. A change that's just to their
// right, or at the start of the next row, may count too.
pub inline fn Changes.plan(self, strip: Size) -> Plan? {
  spec place = @place(strip)

  proved require place.is_valid()

  claim if result is some(plan) {
    plan.is_for(place)
  } else {
    every y in 0..place.rows { place.has_no_changes(y) }
  }

  proof strip_is_marked(self, strip)
  changed = rows.spread_up(in_strip(@changed, strip)) & rows.through(@band.rows - 1)
  prove every y in 0..place.rows { has_bit(changed, y) or place.has_no_changes(y) }
  prove rows.are_above(changed, place.rows)
  if changed == 0 { return none }

  plan = Plan.new(rows.span(changed), in_strip(@fresh, strip))
  prove every y in rows.first(changed)..rows.last(changed) + 1 {
    has_bit(plan.fresh, y) or place.repeats(y)
  }

  plan
}

inline fn Plan.new(span: u64, fresh_rows: u64) -> Plan {
  require span != 0

  spec first = rows.first(span)
  spec last = rows.last(span)

  proved require last < image.max_band_rows,
    every y in 0..64 { has_bit(span, y) == (first <= y <= last) }

  claim result.span == span
  claim every y in 0..64 {
    has_bit(result.fresh_pixels, y)
      == (y == first or (first <= y < last + 8 and has_bit(fresh_rows, y)))
  }

  claim every y in 0..64 {
    has_bit(result.fresh, y)
      == (first <= y <= last and any j in 0..8 { has_bit(result.fresh_pixels, y + j) })
  }

  fresh_pixels = (fresh_rows & rows.spread_down(span)) | rows.only(rows.first(span))
  Plan { span, fresh: rows.spread_up(fresh_pixels) & span, fresh_pixels }
}

// The rows that are marked in any of the words under a strip's windows.
inline fn in_strip(columns: [u64], strip: Size) -> u64 {
  require 2 * strip + 2 < columns.size

  claim every word in 2 * strip..2 * strip + 3 {
    every y in 0..64 {
      if has_bit(columns[word], y) { has_bit(result, y) }
    }
  }

  at = strip * (lanes / word_size)
  columns[at] | columns[at + 1] | columns[at + 2]
}

// Past the end of the image, it gives zeros.
inline fn load_words(pixels: [u8], at: Size) -> Words {
  proved require at <= pixels.size

  claim every i in 0..block_size {
    if at + i < pixels.size {
      byte_of(result[i / word_size], i % word_size) == pixels[at + i]
    }
  }

  if at + block_size <= pixels.size {
    as_words(pixels[at..at + block_size])
  } else {
    last_words(pixels[at..])
  }
}

fn last_words(pixels: [u8]) -> Words {
  require pixels.size <= block_size

  claim every i in 0..pixels.size { byte_of(result[i / word_size], i % word_size) == pixels[i] }

  var bytes = [u8(0); block_size]
  bytes[..pixels.size].copy_from(pixels)
  as_words(bytes)
}

inline fn as_words(bytes: [u8]) -> Words {
  require bytes.size == block_size

  claim every i in 0..block_size { byte_of(result[i / word_size], i % word_size) == bytes[i] }

  var words: Words = [0; block_words]
  for k in 0..block_words { words[k] = bytes.load_le64(k * word_size) }
  prove every i in 0..block_size { byte_of(words[i / word_size], i % word_size) == bytes[i] } by {
    loaded_bytes(bytes, i / word_size * word_size)
  }

  words
}
