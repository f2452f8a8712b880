// Finds the windows that are worth scoring, which in two renderings of a chart are few. A window
// whose pixels are all unchanged scores exactly 1. One that holds the same pixels as the window
// above it, as inside a bar or along an upright line, has the same score.

import masks
import ./image { Band, Grid, Image, lanes }
import ./rows { Row }

// Pixels are compared in words of 8, and a vector's worth of words at a time.
const word_size = 8
const block_words = 8
const block_size = block_words * word_size

type Words = [u64; block_words]

// Memory is read fastest at several places at once.
const streams = 8

// This is `==`, but quicker for pixels that aren't in the cache.
pub simd fn are_same(before: [u8], after: [u8]) -> Bool {
  require before.size == after.size

  claim result == (before == after)

  blocks = before.size / (streams * block_size)
  stream_size = blocks * block_size
  for block in 0..blocks {
    invariant every stream in 0..streams {
      agree(before, after, stream * stream_size, block * block_size)
    }

    if not are_same_blocks(before, after, stream_size, block * block_size) { return false }
  }

  prove every stream in 0..streams + 1 { agree(before, after, 0, stream * stream_size) }
  before[streams * stream_size..] == after[streams * stream_size..]
}

// Compares one block of each stream.
inline fn are_same_blocks(before: [u8], after: [u8], stream_size: Size, at: Size) -> Bool {
  require before.size == after.size
  require at + block_size <= stream_size, streams * stream_size <= before.size

  claim result
    == every stream in 0..streams { agree(before, after, stream * stream_size + at, block_size) }

  var differences = [u8(0); block_size]
  for stream in 0..streams {
    invariant is_zero(differences)
      == every done in 0..stream { agree(before, after, done * stream_size + at, block_size) }

    start = stream * stream_size + at
    before.prefetch(start + 4 * block_size)
    after.prefetch(start + 4 * block_size)
    add_differences(edit differences, before, after, start)
  }

  masks.bitmask_x64(k => differences[k] != 0) == 0
}

inline fn add_differences(edit differences: [u8; block_size], before: [u8], after: [u8], at: Size) {
  require before.size == after.size, at + block_size <= before.size

  claim is_zero(differences) == (is_zero(old differences) and agree(before, after, at, block_size))

  for k in 0..block_size { differences[k] |= before[at + k] ^ after[at + k] }
  prove every k in 0..block_size {
    (differences[k] == 0) == ((old differences)[k] == 0 and before[at + k] == after[at + k])
  }
}

spec fn is_zero(block: [u8; block_size]) -> Bool {
  every k in 0..block_size { block[k] == 0 }
}

spec fn agree(before: [u8], after: [u8], start: Int, count: Int) -> Bool {
  every i in start..start + count { before.get(i) == after.get(i) }
}

// Two sets of a band's rows for each column of words.
pub type Changes {
  band: Band,
  // Where the two images differ.
  changed: List<u64>,
  // Where either image differs from the row above.
  fresh: List<u64>,
}

pub simd fn Changes.new(before: Image, after: Image, band: Band) -> Changes {
  require before.width == after.width, before.height == after.height

  height = Grid.new(before.width, before.height).pixel_rows(band)
  blocks = before.width.ceil_div(block_size)
  var changed = List<u64>.filled(blocks * block_words + 1, 0)
  var fresh = List<u64>.filled(blocks * block_words + 1, 0)
  for block in 0..blocks {
    var search = Search {}, at = band.top * before.width + block * block_size
    for _ in 0..height {
      // The processor doesn't foresee a walk down the rows, so this asks for the next block's end.
      before.pixels.prefetch(at + 2 * block_size - 1)
      after.pixels.prefetch(at + 2 * block_size - 1)
      search.add_row(load_words(before.pixels, at), load_words(after.pixels, at))
      at += before.width
    }

    changed.chunk(block, block_words).copy_from(search.changed)
    fresh.chunk(block, block_words).copy_from(search.fresh)
  }

  Changes { band, changed, fresh }
}

// What has been found in a block of columns so far, on the way down a band.
type Search {
  changed: Words = [0; block_words],
  fresh: Words = [0; block_words],
  // The next row's bit, in every lane.
  row: Words = [1; block_words],
  above_before: Words = [0; block_words],
  above_after: Words = [0; block_words],
}

inline fn Search.add_row(edit self, before: Words, after: Words) {
  for k in 0..block_words {
    is_fresh = ((before[k] ^ @above_before[k]) | (after[k] ^ @above_after[k])) != 0
    @changed[k] = if before[k] != after[k] { @changed[k] | @row[k] } else { @changed[k] }
    @fresh[k] = if is_fresh { @fresh[k] | @row[k] } else { @fresh[k] }
    @row[k] = @row[k] <<% 1
  }

  (@above_before, @above_after) = (before, after)
}

// The rows of a strip's windows that are worth scoring.
pub data Plan {
  // From the first row that holds a changed pixel to the last.
  span: u64,
  // The span's first row, and those whose pixels, with the row above them, aren't all alike. Each
  // other row of the span repeats the fresh one above it.
  fresh: u64,
  // The rows of pixels under the span that aren't copies of the row above, and the first of them.
  fresh_pixels: u64,
}

// Visits each fresh row from the top, with the first row after it that doesn't repeat it.
pub inline fn Plan.each_fresh(self, visit: fn(Row, Row)) {
  var rest = @fresh
  end = rows.only(rows.last(@span) + 1)
  while rest != 0 {
    row = rows.first(rest)
    rest &= rest - 1
    visit(row, rows.first(rest | end))
  }
}

// Returns none if nothing has changed under the strip's windows. A change that's just to their
// right, or at the start of the next row, may count too.
pub inline fn Changes.plan(self, strip: Size) -> Plan? {
  changed = rows.spread_up(in_strip(@changed, strip)) & rows.through(@band.rows - 1)
  if changed == 0 { return none }

  span = rows.span(changed)
  fresh_pixels = (in_strip(@fresh, strip) & rows.spread_down(span)) | rows.only(rows.first(span))
  Plan { span, fresh: rows.spread_up(fresh_pixels) & span, fresh_pixels }
}

// The rows that are marked in any of the words under a strip's windows.
inline fn in_strip(columns: [u64], strip: Size) -> u64 {
  at = strip * (lanes / word_size)
  columns[at] | columns[at + 1] | columns[at + 2]
}

// Past the end of the image, it gives zeros.
inline fn load_words(pixels: [u8], at: Size) -> Words {
  var words: Words = [0; block_words]
  if at + block_size <= pixels.size {
    source = pixels[at..at + block_size]
    for k in 0..block_words { words[k] = source.load_le64(k * word_size) }
  } else {
    words = last_words(pixels[at..])
  }

  words
}

fn last_words(pixels: [u8]) -> Words {
  require pixels.size <= block_size

  var bytes = [u8(0); block_size], words: Words = [0; block_words]
  bytes[..pixels.size].copy_from(pixels)
  for k in 0..block_words { words[k] = bytes.load_le64(k * word_size) }
  words
}
