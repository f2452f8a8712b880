// Finds the parts of two images that are worth scoring. A window whose pixels are all unchanged
// scores exactly 1, and in two renderings of a chart that's nearly all of them.

import hint
import ./image { Band, Grid, Image, lanes }
import ./rows

// Pixels are compared in words of 8, and a vector's worth of words at a time.
const word_size = 8
const block_words = 8
const block_size = block_words * word_size

type Words = [u64; block_words]

// For each column of words in a band, the rows in which the two images differ.
pub type Changes { band: Band, columns: List<u64> }

pub simd fn Changes.new(before: Image, after: Image, band: Band) -> Changes {
  require before.width == after.width, before.height == after.height

  grid = Grid.new(before.width, before.height)
  blocks = before.width.ceil_div(block_size)
  var columns = List<u64>.filled(blocks * block_words + 1, 0)
  for block in 0..blocks {
    start = band.top * before.width + block * block_size
    var changed: Words = [0; block_words]
    for y in 0..grid.pixel_rows(band) {
      a = load_words(before.pixels, start + y * before.width)
      b = load_words(after.pixels, start + y * before.width)
      for k in 0..block_words {
        changed[k] |= if a[k] != b[k] { rows.only(y) } else { 0 }
      }
    }

    edit stored = columns.chunk(block, block_words)
    for k in 0..block_words { stored[k] = changed[k] }
  }

  Changes { band, columns }
}

// Returns a strip's rows of windows that hold a changed pixel. It may add rows for a change that's
// just to their right, or at the start of the next row.
pub inline fn Changes.windows(self, strip: Size) -> u64 {
  at = strip * (lanes / word_size)
  rows.spread_up(@columns[at] | @columns[at + 1] | @columns[at + 2]) & rows.through(@band.rows - 1)
}

// Past the end of the image, it gives zeros.
inline fn load_words(pixels: [u8], at: Size) -> Words {
  var words: Words = [0; block_words]
  if at + block_size <= pixels.size {
    source = pixels[at..at + block_size]
    for k in 0..block_words { words[k] = source.load_le64(k * word_size) }
  } else {
    hint.cold_path()
    words = last_words(pixels[at..])
  }

  words
}

fn last_words(pixels: [u8]) -> Words {
  require pixels.size <= block_size

  var bytes = [u8(0); block_size], words: Words = [0; block_words]
  bytes[..pixels.size].copy_from(pixels)
  for k in 0..block_words { words[k] = bytes.load_le64(k * word_size) }
  words
}
