// Why the rows that a plan leaves out needn't be scored.

part of changes

spec fn byte_of(word: u64, i: Int) -> Int {
  opaque

  require 0 <= i < word_size

  (word >> (8 * i)) & 255
}

proof fn loaded_bytes(bytes: [u8], at: Int) {
  require 0 <= at <= bytes.size - word_size

  claim every i in 0..word_size { byte_of(bytes.load_le64(at), i) == bytes[at + i] }
}

// Whether the words hold the picture's pixels from left, y on, as far as its right edge.
spec fn holds_row(words: Words, picture: Image, left: Int, y: Int) -> Bool {
  every i in 0..block_size {
    if left + i < picture.width {
      byte_of(words[i / word_size], i % word_size) == model.level(picture, left + i, y)
    }
  }
}

// Whether the first `height` rows from `top` down are marked wherever column x calls for it.
spec fn is_marked(pair: Pair, x: Int, top: Int, height: Int, changed: u64, fresh: u64) -> Bool {
  opaque

  every y in 0..height {
    (has_bit(changed, y) or not pair.is_changed(x, top + y))
      and (has_bit(fresh, y) or y == 0 or pair.is_like(x, top + y - 1, x, top + y))
  }
}

spec fn Search.has_marked(self, pair: Pair, left: Int, top: Int, height: Int) -> Bool {
  every i in 0..block_size {
    if left + i < pair.before.width {
      is_marked(pair, left + i, top, height, @changed[i / word_size], @fresh[i / word_size])
    }
  }
}

proof fn strip_is_marked(changes: Changes, strip: Size) {
  spec place = changes.place(strip)

  require place.is_valid()

  spec (changed, fresh) = (in_strip(changes.changed, strip), in_strip(changes.fresh, strip))

  claim every y in 0..place.rows + 7 { has_bit(changed, y) or place.is_unchanged(y) }
  claim if place.pair.before.height >= 8 {
    every y in 1..place.rows + 7 { has_bit(fresh, y) or place.are_alike(y - 1, y) }
  }

  (pair, height) = (place.pair, place.rows + place.pair.window_height() - 1)
  prove every x in place.left..min(place.left + model.strip_columns, pair.before.width) {
    is_marked(pair, x, place.top, height, changed, fresh)
  } by {
    word = x / word_size
    unfold is_marked(pair, x, place.top, height, changes.changed[word], changes.fresh[word])
  }

  prove every y in 0..place.rows + 7 {
    every x in 0..model.strip_columns {
      (has_bit(changed, y) or not pair.is_changed(place.left + x, place.top + y))
        and (has_bit(fresh, y)
          or y == 0
          or y >= height
          or pair.is_like(place.left + x, place.top + y - 1, place.left + x, place.top + y))
    }
  } by {
    unfold is_marked(pair, place.left + x, place.top, height, changed, fresh)
  }
}
