// Why running totals that wrap around still give exact sums.

part of sums

spec fn is_gain(now: Int, earlier: Int, amount: Int) -> Bool {
  (now - earlier - amount) % (1 << 32) == 0
}

// Whether lane k of the running totals has had these pixels added since it was `earlier`.
spec fn Sums.has_gained(self, earlier: Sums, k: Int, added: Totals) -> Bool {
  require 0 <= k < lanes

  is_gain(@levels[k], earlier.levels[k], added.before + 0x1_0000 * added.after)
    and is_gain(@squares[k], earlier.squares[k], added.squares - 128 * (added.before + added.after))
    and is_gain(@products[k], earlier.products[k], added.products - 128 * added.after)
}

// The same in every lane, for `count` rows of the strip's pixels from `top` down.
spec fn Sums.has_added(self, earlier: Sums, place: Place, top: Int, count: Int) -> Bool {
  opaque

  every k in 0..lanes {
    if place.has_lane(k) {
      @has_gained(earlier, k, place.pair.totals(place.left + k, place.top + top, 8, count))
    }
  }
}

spec fn Sums.has_added_row(self, earlier: Sums, place: Place, y: Int) -> Bool {
  opaque

  every k in 0..lanes {
    if place.has_lane(k) {
      @has_gained(earlier, k, place.pair.row_totals(place.left + k, place.top + y, 8))
    }
  }
}

proof fn one_more_row(now: Sums, last: Sums, earlier: Sums, place: Place, top: Int, count: Int) {
  require count >= 0
  require last.has_added(earlier, place, top, count), now.has_added_row(last, place, top + count)

  claim now.has_added(earlier, place, top, count + 1)
}

proof fn alike_rows(now: Sums, earlier: Sums, place: Place, top: Int, next: Int, count: Int) {
  require now.has_added(earlier, place, top, count)
  require every j in 0..count { place.are_alike(top + j, next + j) }
  require place.is_valid()

  claim now.has_added(earlier, place, next, count)

  (pair, left) = (place.pair, place.left)
  prove every k in 0..lanes {
    if place.has_lane(k) {
      pair.totals(left + k, place.top + top, 8, count)
        == pair.totals(left + k, place.top + next, 8, count)
    }
  } by {
    model.alike_totals(pair, left + k, place.top + top, left + k, place.top + next, 8, count)
  }
}

// The products of lane k's four bytes of x and of y.
spec fn byte_dot(x: [u8; 4 * lanes], y: [i8; 4 * lanes], k: Int) -> Int {
  require 0 <= k < lanes

  Int(x[4 * k]) * y[4 * k]
    + Int(x[4 * k + 1]) * y[4 * k + 1]
    + Int(x[4 * k + 2]) * y[4 * k + 2]
    + Int(x[4 * k + 3]) * y[4 * k + 3]
}

spec fn pixel(before: Loaded, after: Loaded, x: Int) -> Totals {
  require 0 <= x < load_size

  (a, b) = (Int(before[x]), Int(after[x]))
  Totals { before: a, after: b, squares: a * a + b * b, products: a * b }
}

spec fn four_pixels(before: Loaded, after: Loaded, x: Int) -> Totals {
  require 0 <= x <= load_size - 4

  first = pixel(before, after, x).plus(pixel(before, after, x + 1))
  first.plus(pixel(before, after, x + 2)).plus(pixel(before, after, x + 3))
}

spec fn eight_pixels(before: Loaded, after: Loaded, x: Int) -> Totals {
  require 0 <= x < lanes

  four_pixels(before, after, x).plus(four_pixels(before, after, x + 4))
}

proof fn loaded_row(before: Loaded, after: Loaded, pair: Pair, left: Int, y: Int, k: Int) {
  require 0 <= k < lanes
  require every x in k..k + 8 {
    before[x] == model.level(pair.before, left + x, y)
      and after[x] == model.level(pair.after, left + x, y)
  }

  claim eight_pixels(before, after, k) == pair.row_totals(left + k, y, 8)
}

// The levels' halves are the two sums, since each is under 2^14.
pub proof fn halves_are_sums(levels: i32, before: Int, after: Int) {
  require 0 <= before < 1 << 14, 0 <= after < 1 << 14, levels == before + 0x1_0000 * after

  claim i16.wrap(levels) == before and i16.wrap(levels >> 16) == after
  claim i16.wrap(levels >> 15) == 2 * after and i16.wrap((levels >> 15) >> 16) == 0
}

proof fn since_is_exact(now: Sums, earlier: Sums, k: Int, added: Totals) {
  require 0 <= k < lanes, now.has_gained(earlier, k, added), added.could_be_of(64)

  claim now.since(earlier).has_lane(k, added)
}
