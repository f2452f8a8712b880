// What no edge tolerance can excuse, and why a higher one excuses all that a lower one does.

part of model

pub proof fn flipped_pixel_is_not_excused(
  pair: Pair,
  left: Int,
  top: Int,
  x: Int,
  y: Int,
  tolerance: Int,
) {
  require pair.window_has(left, top, x, y), 0 <= tolerance <= 60
  require (level(pair.before, x, y) - level(pair.after, x, y)).abs() == 255

  claim not pair.is_excusable(left, top, tolerance)
}

pub proof fn more_tolerance_excuses_more(pair: Pair, left: Int, top: Int, lower: Int, higher: Int) {
  require lower <= higher, pair.is_excusable(left, top, lower)

  claim pair.is_excusable(left, top, higher)
}
