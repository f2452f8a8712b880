import /tests/plain
import /tests/samples { Texture }

type Length = Int where 1 <= it <= 75
type Count = Int where 0 <= it <= 6

test "each window can be excused just when the plain version says so" (
  size: (Length, Length),
  texture: Texture,
  counts: (Count, Count),
  tolerance: Tolerance,
  ends: (u8, u8),
  seed: u16,
) {
  background = samples.textured(size.0, size.1, texture, seed)
  before = samples.with_rectangles(background, counts.0, Int(seed) + 1)
  after = samples.speckled(samples.drifted(before, Int(seed) + 2), counts.1, Int(seed) + 3)
  grid = Grid.new(size.0, size.1)
  for number in 0..grid.band_count() {
    band = grid.band(number)
    first = Int(ends.0) % band.rows
    last = band.rows - 1 - Int(ends.1) % (band.rows - first)
    for left in 0..grid.across by lanes {
      found = inexcusable(before, after, band, left, first, last, tolerance)
      for k in 0..min(lanes, grid.across - left) {
        for y in first..=last {
          window = grid.window(left + k, band.top + y)
          expect (found[k] & rows.only(y) == 0)
            == plain.is_excusable(before, after, samples.whole(before), window, tolerance)
        }
      }
    }
  }
}
