import /tests/plain
import /tests/samples

type Length = Int where 1 <= it <= 90
type Count = Int where 0 <= it <= 12

// The rows of windows that are found to have changed, for each strip of each band.
fn changed_windows(before: Image, after: Image) -> List<List<u64>> {
  grid = Grid.new(before.width, before.height)
  List.filled_by(grid.band_count(), number => {
    changes = Changes.new(before, after, grid.band(number))
    List.filled_by(grid.strip_count(), strip => changes.plan(strip)?.span else 0)
  })
}

test "every changed window is found" (width: Length, height: Length, count: Count, seed: u16) {
  before = samples.flat(width, height, 0)
  after = samples.speckled(before, count, seed)
  found = changed_windows(before, after)
  band_rows = Grid.new(width, height).band(0).rows
  for window in plain.windows(width, height) {
    if plain.sums(before, after, window).after == 0 { continue }
    expect found[window.top / band_rows][window.left / lanes] & rows.only(window.top % band_rows)
      != 0
  }
}

test "only the surroundings of a change are scored" {
  blank = samples.flat(70, 100, 255)
  expect changed_windows(blank, blank) == [[0, 0, 0, 0], [0, 0, 0, 0]]
  expect changed_windows(blank, samples.with_pixel(blank, 36, 20, 254))
    == [[0, 0xff << 13, 0xff << 13, 0], [0, 0, 0, 0]]
}

test "only the ends of a tall change are scored" {
  blank = samples.flat(23, 60, 255)
  bar = samples.from_pixels(23, 60, (x, y) => if x > 9 and 10 <= y < 40 { 0 } else { 255 })
  plan = Changes.new(blank, bar, Grid.new(23, 60).band(0)).plan(0)
  expect plan == Plan {
    span: rows.through(39) - rows.through(2),
    fresh: 0xff << 3 | 0x7f << 33,
    fresh_pixels: rows.only(3) | rows.only(10) | rows.only(40),
  }
}

test "a difference at any place makes pixels not the same" {
  blank = List.filled(1100, u8(7))
  expect are_same(blank, blank)
  for at in 0..blank.size {
    var changed = copy blank
    changed[at] = 6
    expect not are_same(blank, changed)
  }
}
