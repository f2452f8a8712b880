import /tests/plain
import /tests/samples

type Length = Int where 1 <= it <= 90
type Count = Int where 0 <= it <= 12

fn Rect.holds(self, other: Rect) -> Bool {
  @has(other.left, other.top) and @has(other.right() - 1, other.bottom() - 1)
}

test "a changed window is in exactly one area, and no window is in two" (
  width: Length,
  height: Length,
  count: Count,
  seed: u16,
) {
  before = samples.flat(width, height, 0)
  after = samples.speckled(before, count, seed)
  areas = changed_areas(before, after)
  for window in plain.windows(width, height) {
    holders = areas.count(area => area.holds(window))
    expect holders <= 1
    if plain.sums(before, after, window).after > 0 { expect holders == 1 }
  }
}

test "only the surroundings of a change are scored" {
  blank = samples.flat(200, 100, 255)
  expect changed_areas(blank, blank) == []
  expect changed_areas(blank, samples.with_pixel(blank, 100, 50, 254))
    == [Rect { left: 93, top: 32, width: 15, height: 39 }]
}
