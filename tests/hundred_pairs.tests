import chartdiff { compare }
import ./samples

test "a hundred noisy pairs of a million pixels get a verdict" {
  set_time_limit(180s)

  before = samples.flat(1000, 1000, 255)
  after = samples.from_pixels(1000, 1000, (x, y) => u8(253 + (x + y) % 3))
  for _ in 0..100 { expect compare(before, after).regions == [] }
}
