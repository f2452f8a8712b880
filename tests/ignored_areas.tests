import chartdiff { Image, Rect, compare }
import ./agreement
import ./helpers { boxes, outcome, rect, stamp, white, whole_chart }
import ./samples { Texture }

fn stamped() -> Image { samples.with_block(white(), stamp, 0) }

test "an ignored stamp passes, even at a threshold of 1, but doesn't score 1" {
  choices: List<List<Rect>> = [[stamp], [rect(25, 10, 150, 5), rect(20, 10, 170, 5)]]
  comparison = compare(white(), stamped(), each(0.98, 1.0), ignored: each(choices))
  expect "{comparison}" == "score 0.999999, 0 regions" and comparison.score < 1.0
}

test "identical images score 1 whatever is ignored" {
  expect compare(white(), white(), ignored: [stamp]).score == 1.0
}

test "a change just outside an area is judged as if it were alone" {
  expect "{compare(white(), samples.with_pixel(stamped(), 149, 10, 0), ignored: [stamp])}"
    == "score 0.996630, 1 region\n  15x15 at (142, 3), lowest score 0.055"

  faint = compare(white(), samples.with_pixel(stamped(), 149, 10, 247), ignored: [stamp])
  expect faint.score.is_near(0.999941, 1e-6) and not faint.has_changed()
}

test "a threshold of 1 flags the least difference beside each side of an area" {
  (x, y) = each((149, 5), (190, 14), (189, 4), (150, 15))
  after = samples.with_pixel(stamped(), x, y, 254)
  expect compare(white(), after, 1.0, ignored: [stamp]).regions.any(found => found.box.has(x, y))
}

test "a region's box can serve as an area" {
  ignored = boxes(compare(white(), stamped()))
  expect not compare(white(), stamped(), ignored: ignored).has_changed()
}

test "a background that drifts around an area leaves a faint edge there" {
  drifted = samples.flat(200, 100, 252)
  expect not compare(white(), drifted).has_changed()
  expect compare(white(), drifted, ignored: [stamp]).has_changed()
}

test "the first area that's empty or isn't wholly inside the image is refused" {
  (empty, wide) = (rect(0, 10, 5, 5), rect(51, 10, 150, 5))
  expect outcome(ignored: [empty]) == "the ignored area 0x10 at (5, 5) is empty"
  expect outcome(ignored: [rect(10, 0, 5, 600)]) == "the ignored area 10x0 at (5, 600) is empty"
  expect outcome(ignored: [wide])
    == "the ignored area 51x10 at (150, 5) isn't wholly inside the 200x100 image"
  expect outcome(ignored: [stamp, wide, empty]) == outcome(ignored: [wide])
  expect outcome(ignored: [whole_chart(), empty, wide]) == outcome(ignored: [empty])

  huge = 1 << 56
  outside = each(rect(10, 96, 5, 5), rect(1, 1, 200, 0), rect(huge, huge, huge, huge))
  expect compare(white(), white(), ignored: [outside]) fails :area_outside(_)
  expect outcome(ignored: [rect(50, 10, 150, 5), rect(10, 95, 5, 5)]) == "score 1.000000, 0 regions"
}

test "areas that together cover every pixel are refused" {
  expect outcome(ignored: [rect(120, 100, 0, 0), rect(80, 100, 120, 0)])
    == "the ignored areas cover every pixel, so the test could never fail"
  expect outcome(ignored: [rect(120, 100, 0, 0), rect(100, 99, 100, 0)])
    == "score 1.000000, 0 regions"
  expect outcome(ignored: [rect(199, 100, 0, 0), rect(200, 99, 0, 0)])
    == "score 1.000000, 0 regions"
}

test "an empty image has no room for an area" {
  empty = samples.flat(0, 3, 0)
  expect compare(empty, empty, ignored: []).score == 1.0
  expect compare(empty, empty, ignored: [rect(0, 3, 0, 0)]) fails :empty_area(_)
  expect compare(empty, empty, ignored: [rect(1, 1, 0, 0)]) fails :area_outside(_)
}

type Length = Int where 2 <= it <= 70
type Count = Int where 1 <= it <= 4

test "whatever the areas show, the answer is the same, and is the plain version's" (
  size: (Length, Length),
  texture: Texture,
  count: Count,
  seed: u16,
) {
  before = samples.textured(size.0, size.1, texture, seed)
  after = samples.speckled(before, 12, Int(seed) + 1)
  ignored = samples.areas(before, count, Int(seed) + 2)
  var painted = after
  for i, block in ignored { painted = samples.with_block(painted, block, u8(80 * i)) }

  expect compare(before, painted, ignored: ignored).regions
    == compare(before, after, ignored: ignored).regions
  expect agreement.holds(before, painted, chartdiff.default_threshold, ignored)
}
