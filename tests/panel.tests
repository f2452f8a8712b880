import chartdiff { Image, Rect, compare }
import ./agreement
import ./helpers { boxes, line, outcome, rect, stamp, white, whole_chart }
import ./samples { Texture }

const chart = Rect { left: 100, top: 20, width: 60, height: 40 }

// A white image with these pixels black.
fn dotted(dots: [(Int, Int)]) -> Image {
  samples.from_pixels(200, 100, (x, y) => if dots.has((x, y)) { 0 } else { 255 })
}

test "only the panel's changes are found, at the whole image's positions" {
  expect "{compare(white(), dotted([(20, 50), (120, 50)]), panel: rect(100, 100, 100, 0))}"
    == "score 0.993007, 1 region\n  15x15 at (113, 43), lowest score 0.055"
}

test "a panel that's the whole image is the same as none" {
  after = dotted([(20, 50), (120, 50)])
  comparison = compare(white(), after, panel: whole_chart())
  expect comparison == compare(white(), after)
  expect comparison.score.is_near(0.993261, 1e-6)
  expect boxes(comparison) == [rect(15, 15, 13, 43), rect(15, 15, 113, 43)]
}

test "a panel's corners are judged, and the pixel beside it isn't" {
  comparison = compare(white(), dotted([(100, 20), (159, 59), (160, 40)]), panel: chart)
  expect comparison.score.is_near(0.998919, 1e-6)
  expect boxes(comparison) == [rect(8, 8, 100, 20), rect(8, 8, 152, 52)]
}

test "a background that drifts leaves no edge at a panel's border" {
  expect "{compare(white(), samples.flat(200, 100, 252), panel: chart)}"
    == "score 0.997506, 0 regions"
  expect "{compare(white(), samples.flat(200, 100, 246), panel: chart)}"
    == "score 0.977995, 1 region\n  60x40 at (100, 20), lowest score 0.977"
}

test "an ignored area may lie partly or wholly outside the panel" {
  after = samples.with_block(dotted([(149, 10)]), stamp, 0)
  ignored = [stamp, rect(10, 10, 0, 0)]
  comparison = compare(white(), after, ignored: ignored, panel: rect(70, 50, 100, 4))
  expect comparison.score.is_near(0.980466, 1e-6)
  expect boxes(comparison) == [rect(15, 14, 142, 4)]
  expect comparison.regions[0].lowest_score.is_near(0.055037, 1e-6)
}

test "a pixel's contrast uses only its neighbors inside the panel" {
  (before, after) = (line([0]), line([64, 191]))
  expect "{compare(before, after, edge_tolerance: 50, panel: rect(60, 40, 70, 20))}"
    == "score 0.951676, 0 regions, 297 windows excused"

  beside = compare(before, after, edge_tolerance: 50, panel: rect(60, 40, 101, 20))
  expect beside.score.is_near(0.983274, 1e-6)
  expect boxes(beside) == [rect(8, 40, 101, 20)] and beside.excused_count == 0
}

test "a panel, an ignored area and a tolerance together leave just the dot that none excuses" {
  stamped = samples.with_block(line([64, 191]), stamp, 0)
  after = samples.with_pixel(samples.with_pixel(stamped, 20, 50, 0), 140, 30, 0)
  comparison =
    compare(line([0]), after, ignored: [stamp], edge_tolerance: 50, panel: rect(100, 60, 80, 0))
  expect "{comparison}"
    == "score 0.960190, 1 region, 477 windows excused\n  15x15 at (133, 23), lowest score 0.055"
}

test "windows shrink to fit a thin panel" {
  (panel, box) =
    each((rect(100, 1, 50, 50), rect(15, 1, 113, 50)), (rect(1, 100, 120, 0), rect(1, 15, 120, 43)))

  comparison = compare(white(), dotted([(120, 50)]), panel: panel)
  expect comparison.score.is_near(0.914526, 1e-6) and boxes(comparison) == [box]
  expect comparison.regions[0].lowest_score.is_near(0.006365, 1e-6)
}

test "changes all around a panel pass, even at a threshold of 1, but don't score 1" {
  after = samples.with_block(samples.flat(200, 100, 0), chart, 255)
  comparison = compare(white(), after, each(0.98, 1.0), panel: chart)
  expect "{comparison}" == "score 0.999999, 0 regions" and comparison.score < 1.0
}

test "identical images score 1 in a panel" {
  expect compare(white(), white(), panel: rect(50, 10, 150, 5)).score == 1.0
}

test "a panel that's empty or isn't wholly inside the image is refused" {
  ignored = List.filled(each(0, 1), stamp)
  expect outcome(ignored: ignored, panel: rect(0, 10, 5, 5)) == "the panel 0x10 at (5, 5) is empty"
  expect outcome(ignored: ignored, panel: rect(10, 0, 5, 600))
    == "the panel 10x0 at (5, 600) is empty"
  expect outcome(ignored: ignored, panel: rect(51, 10, 150, 5))
    == "the panel 51x10 at (150, 5) isn't wholly inside the 200x100 image"
  expect outcome(ignored: ignored, panel: rect(1, 1, 199, 99)) == "score 1.000000, 0 regions"

  huge = 1 << 56
  outside = each(rect(10, 96, 5, 5), rect(1, 1, 200, 0), rect(huge, huge, huge, huge))
  expect compare(white(), white(), ignored: ignored, panel: outside) fails :panel_outside(_)
}

test "a panel that's wholly ignored is refused, since its test could never fail" {
  expect outcome(ignored: [chart], panel: chart)
    == "the ignored areas cover the whole panel 60x40 at (100, 20), so the test could never fail"
  expect outcome(ignored: [rect(130, 100, 0, 0), rect(70, 90, 130, 0)], panel: chart)
    == outcome(ignored: [chart], panel: chart)

  whole = whole_chart()
  expect compare(white(), white(), ignored: [whole], panel: each(chart, whole)) fails :all_ignored
}

test "one corner that's left out of the areas is enough, and is judged" {
  ((x, left), (y, top)) = (each((100, 101), (159, 100)), each((20, 21), (59, 20)))
  ignored = [rect(59, 40, left, 20), rect(60, 39, 100, top)]
  comparison = compare(white(), dotted([(x, y)]), ignored: ignored, panel: chart)
  expect comparison.regions.any(region => region.box.has(x, y))
}

test "a panel's refusals come after all the others" {
  panel = each(rect(0, 10, 5, 5), rect(51, 10, 150, 5))
  expect compare(white(), white(), 0.0, panel: panel) fails :bad_threshold(_)
  expect compare(white(), samples.flat(5, 5, 0), panel: panel) fails :sizes_differ(_)
  expect compare(white(), white(), edge_tolerance: 61, panel: panel) fails :bad_tolerance(61)
  expect compare(white(), white(), 1.0, [], 1, panel) fails :tolerance_at_threshold_1(1)
  expect compare(white(), white(), ignored: [rect(0, 1, 0, 0)], panel: panel) fails :empty_area(_)
  expect compare(white(), white(), ignored: [rect(201, 1, 0, 0)], panel: panel) fails :area_outside(
    _
  )
  expect compare(white(), white(), ignored: [whole_chart()], panel: panel) fails :all_ignored
}

test "an empty image has no room for a panel" {
  empty = samples.flat(0, 3, 0)
  expect compare(empty, empty, panel: rect(0, 3, 0, 0)) fails :empty_panel(_)
  expect compare(empty, empty, panel: rect(1, 1, 0, 0)) fails :panel_outside(_)
}

type Place = Int where 0 <= it <= 3
type Block = (Place, Place, Place, Place)

// A rectangle with these two corner pixels, so it's never empty.
fn between(block: Block) -> Rect {
  (x, y, other_x, other_y) = block
  rect((x - other_x).abs() + 1, (y - other_y).abs() + 1, min(x, other_x), min(y, other_y))
}

fn is_covered(part: Rect, ignored: [Rect]) -> Bool {
  pixels = List.filled_by(part.width * part.height, i => (i % part.width, i / part.width))
  pixels.all(((x, y)) => ignored.any(area => area.has(part.left + x, part.top + y)))
}

test "however the areas lie, a panel gets the first refusal that applies" (
  blocks: List<Block>,
  panel_block: Block,
) {
  (picture, ignored) = (samples.flat(4, 4, 255), blocks.map(block => between(block)))
  inside = between(panel_block)
  panel = each(inside, Rect { ..inside, width: 0 }, Rect { ..inside, height: 5 })
  if is_covered(samples.whole(picture), ignored) {
    expect compare(picture, picture, ignored: ignored, panel: panel) fails :all_ignored
  } else if panel.width == 0 {
    expect compare(picture, picture, ignored: ignored, panel: panel) fails :empty_panel(_)
  } else if panel.height == 5 {
    expect compare(picture, picture, ignored: ignored, panel: panel) fails :panel_outside(_)
  } else if is_covered(panel, ignored) {
    expect compare(picture, picture, ignored: ignored, panel: panel) fails :panel_ignored(_)
  } else {
    expect compare(picture, picture, ignored: ignored, panel: panel).score == 1.0
  }
}

type Length = Int where 1 <= it <= 80
type Count = Int where 0 <= it <= 6
type Tolerance = Int where 0 <= it <= 60

test "a panel gets the plain version's answer, and the same regions whatever is around it" (
  size: (Length, Length),
  texture: Texture,
  counts: (Count, Count, Count),
  tolerance: Tolerance,
  seed: u16,
) {
  background = samples.textured(size.0, size.1, texture, seed)
  before = samples.with_rectangles(background, counts.0, Int(seed) + 1)
  after = samples.speckled(samples.drifted(before, Int(seed) + 2), 4 * counts.1, Int(seed) + 3)
  panel = samples.any_panel(before, Int(seed) + 4)
  ignored = samples.areas(before, counts.2 / 2, Int(seed) + 5, panel)
  expect agreement.holds(before, after, 0.98, ignored, tolerance, panel)

  (on_white, on_black) = (surrounded(before, panel, 255), surrounded(after, panel, 0))
  expect compare(on_white, on_black, 0.98, ignored, tolerance, panel).regions
    == compare(before, after, 0.98, ignored, tolerance, panel).regions
  expect compare(before, after, 0.98, ignored, tolerance, samples.whole(before))
    == compare(before, after, 0.98, ignored, tolerance)
}

// The picture with this level everywhere outside the panel.
fn surrounded(picture: Image, panel: Rect, level: u8) -> Image {
  samples.from_pixels(picture.width, picture.height, (x, y) => {
    if panel.has(x, y) { picture.pixels[y * picture.width + x] } else { level }
  })
}
