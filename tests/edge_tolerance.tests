import chartdiff { Image, Rect, compare }
import ./agreement
import ./helpers { boxes, line, negative, outcome, stamp, white }
import ./samples { Texture }

test "a line that drifts by a quarter of a pixel is excused from 33 on, in either theme" {
  (before, after, tolerance) = (line([0]), line([64, 191]), each(0, 32, 33, 50))
  comparison = compare(before, after, edge_tolerance: tolerance)
  expect "{comparison}"
    == if tolerance < 33 {
      "score 0.986729, 1 region\n  16x100 at (93, 0), lowest score 0.113"
    } else {
      "score 0.986729, 0 regions, 837 windows excused"
    }

  expect compare(negative(before), negative(after), edge_tolerance: tolerance) == comparison
}

test "a line that moves by a whole pixel isn't excused" {
  comparison = compare(line([0]), line([255, 0]), edge_tolerance: 60)
  expect boxes(comparison) == [Rect { left: 93, top: 0, width: 16, height: 100 }]
  expect comparison.excused_count == 0
}

test "a dot beside an ignored area is found at any tolerance" {
  (stamped, tolerance) = (samples.with_block(white(), stamp, 0), each(0, 60))
  (black, faint) =
    (samples.with_pixel(stamped, 149, 10, 0), samples.with_pixel(stamped, 149, 10, 247))
  expect "{compare(white(), black, ignored: [stamp], edge_tolerance: tolerance)}"
    == "score 0.996630, 1 region\n  15x15 at (142, 3), lowest score 0.055"

  passed = compare(white(), faint, ignored: [stamp], edge_tolerance: tolerance)
  expect passed.score.is_near(0.999941, 1e-6) and not passed.has_changed()
}

test "excused windows don't widen a dot's box" {
  after = samples.with_pixel(samples.with_block(line([64, 191]), stamp, 0), 104, 50, 0)
  expect "{compare(line([0]), after, ignored: [stamp], edge_tolerance: 50)}"
    == "score 0.985182, 1 region, 797 windows excused\n  15x15 at (97, 43), lowest score 0.039"
}

test "excused windows don't join two regions, or lower their scores" {
  after = samples.with_pixel(samples.with_pixel(line([64, 191]), 87, 20, 235), 87, 60, 235)
  comparison = compare(line([0]), after, edge_tolerance: 50)
  expect compare(line([0]), after).regions.size == 1 and comparison.excused_count == 837
  expect boxes(comparison) == [13, 53].map(top => Rect { left: 80, top, width: 15, height: 15 })
  expect comparison.regions.all(region => region.lowest_score.is_near(0.904848, 1e-6))
}

test "a window whose mean moves by 9 levels isn't excused" {
  before = samples.with_block(white(), Rect { left: 0, top: 0, width: 100, height: 100 }, 0)
  column = Rect { left: 100, top: 0, width: 1, height: 100 }
  passed = compare(before, samples.with_block(before, column, 184), edge_tolerance: 50)
  expect not passed.has_changed() and passed.excused_count == 744

  flagged = compare(before, samples.with_block(before, column, 183), edge_tolerance: 50)
  expect boxes(flagged) == [Rect { left: 93, top: 0, width: 15, height: 100 }]
  expect flagged.regions[0].lowest_score.is_near(0.091499, 1e-6) and flagged.excused_count == 0
}

test "a new dot had no contrast before, so it isn't excused" {
  comparison = compare(white(), samples.with_pixel(white(), 120, 50, 235), edge_tolerance: 60)
  expect boxes(comparison) == [Rect { left: 113, top: 43, width: 15, height: 15 }]
  expect comparison.regions[0].lowest_score.is_near(0.904848, 1e-6)
    and comparison.excused_count == 0
}

test "a pixel may move by exactly its allowance" {
  before = Image.new(2, 1, [0, 200])
  passed = compare(before, Image.new(2, 1, [52, 152]), edge_tolerance: 50)
  expect passed.score.is_near(0.589777, 1e-6) and not passed.has_changed()
  expect "{passed}".ends_with(", 1 window excused")

  flagged = compare(before, Image.new(2, 1, [53, 152]), edge_tolerance: 50)
  expect flagged.score.is_near(0.584748, 1e-6)
  expect boxes(flagged) == [Rect { left: 0, top: 0, width: 2, height: 1 }]
}

test "a tolerance of 0 doesn't even allow the 2 levels that any other does" {
  paler = samples.flat(200, 100, 253)
  expect compare(white(), paler, 0.9999, edge_tolerance: 0).has_changed()
  expect "{compare(white(), paler, 0.9999, edge_tolerance: 1)}"
    == "score 0.998890, 0 regions, 17,949 windows excused"
}

test "a tolerance of 50 can hide a thin line's new shade, as the README says" {
  expect compare(line([0]), line([64])).has_changed()
  expect not compare(line([0]), line([64]), edge_tolerance: 50).has_changed()
}

// A 0 and an 8 in black DejaVu Serif at 9 pixels.
const zero = """
  255 255 241 231 255 255
  255 172 114 146 124 255
  254  45 251 255  66 227
  233  49 255 255 103 179
  224  54 255 255 110 168
  248  39 255 255  87 199
  255  93 209 239  61 253
  255 246 144 139 226 255
  """

const eight = """
  255 255 231 221 255 255
  255 124 129 161  80 253
  255  31 254 255  58 227
  255 129 149 177  92 253
  255 113 157 176  91 245
  231  46 255 255 101 172
  249  39 239 252  62 211
  255 214 133 137 188 255
  """

fn labeled(digit: Str) -> Image {
  levels = digit.words().map(word => u8(word.to_int() else panic("a level is a number")))
  place = Rect { left: 100, top: 50, width: 6, height: 8 }
  samples.from_pixels(200, 100, (x, y) => {
    if place.has(x, y) { levels[(y - place.top) * place.width + x - place.left] } else { 255 }
  })
}

test "a tolerance of 50 can hide a wrong digit that's found with none, as the README says" {
  (before, after) = (labeled(zero), labeled(eight))
  hidden = compare(before, after, edge_tolerance: 50)
  expect hidden.score.is_near(0.998624, 1e-6) and hidden.excused_count == 177
  expect not hidden.has_changed() and compare(before, after).has_changed()

  found = compare(before, after, edge_tolerance: 49)
  expect boxes(found) == [Rect { left: 95, top: 46, width: 15, height: 15 }]
  expect found.regions[0].lowest_score.is_near(0.763966, 1e-6)
}

// A white image with an antialiased bar, whose place and size are in hundredths of a pixel.
fn with_bar(bar: Rect, level: u8) -> Image {
  samples.from_pixels(200, 100, (x, y) => {
    across = max(min(100 * x + 100, bar.right()) - max(100 * x, bar.left), 0)
    down = max(min(100 * y + 100, bar.bottom()) - max(100 * y, bar.top), 0)
    u8(255 - ((255 - Int(level)) * across * down + 5000) / 10_000)
  })
}

test "a tolerance of 50 fails a corner that moves 0.15 both ways, as the README says" {
  bar = Rect { left: 5000, top: 3000, width: 3000, height: 5000 }
  moved = Rect { ..bar, left: 5015, top: 3015 }
  expect compare(with_bar(bar, 0), with_bar(moved, 0), edge_tolerance: 50).has_changed()
}

test "a tolerance of 50 fails a hairline that moves 0.2, as the README says" {
  hairline = Rect { left: 9975, top: 0, width: 50, height: 10_000 }
  (before, after) = (with_bar(hairline, 0), with_bar(Rect { ..hairline, left: 9995 }, 0))
  expect before.pixels[99..101] == [191, 191] and after.pixels[99..101] == [242, 140]

  comparison = compare(before, after, edge_tolerance: 50)
  expect comparison.score.is_near(0.985855, 1e-6)
  expect boxes(comparison) == [Rect { left: 92, top: 0, width: 16, height: 100 }]
}

type Fraction = Int where 0 <= it < 100
type Thickness = Int where 100 <= it <= 1200
type Drift = Int where -25 <= it <= 25

test "a tolerance of 50 lets a straight line of any shade, a pixel or more wide, move a quarter" (
  start: Fraction,
  thickness: Thickness,
  drift: Drift,
  level: u8,
) {
  [before, after] = [0, drift].map(step => {
    with_bar(Rect { left: 5000 + start + step, top: 0, width: thickness, height: 10_000 }, level)
  }) else panic("there are two images")

  expect not compare(before, after, edge_tolerance: 50).has_changed()
}

test "a tolerance that isn't from 0 to 60 is refused, and so is any at a threshold of 1" {
  tolerance = each(-1, 61, Int.min_value(), Int.max_value())
  expect outcome(0.98, tolerance: tolerance)
    == "the edge tolerance is {tolerance}, but has to be from 0 to 60"
  expect outcome(1.0, tolerance: 1)
    == "the edge tolerance is 1, but has to be 0 at a threshold of 1, which flags every difference"
  expect outcome(1.0.nextafter(0.0), tolerance: 60) == "score 1.000000, 0 regions"
}

test "refusals come in order, even for empty images" {
  (picture, other) = (samples.flat(each(0, 4), 4, 0), samples.flat(5, 5, 0))
  expect compare(picture, other, 0.0, [stamp], 61) fails :bad_threshold(_)
  expect compare(picture, other, 1.0, [stamp], 61) fails :sizes_differ(_)
  expect compare(picture, picture, 1.0, [stamp], 61) fails :bad_tolerance(61)
  expect compare(picture, picture, 1.0, [stamp], 60) fails :tolerance_at_threshold_1(60)
  expect compare(picture, picture, 0.98, [stamp], 60) fails :area_outside(_)
}

type Length = Int where 1 <= it <= 80
type Count = Int where 0 <= it <= 6
type Percent = Int where 10 <= it <= 99
type Tolerance = Int where 1 <= it <= 60

test "a chart that drifts gets the plain version's answer, in either theme" (
  size: (Length, Length),
  texture: Texture,
  counts: (Count, Count, Count),
  percent: Percent,
  tolerance: Tolerance,
  seed: u16,
) {
  background = samples.textured(size.0, size.1, texture, seed)
  before = samples.with_rectangles(background, counts.0, Int(seed) + 1)
  after = samples.speckled(samples.drifted(before, Int(seed) + 2), counts.1, Int(seed) + 3)
  (threshold, ignored) = (F64(percent) / 100.0, samples.areas(before, counts.2 / 2, Int(seed) + 4))
  expect agreement.holds(before, after, threshold, ignored, tolerance)
  expect compare(negative(before), negative(after), threshold, ignored, tolerance)
    == compare(before, after, threshold, ignored, tolerance)
}

test "alike windows, of which just some have an edge beside them, get the plain version's answer" {
  // A line changes shade all along, but has a dark neighbor only for a part of the way.
  (is_upright, at, side) = (each(false, true), each(15, 16, 56, 57, 63, 64), each(-1, 1))
  [before, after] = [u8(250), u8(220)].map(level => {
    samples.from_pixels(100, 100, (x, y) => {
      (across, along) = if is_upright { (x, y) } else { (y, x) }
      if across == at { level } else if across == at + side and 20 <= along < 70 { 0 } else { 255 }
    })
  }) else panic("there are two images")

  expect compare(before, after, edge_tolerance: 50).excused_count > 0
  expect agreement.holds(before, after, chartdiff.default_threshold, [], 50)
}
