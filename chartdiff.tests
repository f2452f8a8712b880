import ./core/image { Grid }
import ./tests/agreement
import ./tests/helpers { blank_chart, boxes, checkerboard, negative, rect, white, whole_chart }
import ./tests/plain
import ./tests/samples { Texture }

type Width = Int where 1 <= it <= 40
type Height = Int where 1 <= it <= 20

test "identical images get a perfect score and no regions" {
  picture = samples.textured(each(0, 1, 7, 33), each(0, 1, 8, 20), each(Texture.all), 1)
  expect compare(picture, picture, each(0.1, 0.98, 1.0)) == Comparison { score: 1.0, regions: [] }
}

test "scores that were worked out by hand" {
  // With no variance, only brightness counts: 3600 / (3600 + 10^2).
  expect compare(samples.flat(9, 9, 100), samples.flat(9, 9, 110)).score.is_near(0.972973, 1e-6)

  // With equal means, only structure counts: (58.5225 - 2 * 127.5^2) / (58.5225 + 2 * 127.5^2).
  swapped = compare(Image.new(2, 1, [0, 255]), Image.new(2, 1, [255, 0]))
  expect swapped.score.is_near(-0.996406, 1e-6)
}

test "the overall score is the plain version's, to within rounding" (
  width: Width,
  height: Height,
  textures: (Texture, Texture),
  seed: u16,
) {
  before = samples.textured(width, height, textures.0, seed)
  after = samples.textured(width, height, textures.1, Int(seed) + 1)
  expected = plain.overall_score(plain.scored_windows(before, after))
  expect (compare(before, after).score - expected).abs() <= plain.rounding
}

test "images of different sizes are refused, even with the same pixels" {
  expect compare(samples.flat(4, 6, 0), samples.flat(4, 7, 0)) fails :sizes_differ(_)
  expect compare(samples.flat(4, 6, 0), samples.flat(5, 6, 0)) fails :sizes_differ(_)

  message = "{compare(samples.flat(4, 6, 0), samples.flat(6, 4, 0)).score}" catch e { "{e}" }
  expect message == "the image was 4x6, and is now 6x4"
}

test "a refusal names the sizes or the threshold that it was given" {
  (small, large) = (samples.flat(2, 3, 0), samples.flat(4, 5, 0))
  of_sizes = "{compare(small, large)}" catch e { "{e}" }
  expect of_sizes == "the image was 2x3, and is now 4x5"

  of_threshold = "{compare(small, small, 98.0)}" catch e { "{e}" }
  expect of_threshold
    == "the threshold is 98, but has to be from 0.1 to 1, where 1 is the strictest"
}

test "empty images of different sizes are refused, but a bad threshold is refused first" {
  (before, after) = (samples.flat(0, 2, 255), samples.flat(0, 3, 255))
  of_sizes = "{compare(before, after)}" catch e { "{e}" }
  expect of_sizes == "the image was 0x2, and is now 0x3"

  of_threshold = "{compare(before, after, F64.nan())}" catch e { "{e}" }
  expect of_threshold
    == "the threshold is NaN, but has to be from 0.1 to 1, where 1 is the strictest"
}

test "a threshold that isn't a possible score is refused" {
  picture = samples.flat(9, 9, 0)
  threshold = each(1.0000001, -1.0000001, 98.0, F64.nan(), F64.infinity())
  expect compare(picture, picture, threshold) fails :bad_threshold(_)
}

test "a threshold just outside 0.1 to 1, or far below, is refused for any images" {
  (width, height) = each((200, 100), (0, 0))
  (blank, other) = (samples.flat(width, height, 255), samples.flat(width, height, each(0, 255)))
  threshold = each(0.1.nextafter(0.0), 0.0999, 0.05, 0.0, -1.0, 1.01, F64.nan())
  expect compare(blank, other, threshold) fails :bad_threshold(_)
}

expect "{Problem.bad_threshold(0.05)}"
  == "the threshold is 0.05, but has to be from 0.1 to 1, where 1 is the strictest"

test "a changed pixel gets a box around the windows that hold it" {
  blank = samples.flat(50, 40, 255)
  comparison = compare(blank, samples.with_pixel(blank, 20, 10, 0))
  expect comparison.has_changed()
  expect boxes(comparison) == [Rect { left: 13, top: 3, width: 15, height: 15 }]
}

test "a change is found at any pixel, in an image of any shape" {
  blank = samples.flat(each(1, 5, 8, 17, 24), each(1, 7, 8, 10), 255)
  for y in 0..blank.height {
    for x in 0..blank.width {
      [box] = boxes(compare(blank, samples.with_pixel(blank, x, y, 0))) else panic("not one box")
      expect box.has(x, y) and box.right() <= blank.width and box.bottom() <= blank.height
    }
  }
}

test "a score at the threshold passes, and one that's below it by any amount is flagged" {
  (before, after) = (samples.flat(8, 8, 100), samples.flat(8, 8, 110))
  score = compare(before, after, 1.0).regions[0].lowest_score
  expect not compare(before, after, score).has_changed()
  expect compare(before, after, score.nextafter(1.0)).has_changed()
}

test "a threshold of 1 flags the least difference, even in the busiest window" {
  checks = samples.checks(8, 8)
  comparison = compare(checks, samples.with_pixel(checks, each(0, 2, 4), 0, 254), 1.0)
  expect comparison.has_changed() and comparison.score < 1.0
  expect compare(samples.flat(8, 8, 255), samples.flat(8, 8, 254), 1.0).has_changed()
}

test "the least difference doesn't score 1, even in an image of billions of pixels" {
  checks = samples.checks(8, 8)
  shortfall = 1.0 - compare(checks, samples.with_pixel(checks, 0, 0, 254)).score
  expect overall_score(findings.mean_score(shortfall, 200_000 * 100_000), false) < 1.0
}

test "by default, a lone pixel may move by 8 levels on a flat background of any level" {
  for level in 0..=247 {
    dark = samples.flat(8, 8, u8(level))
    light = samples.flat(8, 8, u8(level + 8))
    expect not compare(dark, samples.with_pixel(dark, 3, 4, u8(level + 8))).has_changed()
    expect not compare(light, samples.with_pixel(light, 3, 4, u8(level))).has_changed()
  }
}

test "by default, a faint pixel passes and a flipped one is flagged, on any background" (
  texture: Texture,
  seed: u16,
  place: (u8, u8),
  level: u8,
) {
  (x, y) = (Int(place.0) % 12, Int(place.1) % 12)
  background = samples.textured(12, 12, texture, seed)
  with_level = samples.with_pixel(background, x, y, level)
  nearby = if level < 128 { level + 8 } else { level - 8 }
  expect not compare(with_level, samples.with_pixel(background, x, y, nearby)).has_changed()

  black = samples.with_pixel(background, x, y, 0)
  expect compare(black, samples.with_pixel(background, x, y, 255)).has_changed()
}

test "by default, a faint pixel can be flagged in an image that's smaller than a window" {
  black = samples.flat(100, 1, 0)
  expect not compare(black, samples.with_pixel(black, 50, 0, 3)).has_changed()

  comparison = compare(black, samples.with_pixel(black, 50, 0, 4))
  expect boxes(comparison) == [Rect { left: 43, top: 0, width: 15, height: 1 }]
  expect comparison.regions[0].lowest_score.is_near(0.970898, 1e-6)
}

// The README's table, as the largest window that each number of levels is for.
const allowances = [(1, 8), (6, 2), (13, 3), (20, 4), (29, 5), (41, 6), (55, 7), (64, 8)]

test "by default, one pixel of a small image may move as far as the README says, and no further" {
  flat = samples.flat(each(1..9), each(1..9), 100)
  (_, levels) = allowances.first_where(row => flat.pixels.size <= row.0) else panic("too large")

  // A pixel weighs most when it crosses from one side of its background to the other.
  start = 100 - levels / 2
  before = samples.with_pixel(flat, 0, 0, u8(start))
  expect not compare(before, samples.with_pixel(flat, 0, 0, u8(start + levels))).has_changed()
  expect compare(before, samples.with_pixel(flat, 0, 0, u8(start + levels + 1))).has_changed()
}

test "a white background that turns gray is flagged" {
  comparison = compare(white(), blank_chart(215))
  expect comparison.score.is_near(0.692308, 1e-6) and boxes(comparison) == [whole_chart()]
}

test "a black background that goes from 0 to 1 passes, except at a threshold of 1" {
  comparison = compare(blank_chart(0), blank_chart(1))
  expect comparison.score.is_near(0.999722, 1e-6) and not comparison.has_changed()
  expect boxes(compare(blank_chart(0), blank_chart(1), 1.0)) == [whole_chart()]
}

test "by default, a background may move by 8 levels but not by 9, whether it's dark or light" {
  (level, near, far) = each((0, 8, 9), (255, 247, 246))
  passed = compare(blank_chart(u8(level)), blank_chart(u8(near)))
  expect passed.score.is_near(0.982533, 1e-6) and not passed.has_changed()

  flagged = compare(blank_chart(u8(level)), blank_chart(u8(far)))
  expect flagged.score.is_near(0.977995, 1e-6) and boxes(flagged) == [whole_chart()]
}

const bar = Rect { left: 80, top: 40, width: 40, height: 60 }

fn bar_chart(background: u8, level: u8) -> Image {
  samples.from_pixels(200, 100, (x, y) => if bar.has(x, y) { level } else { background })
}

test "a bar in another series' shade is flagged, in a light theme and in a dark one" {
  (before, after) =
    each((bar_chart(255, 110), bar_chart(255, 130)), (bar_chart(0, 145), bar_chart(0, 125)))
  comparison = compare(before, after)
  expect comparison.score.is_near(0.987286, 1e-6)
  expect boxes(comparison) == [Rect { left: 74, top: 34, width: 52, height: 66 }]
  expect comparison.regions[0].lowest_score.is_near(0.9, 1e-6)
  expect not compare(before, after, 0.85).has_changed()
}

test "by default, a bar's shade may drift by 8 levels but not by 9" {
  before = bar_chart(255, 110)
  expect not compare(before, bar_chart(255, each(102, 118))).has_changed()
  expect compare(before, bar_chart(255, 118)).score.is_near(0.997796, 1e-6)

  comparison = compare(before, bar_chart(255, each(101, 119)))
  expect boxes(comparison) == [bar] and comparison.regions[0].lowest_score.is_near(0.977995, 1e-6)
}

test "by default, a wash over any picture passes up to 8 levels, and is boxed whole from 9" (
  size: (Width, Height),
  texture: Texture,
  seed: u16,
) {
  step = each(1, 8, 9, 40)
  picture = samples.textured(size.0, size.1, texture, seed)
  dark = samples.with_levels(picture, level => u8(min(Int(level), 255 - step)))
  light = samples.with_levels(dark, level => level + u8(step))
  expected: List<Rect> = if step <= 8 { [] } else { [samples.whole(picture)] }
  expect boxes(compare(dark, light)) == expected and boxes(compare(light, dark)) == expected
}

test "by default, a faint edge is flagged sooner, as the README says" {
  expect not compare(white(), bar_chart(255, 253)).has_changed()
  expect compare(white(), bar_chart(255, 252)).has_changed()
  expect compare(bar_chart(255, 230), bar_chart(255, 238)).has_changed()
}

test "the report on a black dot is the README's" {
  expect "{compare(white(), samples.with_pixel(white(), 120, 50, 0))}"
    == "score 0.996630, 1 region\n  15x15 at (113, 43), lowest score 0.055"
}

test "even the lowest threshold flags white that turns black" {
  comparison = compare(white(), blank_chart(0), 0.1)
  expect comparison.score.is_near(0.052459, 1e-6) and boxes(comparison) == [whole_chart()]
}

test "by default, a flipped pixel is flagged in the busiest window, at a corner" {
  checks = samples.checks(20, 20)
  expect compare(checks, samples.with_pixel(checks, 19, 19, 0)).has_changed()
}

test "the report on a chart that has changed doesn't show a perfect score" {
  blank = samples.flat(1250, 800, 255)
  expect "{compare(blank, samples.with_pixel(blank, 0, 799, 200))}"
    == "score 0.999999, 1 region\n  8x8 at (0, 792), lowest score 0.556"
}

test "the report doesn't show a flagged region as meeting the threshold" {
  blank = samples.flat(8, 8, 255)

  // This scores 0.977995.
  expect "{compare(blank, samples.flat(8, 8, 246), 0.978)}".ends_with("lowest score 0.977")
  expect "{compare(blank, samples.flat(8, 8, 254), 1.0)}".ends_with("lowest score 0.999")
}

test "a report rounds down the score that's nearest to 1, and one just below 0" {
  expect "{Comparison { score: 1.0.nextafter(0.0), regions: [] }}" == "score 0.999999, 0 regions"
  expect "{Comparison { score: -1e-9, regions: [] }}" == "score -0.000001, 0 regions"
}

test "a report lists a box that lies inside another" {
  upright = samples.with_block(white(), rect(1, 80, 20, 10), 0)
  axes = samples.with_block(upright, rect(100, 1, 20, 89), 0)
  expect "{compare(white(), samples.with_pixel(axes, 80, 30, 128))}".lines() == [
    "score 0.914837, 2 regions",
    "  114x94 at (13, 3), lowest score 0.002",
    "  15x15 at (73, 23), lowest score 0.190",
  ]
}

test "a report rounds negative scores down too" {
  expect "{compare(checkerboard(), negative(checkerboard()))}"
    == "score -0.996407, 1 region\n  200x100 at (0, 0), lowest score -0.997"
}

test "over a thousand regions are listed in reading order, and counted with a comma" {
  dotted =
    samples.from_pixels(640, 640, (x, y) => if (x % 20, y % 20) == (10, 10) { 0 } else { 255 })
  comparison = compare(samples.flat(640, 640, 255), dotted)
  expect "{comparison}".lines()[0] == "score 0.845443, 1,024 regions"
  expect boxes(comparison)
    == List.filled_by(1024, i => rect(15, 15, 3 + 20 * (i % 32), 3 + 20 * (i / 32)))
}

// Reads the overall score and each region's lowest one back from a report.
fn shown_scores(comparison: Comparison) -> List<F64> {
  "{comparison}".lines().map(line => {
    rest = line.cut_text("score ").1 else panic("each line has a score")
    rest.cut(',').0.to_float() else panic("a score is a number")
  })
}

test "a report never makes a change look smaller than it is" (
  size: (Width, Height),
  texture: Texture,
  place: (u8, u8),
  flipped_bits: u8,
  seed: u16,
) {
  before = samples.textured(size.0, size.1, texture, seed)
  (x, y) = (Int(place.0) % before.width, Int(place.1) % before.height)
  after = samples.with_pixel(before, x, y, before.pixels[y * before.width + x] ^ flipped_bits)
  comparison = compare(before, after, 1.0)
  shown = shown_scores(comparison)

  expect (shown[0] == 1.0) == (flipped_bits == 0)
  expect shown[0] <= comparison.score < shown[0] + 1e-6
  for i, region in comparison.regions {
    expect shown[i + 1] <= region.lowest_score < shown[i + 1] + 1e-3
  }

  // Someone who accepts the change can copy the lowest score into their threshold, if it's one that
  // is allowed.
  lowest = shown[1..].min() else return
  if lowest >= 0.1 {
    expect not compare(before, after, lowest).has_changed()
  } else {
    expect compare(before, after, lowest) fails :bad_threshold(_)
  }
}

type Length = Int where 1 <= it <= 80
type Count = Int where 0 <= it <= 12
type Percent = Int where 10 <= it <= 100

test "scattered changes get the plain version's score and boxes" (
  size: (Length, Length),
  texture: Texture,
  count: Count,
  percent: Percent,
  seed: u16,
) {
  before = samples.textured(size.0, size.1, texture, seed)
  after = samples.speckled(before, count, Int(seed) + 1)
  expect agreement.holds(before, after, F64(percent) / 100.0)
}

test "bars and lines, whose rows and columns repeat, get the plain version's answer" (
  size: (Length, Length),
  texture: Texture,
  counts: (Count, Count),
  percent: Percent,
  seed: u16,
) {
  background = samples.textured(size.0, size.1, texture, seed)
  before = samples.with_rectangles(background, counts.0, Int(seed) + 1)
  after = samples.with_rectangles(before, counts.1, Int(seed) + 2)
  expect agreement.holds(before, after, F64(percent) / 100.0)
}

test "changes on either side of a band that has none get the plain version's answer" {
  (blank, grid) = (samples.flat(10, 140, 255), Grid.new(10, 140))
  above = samples.with_pixel(blank, 5, grid.band(1).top - 1, 0)
  both = samples.with_pixel(above, 5, grid.band(2).top + 7, 0)
  expect agreement.holds(blank, both, default_threshold)
}

test "patterns that repeat in every strip, across two bands' seam, get the plain version's answer" {
  (period, gap) = (each(1, 8, 16), each(0, 8, 9, 15, 16))
  seam = Grid.new(90, 80).band(1).top
  blank = samples.flat(90, 80, 255)
  dotted = samples.from_pixels(90, 80, (x, y) => {
    is_upper = y == seam - 2 and x % period == 0
    is_lower = y == seam - 2 + gap and x % period == 0 and x > 40
    if is_upper or is_lower { 0 } else { 255 }
  })

  expect agreement.holds(blank, dotted, default_threshold)
}

test "faint noise gets the plain version's answer, whether or not any of it is flagged" {
  blank = samples.flat(45, 70, 253)
  expect agreement.holds(blank, samples.textured(45, 70, :faint_noise, 1), each(0.5, 0.935))

  speckled = samples.speckled(samples.flat(45, 70, 255), 2, 1)
  expect agreement.holds(samples.flat(45, 70, 254), speckled, default_threshold)
}

test "a faint change that repeats across but not down gets the plain version's answer" {
  before = samples.from_pixels(100, 30, (_, y) => u8(200 + y % 5))
  after = samples.from_pixels(100, 30, (_, y) => u8(200 + y % 5 + y % 2))
  expect agreement.holds(before, after, 0.5)
}

test "a change on either side of the seam between two bands gets the plain version's answer" {
  blank = samples.flat(20, 80, 255)
  y = Grid.new(20, 80).band(1).top + each(-2..10)
  expect agreement.holds(blank, samples.with_pixel(blank, 9, y, 0), default_threshold)
}

test "a change across the second seam, below another change, gets the plain version's answer" {
  blank = samples.flat(20, 140, 255)
  seam = Grid.new(20, 140).band(2).top
  both = samples.with_pixel(samples.with_pixel(blank, 9, 10, 0), 9, seam + 3, 0)
  expect agreement.holds(blank, both, default_threshold)
}

test "many changes, side by side in several bands, get the plain version's answer" {
  before = samples.flat(150, 110, 255)
  expect agreement.holds(before, samples.speckled(before, 25, each(0..4)), default_threshold)
}

test "a dark theme gets the boxes and the scores of a light one" (
  size: (Length, Length),
  texture: Texture,
  counts: (Count, Count, Count),
  percent: Percent,
  seed: u16,
) {
  background = samples.textured(size.0, size.1, texture, seed)
  before = samples.with_rectangles(background, counts.0, Int(seed) + 1)
  painted = samples.with_rectangles(before, counts.1, Int(seed) + 2)
  after = samples.speckled(painted, counts.2, Int(seed) + 3)
  threshold = F64(percent) / 100.0
  expect compare(negative(before), negative(after), threshold) == compare(before, after, threshold)
}
