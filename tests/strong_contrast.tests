import chartdiff { Image, compare }
import random
import ./helpers { boxes, negative, rect, stamp, white }
import ./samples { Texture }

test "a tick that vanishes between a black axis and the image's foot is boxed, in either theme" {
  after = samples.with_block(white(), rect(200, 2, 0, 94), 0)
  before = samples.with_block(after, rect(1, 4, 100, 96), 180)
  comparison = compare(before, after)
  expect boxes(comparison) == [rect(15, 11, 93, 89)]
  expect comparison.score.is_near(0.999899, 1e-6)
  expect comparison.regions[0].lowest_score.is_near(0.911032, 1e-6)
  expect compare(negative(before), negative(after)) == comparison

  tolerant = compare(before, after, edge_tolerance: 50)
  expect boxes(tolerant) == [rect(15, 10, 93, 90)] and tolerant.excused_count == 8
  expect not compare(before, after, 0.9).has_changed()
}

test "a speck above an ignored black stamp is boxed" {
  before = samples.with_block(white(), stamp, 0)
  comparison = compare(before, samples.with_pixel(before, 170, 2, 80), ignored: [stamp])
  expect boxes(comparison) == [rect(15, 10, 163, 0)]
  expect comparison.score.is_near(0.999843, 1e-6)
  expect comparison.regions[0].lowest_score.is_near(0.882674, 1e-6)
}

// Black hatching, with a line of this level behind it.
fn hatched(line_level: u8) -> Image {
  samples.from_pixels(200, 100, (x, y) => {
    if (x + y) % 4 == 0 { 0 } else if y == 50 { line_level } else { 255 }
  })
}

test "a new line behind hatching is boxed" {
  comparison = compare(hatched(255), hatched(200))
  expect boxes(comparison) == [rect(200, 15, 0, 43)]
  expect comparison.score.is_near(0.993718, 1e-6)
  expect comparison.regions[0].lowest_score.is_near(0.926976, 1e-6)
}

test "one pixel of a checkerboard may move by 68 levels but not by 69, as the README says" {
  checks = negative(samples.checks(200, 100))
  flagged = compare(checks, samples.with_pixel(checks, 120, 50, 69))
  expect boxes(flagged) == [rect(15, 15, 113, 43)]
  expect flagged.score.is_near(0.999928, 1e-6)
  expect flagged.regions[0].lowest_score.is_near(0.979754, 1e-6)

  passed = compare(checks, samples.with_pixel(checks, 120, 50, 68))
  expect passed.score.is_near(0.999930, 1e-6) and not passed.has_changed()
}

type Length = Int where 1 <= it <= 40
type Count = Int where 0 <= it <= 6
type Step = Int where 69 <= it <= 255

test "a pixel that moves by 69 levels or more is boxed, whatever surrounds it" (
  size: (Length, Length),
  texture: Texture,
  counts: (Count, Count),
  step: Step,
  seed: u16,
) {
  background = samples.textured(size.0, size.1, texture, seed)
  picture = samples.with_rectangles(background, counts.0, Int(seed) + 1)
  panel = each(none, some(samples.any_panel(picture, Int(seed) + 2)))
  ignored = samples.areas(picture, counts.1 / 2, Int(seed) + 3, panel)

  var rng = random.new(Int(seed) + 4)
  judged = panel else samples.whole(picture)
  (x, y) = (judged.left + rng.below(judged.width), judged.top + rng.below(judged.height))
  level = rng.below(256 - step)
  darker = samples.with_pixel(picture, x, y, u8(level))
  lighter = samples.with_pixel(picture, x, y, u8(level + step))
  (before, after) = each((darker, lighter), (lighter, darker))

  found = boxes(compare(before, after, ignored: ignored, panel: panel))
  expect found.any(box => box.has(x, y)) == not ignored.any(area => area.has(x, y))
}
