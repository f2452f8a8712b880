import chartdiff { Image, compare }
import random
import ./helpers { boxes, checkerboard, negative, rect, stamp, white }
import ./samples { Texture }

test "a tick that vanishes between a black axis and the image's foot is boxed, in either theme" {
  after = samples.with_block(white(), rect(200, 2, 0, 94), 0)
  before = samples.with_block(after, rect(1, 4, 100, 96), 180)
  comparison = compare(before, after)
  expect boxes(comparison) == [rect(15, 11, 93, 89)]
  expect comparison.score.is_near(0.999899, 1e-6)
  expect comparison.regions[0].lowest_score.is_near(0.911032, 1e-6)
  expect compare(negative(before), negative(after)) == comparison

  tolerant = compare(before, after, edge_tolerance: 50)
  expect boxes(tolerant) == [rect(15, 10, 93, 90)] and tolerant.excused_count == 8
  expect not compare(before, after, 0.9).has_changed()
}

test "a speck above an ignored black stamp is boxed" {
  before = samples.with_block(white(), stamp, 0)
  comparison = compare(before, samples.with_pixel(before, 170, 2, 80), ignored: [stamp])
  expect boxes(comparison) == [rect(15, 10, 163, 0)]
  expect comparison.score.is_near(0.999843, 1e-6)
  expect comparison.regions[0].lowest_score.is_near(0.882674, 1e-6)
}

// Black hatching, with a line of this level behind it.
fn hatched(line_level: u8) -> Image {
  samples.from_pixels(200, 100, (x, y) => {
    if (x + y) % 4 == 0 { 0 } else if y == 50 { line_level } else { 255 }
  })
}

test "a new line behind hatching is boxed" {
  comparison = compare(hatched(255), hatched(200))
  expect boxes(comparison) == [rect(200, 15, 0, 43)]
  expect comparison.score.is_near(0.993718, 1e-6)
  expect comparison.regions[0].lowest_score.is_near(0.926976, 1e-6)
}

test "one pixel of a checkerboard may move by 68 levels but not by 69, as the README says" {
  checks = checkerboard()
  flagged = compare(checks, samples.with_pixel(checks, 120, 50, 69))
  expect boxes(flagged) == [rect(15, 15, 113, 43)]
  expect flagged.score.is_near(0.999928, 1e-6)
  expect flagged.regions[0].lowest_score.is_near(0.979754, 1e-6)

  passed = compare(checks, samples.with_pixel(checks, 120, 50, 68))
  expect passed.score.is_near(0.999930, 1e-6) and not passed.has_changed()
}

test "at a tolerance of 50, one pixel of a checkerboard may move by 129 levels but not by 130" {
  checks = checkerboard()
  expect "{compare(checks, samples.with_pixel(checks, 120, 50, 129), edge_tolerance: 50)}"
    == "score 0.999759, 0 regions, 64 windows excused"
  expect "{compare(checks, samples.with_pixel(checks, 120, 50, 130), edge_tolerance: 50)}"
    == "score 0.999756, 1 region\n  15x15 at (113, 43), lowest score 0.931"
}

test "beside an ignored area, one pixel of a checkerboard may move by 68 levels but not by 69" {
  (before, block) = (checkerboard(), rect(20, 20, 121, 40))
  painted = samples.with_block(before, block, 128)
  passed = compare(before, samples.with_pixel(painted, 120, 50, 68), ignored: [block])
  expect passed.score.is_near(0.999930, 1e-6) and not passed.has_changed()

  flagged = compare(before, samples.with_pixel(painted, 120, 50, 69), ignored: [block])
  expect flagged.score.is_near(0.999928, 1e-6) and boxes(flagged) == [rect(15, 15, 113, 43)]
  expect flagged.regions[0].lowest_score.is_near(0.979754, 1e-6)
}

test "in a 4x4 panel, one pixel of a checkerboard may move by 34 levels but not by 35" {
  (checks, panel) = (checkerboard(), rect(4, 4, 118, 48))
  passed = compare(checks, samples.with_pixel(checks, 120, 50, 34), panel: panel)
  expect passed.score.is_near(0.980325, 1e-6) and not passed.has_changed()

  flagged = compare(checks, samples.with_pixel(checks, 120, 50, 35), panel: panel)
  expect flagged.score.is_near(0.979176, 1e-6) and boxes(flagged) == [panel]
}

type Length = Int where 1 <= it <= 40
type Count = Int where 0 <= it <= 6
type Step = Int where 69 <= it <= 255

test "a pixel that moves by 69 levels or more is boxed, whatever surrounds it" (
  size: (Length, Length),
  texture: Texture,
  counts: (Count, Count),
  step: Step,
  seed: u16,
) {
  background = samples.textured(size.0, size.1, texture, seed)
  picture = samples.with_rectangles(background, counts.0, Int(seed) + 1)
  panel = each(none, some(samples.any_panel(picture, Int(seed) + 2)))
  ignored = samples.areas(picture, counts.1 / 2, Int(seed) + 3, panel)

  var rng = random.new(Int(seed) + 4)
  judged = panel else samples.whole(picture)
  (x, y) = (judged.left + rng.below(judged.width), judged.top + rng.below(judged.height))
  level = rng.below(256 - step)
  darker = samples.with_pixel(picture, x, y, u8(level))
  lighter = samples.with_pixel(picture, x, y, u8(level + step))
  (before, after) = each((darker, lighter), (lighter, darker))

  found = boxes(compare(before, after, ignored: ignored, panel: panel))
  expect found.any(box => box.has(x, y)) == not ignored.any(area => area.has(x, y))
}
