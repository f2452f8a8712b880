import ./tests/plain
import ./tests/samples { Texture }

type Width = Int where 1 <= it <= 40
type Height = Int where 1 <= it <= 20

test "identical images get a perfect score" {
  picture = samples.textured(each(0, 1, 7, 33), each(0, 1, 8, 20), each(Texture.all), 1)
  expect compare(picture, picture) == Comparison { score: 1.0 }
}

test "scores that were worked out by hand" {
  // With no variance, only brightness counts: (2 * 100 * 110 + 6.5025) / (100^2 + 110^2 + 6.5025).
  expect compare(samples.flat(9, 9, 100), samples.flat(9, 9, 110)).score.is_near(0.995476, 1e-6)

  // With equal means, only structure counts: (58.5225 - 2 * 127.5^2) / (58.5225 + 2 * 127.5^2).
  swapped = compare(Image.new(2, 1, [0, 255]), Image.new(2, 1, [255, 0]))
  expect swapped.score.is_near(-0.996406, 1e-6)
}

test "the overall score is the plain version's, to within rounding" (
  width: Width,
  height: Height,
  textures: (Texture, Texture),
  seed: u16,
) {
  before = samples.textured(width, height, textures.0, seed)
  after = samples.textured(width, height, textures.1, Int(seed) + 1)
  expected = plain.overall_score(plain.scored_windows(before, after))
  expect (compare(before, after).score - expected).abs() <= plain.rounding
}

test "images of different sizes are refused, even with the same pixels" {
  expect compare(samples.flat(4, 6, 0), samples.flat(4, 7, 0)) fails :sizes_differ(_)
  expect compare(samples.flat(4, 6, 0), samples.flat(5, 6, 0)) fails :sizes_differ(_)

  message = "{compare(samples.flat(4, 6, 0), samples.flat(6, 4, 0)).score}" catch e { "{e}" }
  expect message == "the image was 4x6, and is now 6x4"
}
