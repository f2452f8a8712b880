import /tests/samples { Texture }
import /tests/vector_sums
import ./image { Rect }

type Width = Int where 1 <= it <= 70
type Height = Int where 1 <= it <= 20

test "window sums equal the plain version's" (
  width: Width,
  height: Height,
  textures: (Texture, Texture),
  seed: u16,
) {
  before = samples.textured(width, height, textures.0, seed)
  after = samples.textured(width, height, textures.1, Int(seed) + 1)
  expect vector_sums.agree(before, after, samples.whole(before))
}

test "window sums equal the plain version's at every width, so wherever a vector ends" {
  for width in 1..=50 {
    for height in [1, 7, 8, 10] {
      before = samples.textured(width, height, :noise, 1)
      after = samples.textured(width, height, :noise, 2)
      expect vector_sums.agree(before, after, samples.whole(before))
    }
  }
}

test "the largest sums, and those after the largest steps between rows, equal the plain version's" {
  white = samples.flat(40, 30, 255)
  stripes = samples.from_pixels(40, 30, (_, y) => if y / 8 % 2 == 0 { 255 } else { 0 })
  inverse = samples.from_pixels(40, 30, (_, y) => if y / 8 % 2 == 0 { 0 } else { 255 })
  expect vector_sums.agree(white, white, samples.whole(white))
  expect vector_sums.agree(stripes, inverse, samples.whole(stripes))
}

test "window sums equal the plain version's in a part of the images" {
  before = samples.textured(50, 20, :noise, 1)
  after = samples.textured(50, 20, :noise, 2)
  area = Rect { left: each(0, 3, 17), top: each(0, 5), width: each(8, 33), height: each(8, 15) }
  expect vector_sums.agree(before, after, area)
}
