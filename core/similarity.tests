import /tests/plain
import /tests/samples { Texture }
import /tests/vector_sums
import ./image { Grid, Image }

type Width = Int where 1 <= it <= 40
type Height = Int where 1 <= it <= 12

// The score of each window, in reading order.
fn window_scores(before: Image, after: Image) -> List<F32> {
  grid = Grid.new(before.width, before.height)
  area = i32(grid.window_width * grid.window_height)
  var found = List<F32>.filled(grid.across * grid.down, 0.0)
  vector_sums.each_window(before, after, samples.whole(before), (window, row, lane) => {
    found[window.top * grid.across + window.left] = scores(row, area)[lane]
  })

  found
}

test "each window's score is the plain version's, to within rounding" (
  width: Width,
  height: Height,
  textures: (Texture, Texture),
  seed: u16,
) {
  before = samples.textured(width, height, textures.0, seed)
  after = samples.textured(width, height, textures.1, Int(seed) + 1)
  scores = window_scores(before, after)
  expected = plain.scored_windows(before, after)
  expect scores.size == expected.size
  for i, score in scores {
    expect (F64(score) - expected[i].score).abs() <= plain.rounding
  }
}

test "equal windows score exactly 1" (width: Width, height: Height, texture: Texture, seed: u16) {
  picture = samples.textured(width, height, texture, seed)
  expect window_scores(picture, picture).all(score => score == 1.0)
}

test "the cutoff is the least F32 that isn't below the threshold" {
  threshold = each(-1.0, -0.98, -1e-60, -0.0, 0.0, 1e-60, 0.5, 0.98, 0.99, 1.0 - 1e-12, 1.0)
  cutoff = Cutoff.new(threshold).score
  expect F64(cutoff.nextafter(-2.0)) < threshold <= F64(cutoff)
}
