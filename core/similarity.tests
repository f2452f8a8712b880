import /tests/plain
import /tests/samples { Texture }
import ./image { Image, Rect }

type Width = Int where 1 <= it <= 40
type Height = Int where 1 <= it <= 12

// The score of each window, in reading order.
fn window_scores(before: Image, after: Image) -> List<F32> {
  grid = Grid.new(before.width, before.height)
  whole = Rect { left: 0, top: 0, width: before.width, height: before.height }
  var found = List<F32>(), scores = List<F32>.filled(before.width.round_up(lanes), 0.0)
  sums.each_row(before, after, whole, (_, row) => {
    _ = score_row(row, grid, edit scores)
    found.extend(scores[..grid.across])
  })

  found
}

test "each window's score is the textbook's, to within rounding" (
  width: Width,
  height: Height,
  textures: (Texture, Texture),
  seed: u16,
) {
  before = samples.textured(width, height, textures.0, seed)
  after = samples.textured(width, height, textures.1, Int(seed) + 1)
  scores = window_scores(before, after)
  expected = plain.scored_windows(before, after)
  expect scores.size == expected.size
  for i, score in scores {
    expect (F64(score) - expected[i].score).abs() <= plain.rounding
  }
}

test "equal windows score exactly 1" (width: Width, height: Height, texture: Texture, seed: u16) {
  picture = samples.textured(width, height, texture, seed)
  expect window_scores(picture, picture).all(score => score == 1.0)
}
