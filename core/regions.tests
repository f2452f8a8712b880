import random
import /tests/plain { ScoredWindow }

// The regions of a 100x100 image in which just the windows at these places are flagged.
fn boxes_of(places: [(Int, Int)]) -> List<Rect> {
  var flagged = Flagged.new(Grid.new(100, 100), 0.5)
  for top in 0..93 {
    scores = List.filled_by(96, left => if places.has((left, top)) { F32(0) } else { F32(1) })
    flagged.add_row(scores, 0, top)
  }

  flagged.into_regions().map(region => region.box)
}

test "windows that touch, even at a corner, share a box" {
  expect boxes_of([(20, 20), (28, 20)]) == [Rect { left: 20, top: 20, width: 16, height: 8 }]
  expect boxes_of([(20, 20), (20, 28)]) == [Rect { left: 20, top: 20, width: 8, height: 16 }]
  expect boxes_of([(20, 20), (28, 28)]) == [Rect { left: 20, top: 20, width: 16, height: 16 }]
  expect boxes_of([(20, 20), (12, 28)]) == [Rect { left: 12, top: 20, width: 16, height: 16 }]
}

test "windows with a pixel between them don't" {
  expect boxes_of([(20, 20), each((29, 20), (20, 29), (29, 28), (11, 28), (28, 29))]).size == 2
}

test "the arms of a U are joined by its base" {
  expect boxes_of([(0, 0), (16, 0), (8, 8)]) == [Rect { left: 0, top: 0, width: 24, height: 16 }]
}

test "a change inside another's box keeps its own, if they don't touch" {
  diagonal = List.filled_by(6, i => (8 * i, 8 * i))
  expect boxes_of(diagonal + [(36, 4)]) == [
    Rect { left: 0, top: 0, width: 48, height: 48 },
    Rect { left: 36, top: 4, width: 8, height: 8 },
  ]
}

type Length = Int where 1 <= it <= 70
type Rarity = Int where 1 <= it <= 200

test "regions are the plain version's" (width: Length, height: Length, rarity: Rarity, seed: u16) {
  var rng = random.new(seed)
  scored = plain.windows(width, height).map(window => {
    ScoredWindow {
      window,
      score: if rng.below(rarity) == 0 { F64(rng.below(8)) / 8.0 } else { 1.0 },
    }
  })

  grid = Grid.new(width, height)
  var flagged = Flagged.new(grid, 0.75)
  for top in 0..grid.down {
    var scores = scored[top * grid.across..][..grid.across].map(each => F32(each.score))
    scores.grow_to(grid.across.round_up(8), 1.0)
    flagged.add_row(scores, 0, top)
  }

  expect flagged.into_regions() == plain.regions(scored, 0.75)
}
