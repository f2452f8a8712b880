import random
import /tests/plain { ScoredWindow }
import ./image { Rect }

// The regions of the windows that score less than 0.75.
fn regions_of(grid: Grid, score_at: fn(Int, Int) -> F32) -> List<Region> {
  var found = Regions.new()
  for number in 0..grid.band_count() {
    band = grid.band(number)
    var flagged = Flagged.new(band), last = LastSlab.new()
    for left in 0..grid.across by 8 {
      var slab: Slab = [0; 8], lowest = [F32(1); 64]
      for y in 0..band.rows {
        for x in left..min(left + 8, grid.across) {
          score = score_at(x, band.top + y)
          if score < 0.75 { slab[x - left] |= rows.only(y) }
          lowest[y] = min(lowest[y], score)
        }
      }

      flagged.add_slab(edit last, left, slab, 1, set => {
        var least = F32(1)
        rows.each_in(set, y => { least = min(least, lowest[y]) })
        least
      })
    }

    found.add_band(flagged)
  }

  found.groups.regions(grid)
}

// The regions of a 100x100 image in which just the windows at these places are flagged.
fn boxes_of(places: [(Int, Int)]) -> List<Rect> {
  found = regions_of(Grid.new(100, 100), (x, y) => if places.has((x, y)) { 0.0 } else { 1.0 })
  found.map(region => region.box)
}

test "windows that touch, even at a corner, share a box" {
  expect boxes_of([(20, 20), (28, 20)]) == [Rect { left: 20, top: 20, width: 16, height: 8 }]
  expect boxes_of([(20, 20), (20, 28)]) == [Rect { left: 20, top: 20, width: 8, height: 16 }]
  expect boxes_of([(20, 20), (28, 28)]) == [Rect { left: 20, top: 20, width: 16, height: 16 }]
  expect boxes_of([(20, 20), (12, 28)]) == [Rect { left: 12, top: 20, width: 16, height: 16 }]
}

test "windows with a pixel between them don't share a box" {
  expect boxes_of([(20, 20), each((29, 20), (20, 29), (29, 28), (11, 28), (28, 29))]).size == 2
}

test "windows on either side of the seam between two bands share a box just if they touch" {
  grid = Grid.new(32, 100)
  seam = grid.band(1).top
  above = (each(8, 11, 15), seam - each(1, 4, 8))
  below = (above.0 + each(-9, -8, 0, 8, 9), above.1 + each(8, 9))
  if below.0 < 0 { return }

  found = regions_of(grid, (x, y) => if (x, y) == above or (x, y) == below { 0.0 } else { 1.0 })
  is_touching = (below.0 - above.0).abs() <= 8 and below.1 - above.1 <= 8
  expect found.size == if is_touching { 1 } else { 2 }
}

// Copies of a slab side by side, each with one flagged window.
data Run { first_slab: Size, copies: Size, column: Size }

fn Run.columns(self) -> List<Int> {
  List.filled_by(@copies, i => (@first_slab + i) * 8 + @column)
}

fn Run.flagged(self, band: Band, row: Int) -> Flagged {
  var flagged = Flagged.new(band), last = LastSlab.new(), slab: Slab = [0; 8]
  slab[@column] = rows.only(row)
  flagged.add_slab(edit last, @first_slab * 8, slab, @copies, _ => 0.0)
  flagged
}

test "runs of copied slabs in two bands share a box just if they touch, wherever they meet" {
  grid = Grid.new(100, 100)
  upper = Run { first_slab: 4, copies: each(1, 3), column: each(0, 3, 7) }
  lower = Run { first_slab: each(0..9), copies: each(1, 3), column: each(0, 3, 7) }
  var found = Regions.new()
  found.add_band(upper.flagged(grid.band(0), grid.band(0).rows - 1))
  found.add_band(lower.flagged(grid.band(1), 0))

  is_touching = upper.columns().any(x => lower.columns().any(other => (x - other).abs() <= 8))
  expect found.groups.regions(grid).size == if is_touching { 1 } else { 2 }
}

test "regions with the same top are listed by their leftmost window on that row" {
  slope = List.filled_by(6, i => (40 - 8 * i, 8 * i))
  expect boxes_of(slope + [(8, 0)]).map(box => box.left) == [8, 0]

  cup = [(0, 0), (0, 8), (8, 16), (16, 16), (24, 16), (32, 8), (32, 0)]
  expect boxes_of(cup + [(16, 0)]).map(box => box.left) == [0, 16]
}

test "the arms of a U are joined by its base" {
  expect boxes_of([(0, 0), (16, 0), (8, 8)]) == [Rect { left: 0, top: 0, width: 24, height: 16 }]
}

test "a change inside another's box keeps its own, if they don't touch" {
  diagonal = List.filled_by(6, i => (8 * i, 8 * i))
  expect boxes_of(diagonal + [(36, 4)]) == [
    Rect { left: 0, top: 0, width: 48, height: 48 },
    Rect { left: 36, top: 4, width: 8, height: 8 },
  ]
}

type Length = Int where 1 <= it <= 70
type Rarity = Int where 1 <= it <= 200

test "regions are the plain version's" (width: Length, height: Length, rarity: Rarity, seed: u16) {
  var rng = random.new(seed)
  scored = plain.windows(width, height).map(window => {
    ScoredWindow {
      window,
      score: if rng.below(rarity) == 0 { F64(rng.below(8)) / 8.0 } else { 1.0 },
    }
  })

  grid = Grid.new(width, height)
  found = regions_of(grid, (x, y) => F32(scored[y * grid.across + x].score))
  expect found == plain.regions(scored, 0.75)
}
