// Scores the windows of one band, a strip at a time.

import ./changes { Changes, Plan }
import ./image { Band, Grid, Image, lanes, window_side }
import ./regions { Flagged, LastSlab, Slab }
import ./rows
import ./similarity { Area, Scores }
import ./sums { History, Padded, Strip, Sums, Walk }

pub data Scored {
  // How far the band's scores fall short of 1 in total.
  shortfall: F64,
  // Its windows that score less than the cutoff.
  flagged: Flagged,
}

// Returns none if none of the band's pixels has changed, which is the commonest case.
pub fn score(before: Image, after: Image, band: Band, cutoff: F32) -> Scored? {
  require before.width == after.width, before.height == after.height

  claim (result is none) == is_unchanged(before, after, band)

  start = band.top * before.width
  end = start + Grid.new(before.width, before.height).pixel_rows(band) * before.width
  if changes.are_same(before.pixels[start..end], after.pixels[start..end]) { return none }
  score_strips(before, after, band, cutoff)
}

// Whether the rows of pixels under the band's windows are the same in both images.
pub spec fn is_unchanged(before: Image, after: Image, band: Band) -> Bool {
  bottom = band.top + band.rows + min(before.height, window_side) - 1
  every i in band.top * before.width..bottom * before.width {
    before.pixels.get(i) == after.pixels.get(i)
  }
}

pub proof fn cover_every_pixel(before: Image, after: Image) {
  require before.width == after.width > 0, before.height == after.height > 0

  spec grid = Grid.new(before.width, before.height)

  require every number in 0..grid.band_count() { is_unchanged(before, after, grid.band(number)) }

  claim before.pixels == after.pixels

  prove every i in 0..before.pixels.size { before.pixels[i] == after.pixels[i] } by {
    y = i / before.width
    prove y < before.height
    band = grid.band(min(y, grid.down - 1) / image.max_band_rows)
    prove is_unchanged(before, after, band)
    mul_monotonic(band.top, y, before.width)
    mul_monotonic(y + 1, band.top + grid.pixel_rows(band), before.width)
  }
}

simd fn score_strips(before: Image, after: Image, band: Band, cutoff: F32) -> Scored {
  require before.width == after.width, before.height == after.height

  grid = Grid.new(before.width, before.height)
  changed = Changes.new(before, after, band)
  var scorer = Scorer {}, shortfalls = [0.0; lanes]
  var flagged = Flagged.new(band), last_slab = LastSlab.new(), number = 0
  while number < grid.strip_count() {
    plan = changed.plan(number) else {
      number += 1
      continue
    }

    // Along a level line or across a wide bar, a strip's scores do for those after it too.
    left = number * lanes
    var copies = 1
    if Strip.in_place(before, after, band, left) is some(strip) {
      while left + (copies + 1) * lanes <= grid.across and changed.plan(number + copies) == plan {
        next = Strip.in_place(before, after, band, left + copies * lanes) else break
        if not strip.is_like(next, plan.fresh_pixels) { break }
        copies += 1
      }

      scorer.score(strip, plan, window_side * window_side)
    } else {
      area = i32(grid.window_width * grid.window_height)
      scorer.score_padded(Padded.new(before, after, band, left), plan, area)
    }

    number += copies
    if left + lanes > grid.across {
      scorer.drop_lanes(grid.across - left, plan)
    } else if plan.fresh == plan.span and scorer.is_faint(cutoff) {
      for k in 0..lanes { shortfalls[k] += F64(scorer.shortfalls[k]) * F64(copies) }
      continue
    }

    tally = scorer.tally(plan, cutoff)
    for k in 0..lanes { shortfalls[k] += tally.shortfalls[k] * F64(copies) }

    // If the strip's two slabs have the same flags, they're added together with all their copies.
    is_even = tally.is_even()
    (slab_count, repeats) = if is_even { (1, 2 * copies) } else { (2 * copies, 1) }
    for i in 0..slab_count {
      slab = tally.slabs[i % 2]
      flagged.add_slab(edit last_slab, left + i * window_side, slab, repeats, set => {
        (in_left, in_right) = scorer.lowest_in(slab, set, plan)
        if is_even { lower(in_left, in_right) } else if i % 2 == 0 { in_left } else { in_right }
      })
    }
  }

  var shortfall = 0.0
  for part in shortfalls { shortfall += part }
  Scored { shortfall, flagged }
}

// What was found in each of a strip's columns.
type Tally { shortfalls: [F64; lanes] = [0.0; lanes], slabs: [Slab; 2] = [[0; window_side]; 2] }

// Whether the strip's two slabs have the same flags.
inline fn Tally.is_even(self) -> Bool {
  var differences: u32 = 0
  for k in 0..window_side {
    differences |= if @slabs[0][k] != @slabs[1][k] { u32(1) << k } else { 0 }
  }

  differences == 0
}

// Holds the scores of the strip that was scored last, by row.
type Scorer {
  history: History = [Sums {}; window_side],
  scores: [Scores; 64] = [[0.0; lanes]; 64],
  // For each column, the total of how far the scored rows fall short of 1, and their lowest score.
  shortfalls: Scores = [0.0; lanes],
  lowest: Scores = [1.0; lanes],
}

inline fn Scorer.score(edit self, strip: Strip, plan: Plan, area: Area) {
  var shortfalls: Scores = [0.0; lanes], lowest: Scores = [1.0; lanes]
  var walk = Walk.new(strip, rows.first(plan.fresh), edit @history)
  var rest = rows.without_first(plan.fresh)

  // Each pass adds the next row before it scores its own, so the scoring has nothing to wait for.
  while rest != 0 {
    (y, sums_row) = (walk.top, walk.sums(strip, @history))
    walk.move_to(rows.first(rest), strip, edit @history)
    rest = rows.without_first(rest)
    row = similarity.scores(sums_row, area)
    @scores[y] = row
    add_scores(edit shortfalls, edit lowest, row)
  }

  row = similarity.scores(walk.sums(strip, @history), area)
  @scores[walk.top] = row
  add_scores(edit shortfalls, edit lowest, row)
  (@shortfalls, @lowest) = (shortfalls, lowest)
}

inline fn add_scores(edit shortfalls: Scores, edit lowest: Scores, row: Scores) {
  for k in 0..lanes { shortfalls[k] += 1.0 - row[k] }
  for k in 0..lanes { lowest[k] = lower(row[k], lowest[k]) }
}

// Whether nothing is flagged, and the F32 totals are exact. Each shortfall is a multiple of 2^-24,
// so they are while they're under 1.
inline fn Scorer.is_faint(self, cutoff: F32) -> Bool {
  var others: u32 = 0
  for k in 0..lanes {
    others |= if (@lowest[k] < cutoff) | (@shortfalls[k] >= 1.0) { u32(1) << k } else { 0 }
  }

  others == 0
}

// This is a second copy of the loop, so that the usual one has its area as a constant.
simd fn Scorer.score_padded(edit self, padded: Padded, plan: Plan, area: Area) {
  @score(padded.strip(), plan, area)
}

// Gives a perfect score to the lanes from `count` on, which are past the image's right edge.
inline fn Scorer.drop_lanes(edit self, count: Int, plan: Plan) {
  require 0 < count < lanes

  @lowest = only_first(@lowest, count)
  rows.each_in(plan.fresh, y => { @scores[y] = only_first(@scores[y], count) })
}

inline fn only_first(row: Scores, count: Int) -> Scores {
  var kept = row
  for k in 0..lanes {
    kept[k] = if i32(k) < i32(count) { row[k] } else { 1.0 }
  }

  kept
}

inline fn Scorer.tally(self, plan: Plan, cutoff: F32) -> Tally {
  var tally = Tally {}
  plan.each_fresh((y, end) => {
    (row, count, alike) = (@scores[y], as_float[end - y], rows.only(end) - rows.only(y))
    for k in 0..lanes {
      tally.shortfalls[k] = F64(1.0 - row[k]).mul_add(count, tally.shortfalls[k])
    }

    for half in 0..2 {
      for k in 0..window_side {
        flagged_rows = tally.slabs[half][k]
        is_low = @scores[y][half * window_side + k] < cutoff
        tally.slabs[half][k] = if is_low { flagged_rows | alike } else { flagged_rows }
      }
    }
  })

  tally
}

// Loading a number into every lane is quicker than converting it.
const as_float: List<F64> = List.filled_by(64, i => F64(i))

// Returns the lowest score in these rows of the left slab and of the right. If they're all the
// flagged rows of `slab`, it counts the other rows too, which can't lower that slab's.
inline fn Scorer.lowest_in(self, slab: Slab, set: u64, plan: Plan) -> (F32, F32) {
  var flagged_rows: u64 = 0, lowest = @lowest
  for column in slab { flagged_rows |= column }
  if set != flagged_rows {
    lowest = [1.0; lanes]
    rows.each_in(set & plan.fresh, y => {
      for k in 0..lanes { lowest[k] = lower(@scores[y][k], lowest[k]) }
    })
  }

  lowest = lower_of_pairs(lower_of_pairs(lower_of_pairs(lowest, 1), 2), 4)
  (lowest[0], lowest[window_side])
}

inline fn lower_of_pairs(row: Scores, step: Int) -> Scores {
  require 0 < step < lanes

  var lowest: Scores = [0.0; lanes]
  for k in 0..lanes { lowest[k] = lower(row[k], row[k ^ step]) }
  lowest
}

// Unlike `min`, this is one instruction, since no score is NaN.
inline fn lower(a: F32, b: F32) -> F32 {
  if a < b { a } else { b }
}
