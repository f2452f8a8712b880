// Scores the windows of one band, a strip at a time.

import ./changes { Changes, Plan }
import ./edges { Tolerance }
import ./groups { Groups }
import ./image { Band, Grid, Image, lanes, max_strip_windows, window_side }
import ./model { Pair, Place, Verdicts }
import ./regions { Flagged, LastSlab, Slab }
import ./rows { Row }
import ./similarity { Area, Cutoff, Scores, lower }
import ./sums { History, Padded, Strip, Sums, Walk }

part flagging, proofs/bands

pub data Scored {
  // How far the band's scores fall short of 1 in total.
  shortfall: F64,
  // Its windows that score less than the cutoff, and aren't excused.
  flagged: Flagged,
  excused_count: Size,
}

// Whether its groups cover all the band's flagged windows, and have no needless room.
pub spec fn Scored.is_right(self, verdicts: Verdicts, band: Band) -> Bool {
  @flagged.groups.are_tight(verdicts)
    and covers_columns(@flagged.groups, verdicts, band, 0, verdicts.pair.before.width)
    // A band has no more strips than columns. This loose limit only shows that the bands' counts
    // can be added up.
    and @excused_count
      <= if verdicts.tolerance == 0 { 0 } else { max_strip_windows * verdicts.pair.before.width }
}

// Returns none if none of the band's pixels has changed, which is the commonest case.
pub fn score(
  before: Image,
  after: Image,
  band: Band,
  cutoff: Cutoff,
  tolerance: Tolerance,
) -> Scored? {
  spec pair = Pair { before, after }

  require before.width == after.width, before.height == after.height
  proved require pair.place(band, 0).is_valid()

  claim (result is none) == is_unchanged(before, after, band)
  claim if result is some(scored) { scored.is_right(cutoff.verdicts(pair, tolerance), band) }

  start = band.top * before.width
  end = start + Grid.new(before.width, before.height).pixel_rows(band) * before.width
  if changes.are_same(before.pixels[start..end], after.pixels[start..end]) { return none }
  score_strips(before, after, band, cutoff, tolerance)
}

// Whether the rows of pixels under the band's windows are the same in both images.
pub spec fn is_unchanged(before: Image, after: Image, band: Band) -> Bool {
  bottom = band.top + band.rows + min(before.height, window_side) - 1
  every i in band.top * before.width..bottom * before.width {
    before.pixels.get(i) == after.pixels.get(i)
  }
}

simd fn score_strips(
  before: Image,
  after: Image,
  band: Band,
  cutoff: Cutoff,
  tolerance: Tolerance,
) -> Scored {
  spec pair = Pair { before, after }
  spec verdicts = cutoff.verdicts(pair, tolerance)

  require before.width == after.width, before.height == after.height
  proved require pair.place(band, 0).is_valid()

  claim result.is_right(verdicts, band)

  grid = Grid.new(before.width, before.height)
  changed = Changes.new(before, after, band)
  var scorer = Scorer {}, progress = Progress.new(band), number = 0
  while number < grid.strip_count() {
    decreases grid.strip_count() - number
    invariant number <= grid.strip_count() and progress.is_right(verdicts, band, number)

    number += if changed.plan(number) is some(plan) {
      copies = scorer.score_strip(plan, changed, before, after, band, number)
      progress.add_strips(scorer, plan, number, copies, before, after, cutoff, tolerance)
      copies
    } else {
      // None of this strip's pixels has changed.
      proof unchanged_rows_are_not_low(pair.place(band, number * lanes), cutoff)
      proof nothing_to_cover(
        progress.flagged.groups,
        pair,
        band,
        number * lanes,
        cutoff,
        tolerance,
        1,
      )
      1
    }
  }

  var shortfall = 0.0
  for part in progress.shortfalls { shortfall += part }
  Scored { shortfall, flagged: take progress.flagged, excused_count: progress.excused_count }
}

// What has been found in a band's strips so far, from the left.
type Progress {
  // For each lane, how far its scores fall short of 1 in total.
  shortfalls: [F64; lanes] = [0.0; lanes],
  flagged: Flagged,
  last_slab: LastSlab,
  excused_count: Int = 0,
}

inline fn Progress.new(band: Band) -> Progress {
  Progress { flagged: Flagged.new(band), last_slab: LastSlab.new() }
}

// Whether it has just the flagged windows of the band's first `count` strips.
spec fn Progress.is_right(self, verdicts: Verdicts, band: Band, count: Int) -> Bool {
  @flagged.band == band
    and @last_slab.is_of(@flagged.groups)
    and @flagged.groups.are_tight(verdicts)
    and covers_columns(@flagged.groups, verdicts, band, 0, count * lanes)
    and 0 <= @excused_count <= if verdicts.tolerance == 0 { 0 } else { max_strip_windows * count }
}

// Totals and flags the strip that was scored last, and the copies of it that follow.
inline fn Progress.add_strips(
  edit self,
  scorer: Scorer,
  plan: Plan,
  number: Size,
  copies: Size,
  before: Image,
  after: Image,
  cutoff: Cutoff,
  tolerance: Tolerance,
) {
  spec pair = Pair { before, after }
  spec band = old @flagged.band
  spec place = pair.place(band, number * lanes)
  spec verdicts = cutoff.verdicts(pair, tolerance)

  proved require place.is_valid(), plan.is_for(place), scorer.has_scored(plan, place)
  proved require copies >= 1, pair.has_window((number + copies - 1) * lanes, band.top)
  proved require are_copies(place, cutoff, copies), @is_right(verdicts, band, number)

  claim @is_right(verdicts, band, number + copies)

  spec earlier = @flagged.groups
  left = number * lanes
  is_whole = left + lanes <= Grid.new(before.width, before.height).across
  if is_whole and plan.fresh == plan.span and scorer.is_faint(cutoff.score) {
    // Under faint noise there's nothing to flag. With no lane dropped and no row left to a repeat,
    // the scorer's own totals are the strip's, which saves a second pass over its rows.
    for k in 0..lanes { @shortfalls[k] += F64(scorer.shortfalls[k]) * F64(copies) }
    proof faint_strip_is_not_low(scorer, plan, place, cutoff)
  } else {
    tally = scorer.tally(plan, cutoff, proof_only(place))
    for k in 0..lanes { @shortfalls[k] += tally.shortfalls[k] * F64(copies) }

    // flagging.stet says why a tolerance has a route of its own.
    if tolerance == 0 {
      scorer.flag_all(
        edit @flagged,
        edit @last_slab,
        tally,
        plan,
        left,
        copies,
        proof_only(pair),
        proof_only(cutoff),
      )
    } else {
      @excused_count += scorer.flag_or_excuse(
        edit @flagged,
        edit @last_slab,
        tally,
        plan,
        left,
        copies,
        before,
        after,
        tolerance,
        proof_only(cutoff),
      )
    }
  }

  proof more_columns(@flagged.groups, earlier, verdicts, band, 0, left, (number + copies) * lanes)
}

// For each of a strip's columns, how far its scores fall short of 1, and which rows score too low.
type Tally { shortfalls: [F64; lanes] = [0.0; lanes], slabs: [Slab; 2] = [[0; window_side]; 2] }

spec fn Tally.column(self, k: Int) -> u64 {
  require 0 <= k < lanes

  @slabs[k / window_side][k % window_side]
}

// Whether the slabs mark just the strip's windows that score too low. Some may yet be excused.
spec fn Tally.is_right(self, place: Place, cutoff: Cutoff) -> Bool {
  opaque

  every k in 0..lanes {
    every y in 0..64 { has_bit(@column(k), y) == is_low(place, cutoff, k, y) }
  }
}

// Adds the rows from y to `end`, which all have row y's scores.
inline fn Tally.add_rows(edit self, scores: [Scores; 64], y: Row, end: Row, cutoff: F32) {
  require y < end

  claim every k in 0..lanes {
    every row in 0..64 {
      has_bit(@column(k), row)
        == (has_bit((old self).column(k), row) or (y <= row < end and scores[y][k] < cutoff))
    }
  }

  (row, count, alike) = (scores[y], as_float[end - y], rows.between(y, end))
  for k in 0..lanes {
    @shortfalls[k] = F64(1.0 - row[k]).mul_add(count, @shortfalls[k])
  }

  for half in 0..2 {
    for k in 0..window_side {
      low_rows = @slabs[half][k]
      is_below = scores[y][half * window_side + k] < cutoff
      @slabs[half][k] = if is_below { low_rows | alike } else { low_rows }
    }
  }
}

// Loading a number into every lane is quicker than converting it.
const as_float: List<F64> = List.filled_by(64, i => F64(i))

// Holds the scores of the strip that was scored last, by row.
type Scorer {
  history: History = [Sums {}; window_side],
  scores: [Scores; 64] = [[0.0; lanes]; 64],
  // For each column, the total of how far the scored rows fall short of 1, and their lowest score.
  shortfalls: Scores = [0.0; lanes],
  lowest: Scores = [1.0; lanes],
}

// Whether each fresh row has its windows' scores.
spec fn Scorer.is_exact(self, plan: Plan, place: Place) -> Bool {
  opaque

  every y in 0..64 {
    if has_bit(plan.fresh, y) { similarity.are_exact(@scores[y], place, y) }
  }
}

spec fn Scorer.has_lowest(self, plan: Plan) -> Bool {
  opaque

  every y in 0..64 {
    if has_bit(plan.fresh, y) { is_floor(@lowest, @scores[y]) }
  }
}

spec fn is_floor(lowest: Scores, row: Scores) -> Bool {
  every k in 0..lanes { lowest[k] <= 1.0 and not row[k] < lowest[k] }
}

// Whether the lanes that have no windows score 1 in each fresh row.
spec fn Scorer.is_trimmed(self, plan: Plan, place: Place) -> Bool {
  every y in 0..64 {
    every k in 0..lanes {
      if has_bit(plan.fresh, y) and not place.has_lane(k) { @scores[y][k] == 1.0 }
    }
  }
}

// Whether it holds the strip's scores. Only a whole strip's `lowest` is used to skip the tally.
spec fn Scorer.has_scored(self, plan: Plan, place: Place) -> Bool {
  @is_exact(plan, place)
    and @is_trimmed(plan, place)
    and if place.has_lane(lanes - 1) { @has_lowest(plan) }
}

// Scores the strip with this number. Returns how many strips have those scores, counting from it.
inline fn Scorer.score_strip(
  edit self,
  plan: Plan,
  changed: Changes,
  before: Image,
  after: Image,
  band: Band,
  number: Size,
) -> Size {
  spec pair = Pair { before, after }
  spec place = pair.place(band, number * lanes)

  proved require place.is_valid(), identical(changed.place(number), place), plan.is_for(place)

  claim @has_scored(plan, place)
  claim result >= 1 and pair.has_window((number + result - 1) * lanes, band.top)
  claim every cutoff: Cutoff { are_copies(place, cutoff, result) }

  (grid, left) = (Grid.new(before.width, before.height), number * lanes)
  var copies = 1
  if Strip.in_place(before, after, band, left) is some(strip) {
    copies = count_copies(strip, plan, changed, before, after, band, number)
    @score(strip, plan, window_side * window_side)
  } else {
    area = i32(grid.window_width * grid.window_height)
    @score_padded(Padded.new(before, after, band, left), plan, area)
  }

  if left + lanes > grid.across { @drop_lanes(grid.across - left, plan, proof_only(place)) }
  copies
}

// Along a level line or across a wide bar, a strip's scores do for those after it too. This counts
// them, along with the strip itself.
inline fn count_copies(
  strip: Strip,
  plan: Plan,
  changed: Changes,
  before: Image,
  after: Image,
  band: Band,
  number: Size,
) -> Size {
  spec pair = Pair { before, after }
  spec place = pair.place(band, number * lanes)

  proved require identical(strip.place, place), identical(changed.place(number), place)
  proved require plan.is_for(place), before.height >= window_side

  claim result == 1 or (result > 1 and pair.has_window((number + result) * lanes - 1, band.top))
  claim every cutoff: Cutoff { are_copies(place, cutoff, result) }

  across = Grid.new(before.width, before.height).across
  var copies = 1
  while (number + copies + 1) * lanes <= across and changed.plan(number + copies) == plan {
    next = Strip.in_place(before, after, band, (number + copies) * lanes) else break
    if not strip.is_like(next, plan.fresh_pixels) { break }
    prove every cutoff: Cutoff { are_copies(place, cutoff, copies + 1) } by {
      one_more_copy(plan, place, next.place, cutoff, copies)
    }

    copies += 1
  }

  copies
}

inline fn Scorer.score(edit self, strip: Strip, plan: Plan, area: Area) {
  spec place = strip.place

  proved require plan.is_for(place), area == place.pair.window_area()

  claim @is_exact(plan, place) and @has_lowest(plan)

  var shortfalls: Scores = [0.0; lanes], lowest: Scores = [1.0; lanes]
  var walk = Walk.new(strip, rows.first(plan.fresh), edit @history)
  var rest = rows.without_first(plan.fresh)

  // Each pass adds the next row before it scores its own, so the scoring has nothing to wait for.
  while rest != 0 {
    decreases rest
    invariant has_bit(plan.fresh, walk.top) and walk.is_in(place, @history)
    invariant every y in 0..64 {
      has_bit(rest, y) == (has_bit(plan.fresh, y) and y > walk.top)
    }

    invariant every k in 0..lanes { lowest[k] <= 1.0 }
    invariant every y in 0..walk.top {
      if has_bit(plan.fresh, y) {
        similarity.are_exact(@scores[y], place, y) and is_floor(lowest, @scores[y])
      }
    }

    (top, sums_row) = (walk.top, walk.sums(strip, @history))
    proof repeated_rows_can_be_skipped(place, top, rows.first(rest))
    walk.move_to(rows.first(rest), strip, edit @history)
    rest = rows.without_first(rest)
    row = similarity.scores(sums_row, area)
    proof similarity.exact_sums_give_exact_scores(sums_row, area, place, top)
    @scores[top] = row
    add_scores(edit shortfalls, edit lowest, row)
  }

  last_sums = walk.sums(strip, @history)
  row = similarity.scores(last_sums, area)
  proof similarity.exact_sums_give_exact_scores(last_sums, area, place, walk.top)
  @scores[walk.top] = row
  add_scores(edit shortfalls, edit lowest, row)
  (@shortfalls, @lowest) = (shortfalls, lowest)
}

inline fn add_scores(edit shortfalls: Scores, edit lowest: Scores, row: Scores) {
  claim every k in 0..lanes { identical(lowest[k], lower(row[k], (old lowest)[k])) }

  for k in 0..lanes { shortfalls[k] += 1.0 - row[k] }
  for k in 0..lanes { lowest[k] = lower(row[k], lowest[k]) }
}

// Whether no window scores too low, and the F32 totals are exact. Each shortfall is a multiple of
// 2^-24, so they are while they're under 1.
inline fn Scorer.is_faint(self, cutoff: F32) -> Bool {
  claim if result {
    every k in 0..lanes { not @lowest[k] < cutoff }
  }

  var others: u32 = 0
  for k in 0..lanes {
    others |= if (@lowest[k] < cutoff) | (@shortfalls[k] >= 1.0) { u32(1) << k } else { 0 }
  }

  others == 0
}

// This is a second copy of the loop, so that the usual one has its area as a constant.
simd fn Scorer.score_padded(edit self, padded: Padded, plan: Plan, area: Area) {
  proved require plan.is_for(padded.place), area == padded.place.pair.window_area()

  claim @is_exact(plan, padded.place) and @has_lowest(plan)

  @score(padded.strip(), plan, area)
}

// Gives a perfect score to the lanes from `count` on, which are past the image's right edge.
inline fn Scorer.drop_lanes(edit self, count: Int, plan: Plan, place: ProofOnly<Place>) {
  require 0 < count < lanes
  proved require @is_exact(plan, place), every k in 0..lanes { place.has_lane(k) == (k < count) }

  claim @is_exact(plan, place) and @is_trimmed(plan, place)

  @lowest = only_first(@lowest, count)
  var rest = plan.fresh
  while rest != 0 {
    decreases rest
    invariant every y in 0..64 {
      if has_bit(plan.fresh, y) {
        similarity.are_exact(@scores[y], place, y)
          and (has_bit(rest, y) or every k in count..lanes { @scores[y][k] == 1.0 })
      }
    }

    y = rows.first(rest)
    @scores[y] = only_first(@scores[y], count)
    rest = rows.without_first(rest)
  }
}

inline fn only_first(row: Scores, count: Int) -> Scores {
  require 0 < count < lanes

  claim every k in 0..lanes {
    identical(result[k], if k < count { row[k] } else { 1.0 })
  }

  var kept = row
  for k in 0..lanes {
    kept[k] = if i32(k) < i32(count) { row[k] } else { 1.0 }
  }

  kept
}

inline fn Scorer.tally(self, plan: Plan, cutoff: Cutoff, place: ProofOnly<Place>) -> Tally {
  proved require place.is_valid(), plan.is_for(place)
  proved require @is_exact(plan, place), @is_trimmed(plan, place)

  claim result.is_right(place, cutoff)

  proof unfold @is_exact(plan, place)
  proof unchanged_rows_are_not_low(place, cutoff)
  past = rows.last(plan.span) + 1
  var tally = Tally {}, rest = plan.fresh
  spec var done = rows.first(plan.span)
  while rest != 0 {
    decreases rest
    invariant done == past or has_bit(plan.fresh, done)
    invariant every y in 0..64 { has_bit(rest, y) == (has_bit(plan.fresh, y) and y >= done) }
    invariant every k in 0..lanes {
      every y in 0..64 {
        has_bit(tally.column(k), y) == (y < done and is_low(place, cutoff, k, y))
      }
    }

    top = rows.first(rest)
    prove top == done
    rest = rows.without_first(rest)
    end = rows.first_or(rest, past)
    proof repeated_rows_are_as_low(place, cutoff, top, end)
    prove every k in 0..lanes {
      (@scores[top][k] < cutoff.score) == is_low(place, cutoff, k, top)
    } by {
      exact_score_has_its_verdict(@scores[top], place, cutoff, k, top)
    }

    tally.add_rows(@scores, top, end, cutoff.score)
    spec done = end
  }

  prove done == past
  tally
}
