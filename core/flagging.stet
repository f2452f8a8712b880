// Flags a strip's windows that score too low, unless the edge tolerance excuses them.
//
// There are two routes, for speed. With no tolerance, a window's verdict follows from its score. So
// one slab's flags do for all its copies, and its lowest score is usually known already. An excuse
// also depends on the pixels around a window, so with a tolerance each copy is looked at in turn,
// and the lowest score has to be found among just the windows that stay flagged.

part of bands

// The route with no tolerance. Adds all the windows of some copies of the strip that score too low,
// from the column `left` on.
inline fn Scorer.flag_all(
  self,
  edit flagged: Flagged,
  edit last_slab: LastSlab,
  tally: Tally,
  plan: Plan,
  left: Size,
  copies: Size,
  pair: ProofOnly<Pair>,
  cutoff: ProofOnly<Cutoff>,
) {
  spec band = old flagged.band
  spec place = pair.place(band, left)
  spec verdicts = cutoff.verdicts(pair, 0)

  proved require copies >= 1,
    left + copies * lanes <= image.max_position,
    band.top <= image.max_position
  proved require tally.is_right(place, cutoff), are_copies(place, cutoff, copies)
  proved require last_slab.is_of(flagged.groups), flagged.groups.are_tight(verdicts)

  claim flagged.band == band and last_slab.is_of(flagged.groups)
  claim flagged.groups.keep(old flagged.groups) and flagged.groups.are_tight(verdicts)
  claim covers_columns(flagged.groups, verdicts, band, left, left + copies * lanes)

  // If the strip's two slabs have the same flags, they're added together with all their copies.
  is_even = tally.is_even()
  (slab_count, repeats) = if is_even { (1, 2 * copies) } else { (2 * copies, 1) }
  for i in 0..slab_count {
    spec right = left + window_side * if is_even and i > 0 { repeats } else { i }

    invariant covers_columns(flagged.groups, verdicts, band, left, right)

    (slab, slab_left) = (tally.slabs[i % 2], left + i * window_side)
    proof slab_is_right(tally, place, cutoff, copies, i, repeats)
    prove every k in 0..window_side { rows.are_above(slab[k], band.rows) } by {
      prove slab[k] == slab[(slab_left + k - slab_left) % window_side]
    }

    prove regions.are_flagged(slab, slab_left, repeats, band.top, verdicts)
    flagged.add_slab(edit last_slab, slab_left, slab, repeats, set => {
      (in_left, in_right) = @lowest_in_rows(slab, set, plan)
      if is_even { lower(in_left, in_right) } else if i % 2 == 0 { in_left } else { in_right }
    })
  }
}

// Whether the strip's two slabs have the same flags.
inline fn Tally.is_even(self) -> Bool {
  claim result == (@slabs[0] == @slabs[1])

  var differences: u32 = 0
  for k in 0..window_side {
    differences |= if @slabs[0][k] != @slabs[1][k] { u32(1) << k } else { 0 }
  }

  differences == 0
}

// Returns the lowest score in these rows of the left slab and of the right. If they're all the
// flagged rows of `slab`, it counts the other rows too, which can't lower that slab's.
inline fn Scorer.lowest_in_rows(self, slab: Slab, set: u64, plan: Plan) -> (F32, F32) {
  var flagged_rows: u64 = 0, lowest = @lowest
  for column in slab { flagged_rows |= column }
  if set != flagged_rows {
    lowest = [1.0; lanes]
    rows.each_in(set & plan.fresh, y => {
      for k in 0..lanes { lowest[k] = lower(@scores[y][k], lowest[k]) }
    })
  }

  lowest_of_each_slab(lowest)
}

// The route with a tolerance. Adds the windows of some copies of the strip that score too low and
// aren't excused, from the column `left` on. Returns how many were excused.
simd fn Scorer.flag_or_excuse(
  self,
  edit flagged: Flagged,
  edit last_slab: LastSlab,
  tally: Tally,
  plan: Plan,
  left: Size,
  copies: Size,
  before: Image,
  after: Image,
  tolerance: Tolerance,
  cutoff: ProofOnly<Cutoff>,
) -> Size {
  spec pair = Pair { before, after }
  spec place = pair.place(old flagged.band, left)
  spec verdicts = cutoff.verdicts(pair, tolerance)

  proved require tolerance > 0, place.is_valid(), copies >= 1
  proved require pair.has_window(left + (copies - 1) * lanes, place.top)
  proved require tally.is_right(place, cutoff), are_copies(place, cutoff, copies)
  proved require last_slab.is_of(flagged.groups), flagged.groups.are_tight(verdicts)

  claim flagged.band == old flagged.band and last_slab.is_of(flagged.groups)
  claim flagged.groups.keep(old flagged.groups) and flagged.groups.are_tight(verdicts)
  claim covers_columns(flagged.groups, verdicts, flagged.band, left, left + copies * lanes)
  claim result <= max_strip_windows * copies

  low_rows = tally.low_rows()
  if low_rows == 0 {
    proof nothing_to_cover(flagged.groups, pair, flagged.band, left, cutoff, tolerance, copies)
    return 0
  }

  (band, first, last) = (flagged.band, rows.first(low_rows), rows.last(low_rows))
  var excused_count = 0, inexcusable: edges.Columns = [0; lanes]
  for i in 0..2 * copies {
    invariant covers_columns(flagged.groups, verdicts, band, left, left + i * window_side)
    invariant 0 <= excused_count <= 64 * window_side * i
    invariant i % 2 == 0
      or edges.are_inexcusable(
        inexcusable,
        pair.place(band, left + (i - 1) * window_side),
        first,
        last,
        tolerance,
      )

    (half, slab_left) = (i % 2, left + i * window_side)
    if half == 0 {
      inexcusable = edges.inexcusable(before, after, band, slab_left, first, last, tolerance)
    }

    (slab, count) = excuse(tally.slabs[half], inexcusable, half)
    excused_count += count
    proof slab_is_right(tally, place, cutoff, copies, i, 1)
    prove every k in 0..window_side {
      every y in 0..64 {
        has_bit(slab[k], y) == (y < band.rows and verdicts.is_flagged(slab_left + k, band.top + y))
      }
    } by {
      lane = half * window_side + k
      prove tally.column(lane) == tally.slabs[half][(slab_left + k - slab_left) % window_side]
      prove has_bit(tally.column(lane), y) == is_low(place, cutoff, slab_left + k - left, y)
      flagged_unless_excusable(pair, cutoff, tolerance, slab_left + k, band.top + y)
    }

    flagged.add_slab(
      edit last_slab,
      slab_left,
      slab,
      1,
      set => @lowest_unexcused(slab, half, set, plan),
    )
  }

  excused_count
}

// The rows in which any window scores too low.
inline fn Tally.low_rows(self) -> u64 {
  claim every y in 0..64 {
    has_bit(result, y) == any k in 0..lanes { has_bit(@column(k), y) }
  }

  var found: u64 = 0
  for k in 0..window_side { found |= @slabs[0][k] | @slabs[1][k] }
  found
}

// Which of a strip's two slabs is meant.
type Half = Int where 0 <= it < 2

// Returns the slab's windows that stay flagged, and how many don't.
inline fn excuse(low: Slab, inexcusable: edges.Columns, half: Half) -> (Slab, Size) {
  claim result.1 <= 64 * window_side
  claim every k in 0..window_side { result.0[k] == low[k] & inexcusable[half * window_side + k] }

  var kept = low, count = 0
  for k in 0..window_side { kept[k] &= inexcusable[half * window_side + k] }
  for k in 0..window_side { count += (low[k] ^ kept[k]).count_ones() }
  (kept, count)
}

// Returns the lowest score of the windows that the slab marks in these rows. The other windows
// can't count, as they do in `lowest_in_rows`, since an excused one may score lower.
inline fn Scorer.lowest_unexcused(self, slab: Slab, half: Half, set: u64, plan: Plan) -> F32 {
  var lowest: Scores = [1.0; lanes]
  rows.each_in(plan.fresh, top => {
    // These rows have the scores of this fresh one.
    end = rows.first_or(plan.fresh & ~rows.through(top), 63)
    alike = rows.between(top, end) & set
    for k in 0..window_side {
      found = @scores[top][half * window_side + k]
      lowest[k] = if slab[k] & alike != 0 { lower(found, lowest[k]) } else { lowest[k] }
    }
  })

  lowest_of_each_slab(lowest).0
}

// Returns the lowest of a row's first 8 scores, and the lowest of its last 8.
//
// It's a knockout, with one vector instruction to swap lanes and one to compare in each round.
// After the first, each lane has the lowest of its 2, after the second of its 4, and then of its 8.
inline fn lowest_of_each_slab(row: Scores) -> (F32, F32) {
  of_twos = lower_of_pairs(row, 1)
  of_fours = lower_of_pairs(of_twos, 2)
  of_eights = lower_of_pairs(of_fours, 4)
  (of_eights[0], of_eights[window_side])
}

// Pairs off the lanes that are `step` apart, which is a power of 2, and gives both the lower score.
inline fn lower_of_pairs(row: Scores, step: Int) -> Scores {
  require 0 < step < lanes

  var lowest: Scores = [0.0; lanes]
  for k in 0..lanes { lowest[k] = lower(row[k], row[k ^ step]) }
  lowest
}
