// Flags a strip's windows under an edge tolerance.

part of bands

// Adds the windows of some copies of the strip that score too low and aren't excused, from the
// column `left` on. Returns how many were excused.
simd fn Scorer.flag_or_excuse(
  self,
  edit flagged: Flagged,
  edit last_slab: LastSlab,
  tally: Tally,
  plan: Plan,
  left: Size,
  copies: Size,
  before: Image,
  after: Image,
  tolerance: Tolerance,
  cutoff: ProofOnly<Cutoff>,
) -> Size {
  spec pair = Pair { before, after }
  spec place = pair.place(old flagged.band, left)
  spec verdicts = cutoff.verdicts(pair, tolerance)

  proved require tolerance > 0, place.is_valid(), copies >= 1
  proved require pair.has_window(left + (copies - 1) * lanes, place.top)
  proved require tally.is_right(place, cutoff), are_copies(place, cutoff, copies)
  proved require last_slab.is_of(flagged.groups), flagged.groups.are_tight(verdicts)

  claim flagged.band == old flagged.band and last_slab.is_of(flagged.groups)
  claim flagged.groups.keep(old flagged.groups) and flagged.groups.are_tight(verdicts)
  claim covers_columns(flagged.groups, verdicts, flagged.band, left, left + copies * lanes)
  claim result <= 64 * lanes * copies

  proof sides_fit(before)
  low_rows = tally.low_rows()
  proof unfold tally.is_right(place, cutoff)
  prove rows.are_above(low_rows, place.rows)
  if low_rows == 0 {
    proof nothing_to_cover(flagged.groups, pair, flagged.band, left, cutoff, tolerance, copies)
    return 0
  }

  (band, first, last) = (flagged.band, rows.first(low_rows), rows.last(low_rows))
  var excused_count = 0, inexcusable: edges.Columns = [0; lanes]
  for i in 0..2 * copies {
    invariant flagged.band == band and last_slab.is_of(flagged.groups)
    invariant flagged.groups.keep(old flagged.groups) and flagged.groups.are_tight(verdicts)
    invariant covers_columns(flagged.groups, verdicts, band, left, left + i * window_side)
    invariant 0 <= excused_count <= 64 * window_side * i
    invariant i % 2 == 0
      or edges.are_inexcusable(
        inexcusable,
        pair.place(band, left + (i - 1) * window_side),
        first,
        last,
        tolerance,
      )

    spec earlier = flagged.groups
    (half, slab_left) = (i % 2, left + i * window_side)
    if half == 0 {
      inexcusable = edges.inexcusable(before, after, band, slab_left, first, last, tolerance)
    }

    (slab, count) = excuse(tally.slabs[half], inexcusable, half)
    excused_count += count
    proof slab_is_right(tally, place, cutoff, copies, i, 1)
    prove every k in 0..window_side {
      every y in 0..64 {
        has_bit(slab[k], y) == (y < band.rows and verdicts.is_flagged(slab_left + k, band.top + y))
      }
    } by {
      lane = half * window_side + k
      prove tally.column(lane) == tally.slabs[half][(slab_left + k - slab_left) % window_side]
      prove has_bit(tally.column(lane), y) == is_low(place, cutoff, slab_left + k - left, y)
      flagged_unless_excusable(pair, cutoff, tolerance, slab_left + k, band.top + y)
    }

    prove regions.are_flagged(slab, slab_left, 1, band.top, verdicts)
    flagged.add_slab(
      edit last_slab,
      slab_left,
      slab,
      1,
      set => @lowest_flagged(slab, half, set, plan),
    )

    proof more_columns(
      flagged.groups,
      earlier,
      verdicts,
      band,
      left,
      slab_left,
      slab_left + window_side,
    )
  }

  excused_count
}

// The rows in which any window scores too low.
inline fn Tally.low_rows(self) -> u64 {
  claim every y in 0..64 {
    has_bit(result, y) == any k in 0..lanes { has_bit(@column(k), y) }
  }

  var found: u64 = 0
  for k in 0..window_side { found |= @slabs[0][k] | @slabs[1][k] }
  found
}

// Which of a strip's two slabs is meant.
type Half = Int where 0 <= it < 2

// Returns the slab's windows that stay flagged, and how many don't.
inline fn excuse(low: Slab, inexcusable: edges.Columns, half: Half) -> (Slab, Size) {
  claim result.1 <= 64 * window_side
  claim every k in 0..window_side { result.0[k] == low[k] & inexcusable[half * window_side + k] }

  var kept = low, count = 0
  for k in 0..window_side { kept[k] &= inexcusable[half * window_side + k] }
  for k in 0..window_side { count += (low[k] ^ kept[k]).count_ones() }
  (kept, count)
}

// Returns the lowest score of the windows that the slab marks in these rows. Unlike in `lowest_in`,
// the other windows can't count, since an excused one may score lower.
inline fn Scorer.lowest_flagged(self, slab: Slab, half: Half, set: u64, plan: Plan) -> F32 {
  var lowest: Scores = [1.0; lanes]
  rows.each_in(plan.fresh, top => {
    // These rows have the scores of this fresh one.
    end = rows.first_or(plan.fresh & ~rows.through(top), 63)
    alike = rows.between(top, end) & set
    for k in 0..window_side {
      found = @scores[top][half * window_side + k]
      lowest[k] = if slab[k] & alike != 0 { lower(found, lowest[k]) } else { lowest[k] }
    }
  })

  lower_of_pairs(lower_of_pairs(lower_of_pairs(lowest, 1), 2), 4)[0]
}
