// Flags a strip's windows under an edge tolerance.

part of bands

// Adds the windows of some copies of the strip that score too low and aren't excused, from the
// column `left` on. Returns how many were excused.
simd fn Scorer.flag_or_excuse(
  self,
  edit flagged: Flagged,
  edit last_slab: LastSlab,
  tally: Tally,
  plan: Plan,
  left: Size,
  copies: Size,
  before: Image,
  after: Image,
  tolerance: Tolerance,
) -> Size {
  low_rows = tally.low_rows()
  if low_rows == 0 { return 0 }

  (band, first, last) = (flagged.band, rows.first(low_rows), rows.last(low_rows))
  var excused_count = 0, inexcusable: edges.Columns = [0; lanes]
  for i in 0..2 * copies {
    (half, slab_left) = (i % 2, left + i * window_side)
    if half == 0 {
      inexcusable = edges.inexcusable(before, after, band, slab_left, first, last, tolerance)
    }

    (slab, count) = excuse(tally.slabs[half], inexcusable, half)
    excused_count += count
    flagged.add_slab(
      edit last_slab,
      slab_left,
      slab,
      1,
      set => @lowest_flagged(slab, half, set, plan),
    )
  }

  excused_count
}

// The rows in which any window scores too low.
inline fn Tally.low_rows(self) -> u64 {
  var found: u64 = 0
  for k in 0..window_side { found |= @slabs[0][k] | @slabs[1][k] }
  found
}

// Which of a strip's two slabs is meant.
type Half = Int where 0 <= it < 2

// Returns the slab's windows that stay flagged, and how many don't.
inline fn excuse(low: Slab, inexcusable: edges.Columns, half: Half) -> (Slab, Size) {
  var kept = low, count = 0
  for k in 0..window_side { kept[k] &= inexcusable[half * window_side + k] }
  for k in 0..window_side { count += (low[k] ^ kept[k]).count_ones() }
  (kept, count)
}

// Returns the lowest score of the windows that the slab marks in these rows. Unlike in `lowest_in`,
// the other windows can't count, since an excused one may score lower.
inline fn Scorer.lowest_flagged(self, slab: Slab, half: Half, set: u64, plan: Plan) -> F32 {
  var lowest: Scores = [1.0; lanes]
  rows.each_in(plan.fresh, top => {
    // These rows have the scores of this fresh one.
    end = rows.first_or(plan.fresh & ~rows.through(top), 63)
    alike = rows.between(top, end) & set
    for k in 0..window_side {
      found = @scores[top][half * window_side + k]
      lowest[k] = if slab[k] & alike != 0 { lower(found, lowest[k]) } else { lowest[k] }
    }
  })

  lower_of_pairs(lower_of_pairs(lower_of_pairs(lowest, 1), 2), 4)[0]
}
