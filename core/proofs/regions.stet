// Why a slab falls into at most seven pieces, and each one's bounds are those of its windows.

part of regions

// Whether these are whole runs of the rows that the flagged ones spread down to, and start after
// this many other runs.
spec fn are_runs(covered: u64, flagged_rows: u64, count: Int) -> Bool {
  opaque

  covered == rows.spread_down(flagged_rows & covered)
    and (covered == 0 or 9 * count <= covered.trailing_zeros())
}

proof fn all_runs(flagged_rows: u64) {
  claim are_runs(rows.spread_down(flagged_rows), flagged_rows, 0)
  claim flagged_rows & ~rows.spread_down(flagged_rows) == 0
}

proof fn next_run(covered: u64, flagged_rows: u64, count: Int) {
  require covered != 0,
    flagged_rows < 1 << image.max_band_rows,
    count >= 0,
    are_runs(covered, flagged_rows, count)

  spec run = rows.first_run(covered)
  spec rest = covered ^ run

  claim count < max_pieces and flagged_rows & run != 0 and rest < covered
  claim are_runs(rest, flagged_rows, count + 1)

  run_bits(covered, flagged_rows)
}

proof fn run_bits(covered: u64, flagged_rows: u64) {
  require covered != 0,
    flagged_rows < 1 << image.max_band_rows,
    covered == rows.spread_down(flagged_rows & covered)

  spec run = rows.first_run(covered)
  spec rest = covered ^ run

  claim covered.trailing_zeros() < image.max_band_rows by bits
  claim flagged_rows & run != 0 by bits
  claim rest < covered by bits
  claim rest == rows.spread_down(flagged_rows & rest) by bits
  claim rest == 0 or covered.trailing_zeros() + 9 <= rest.trailing_zeros() by bits
}

// Its left side has a flagged window in the slab's first copy, and its right side in the last.
proof fn piece_is_tight(
  piece: Group,
  slab: Slab,
  set: u64,
  left: Int,
  copies: Int,
  top: Int,
  verdicts: Verdicts,
) {
  require copies >= 1, are_flagged(slab, left, copies, top, verdicts)
  require is_around(piece, slab, set, left, copies, top)

  claim piece.is_tight(verdicts)

  last_left = left + (copies - 1) * window_side
  prove every k in 0..window_side {
    every y in 0..64 {
      if has_bit(slab[k], y) {
        verdicts.is_flagged(left + k, top + y) and verdicts.is_flagged(last_left + k, top + y)
      }
    }
  }
}

// Whether these are the bounds of the windows in some of the slab's rows, over all its copies.
spec fn is_around(piece: Group, slab: Slab, set: u64, left: Int, copies: Int, top: Int) -> Bool {
  (first, last) = (piece.left - left, piece.right - left - (copies - 1) * window_side)
  (first_row, last_row) = (piece.top - top, piece.bottom - top)
  0 <= first <= piece.first - left <= last < window_side
    and 0 <= first_row <= last_row < 64
    and (every k in 0..window_side {
      every y in 0..64 {
        if has_bit(slab[k], y) and has_bit(set, y) {
          first <= k <= last and first_row <= y <= last_row
        }
      }
    })
    and (any y in first_row..last_row + 1 { has_bit(slab[first], y) })
    and (any y in first_row..last_row + 1 { has_bit(slab[last], y) })
    and (any k in first..last + 1 { has_bit(slab[k], first_row) })
    and (any k in first..last + 1 { has_bit(slab[k], last_row) })
}

proof fn ends_of(columns: u32) {
  spec (first, last) = (columns.trailing_zeros(), columns.bit_width() - 1)

  claim columns == 0 or (has_bit32(columns, first) and has_bit32(columns, last))
  claim every k in 0..32 {
    if has_bit32(columns, k) { columns != 0 and first <= k <= last }
  }
}
