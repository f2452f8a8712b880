// Why the windows that aren't scored, or are scored once for several, get the right verdicts.

part of bands

// Whether lane k's window in row y of a strip scores too low, so that it's flagged unless it's
// excused.
spec fn is_low(place: Place, cutoff: Cutoff, k: Int, y: Int) -> Bool {
  0 <= y < place.rows and cutoff.verdicts(place.pair, 0).is_flagged(place.left + k, place.top + y)
}

proof fn same_pixels_same_verdict(
  verdicts: Verdicts,
  left: Int,
  top: Int,
  other_left: Int,
  other_top: Int,
) {
  spec pair = verdicts.pair

  require verdicts.tolerance == 0
  require pair.has_window(left, top), pair.has_window(other_left, other_top)
  require every j in 0..pair.window_height() {
    every i in 0..pair.window_width() {
      pair.is_like(left + i, top + j, other_left + i, other_top + j)
    }
  }

  claim verdicts.is_flagged(left, top) == verdicts.is_flagged(other_left, other_top)

  model.alike_totals(
    pair,
    left,
    top,
    other_left,
    other_top,
    pair.window_width(),
    pair.window_height(),
  )
}

proof fn unchanged_row_is_not_low(place: Place, cutoff: Cutoff, k: Int, y: Int) {
  require 0 <= k < lanes, place.has_no_changes(y)

  claim not is_low(place, cutoff, k, y)

  (pair, left, top) = (place.pair, place.left + k, place.top + y)
  if pair.has_window(left, top) {
    prove every row in top..top + 8 {
      every x in left..left + 8 { not pair.is_changed(x, row) }
    } by {
      prove place.is_unchanged(y + (row - top))
    }

    model.unchanged_window_scores_1(pair, left, top)
    unfold cutoff.verdicts(pair, 0).is_flagged(left, top)
  }
}

proof fn unchanged_rows_are_not_low(place: Place, cutoff: Cutoff) {
  claim every y in 0..place.rows {
    every k in 0..lanes {
      if place.has_no_changes(y) { not is_low(place, cutoff, k, y) }
    }
  } by {
    unchanged_row_is_not_low(place, cutoff, k, y)
  }
}

proof fn repeated_row_is_as_low(place: Place, cutoff: Cutoff, k: Int, y: Int) {
  require place.is_valid(), 0 <= k < lanes, 0 < y < place.rows, place.repeats(y)

  claim is_low(place, cutoff, k, y) == is_low(place, cutoff, k, y - 1)

  (left, top) = (place.left + k, place.top + y)
  if place.has_lane(k) {
    prove every j in 0..8 {
      every i in 0..8 { place.pair.is_like(left + i, top - 1 + j, left + i, top + j) }
    }

    same_pixels_same_verdict(cutoff.verdicts(place.pair, 0), left, top - 1, left, top)
  }
}

proof fn repeated_rows_are_as_low(place: Place, cutoff: Cutoff, top: Int, end: Int) {
  require place.is_valid(), 0 <= top < end <= place.rows
  require every y in top + 1..end { place.repeats(y) }

  claim every k in 0..lanes {
    every y in top..end { is_low(place, cutoff, k, y) == is_low(place, cutoff, k, top) }
  }

  if end > top + 1 {
    repeated_rows_are_as_low(place, cutoff, top, end - 1)
    prove every k in 0..lanes {
      is_low(place, cutoff, k, end - 1) == is_low(place, cutoff, k, end - 2)
    } by {
      repeated_row_is_as_low(place, cutoff, k, end - 1)
    }
  }
}

// This is what a walk needs, to pass over the rows between two fresh ones.
proof fn repeated_rows_can_be_skipped(place: Place, top: Int, next: Int) {
  require top < next, every y in top + 1..next { place.repeats(y) }
  decreases next - top

  claim every j in 0..window_side - 1 { place.are_alike(top + 1 + j, next + j) }

  if next > top + 1 {
    repeated_rows_can_be_skipped(place, top, next - 1)
    prove place.repeats(next - 1)
  }
}

proof fn alike_strips_have_alike_rows(plan: Plan, place: Place, other: Place, y: Int) {
  require are_twins(plan, place, other), rows.first(plan.span) <= y < rows.last(plan.span) + 8
  decreases y

  claim place.is_like(other, y)

  if not has_bit(plan.fresh_pixels, y) { alike_strips_have_alike_rows(plan, place, other, y - 1) }
}

// Whether two full strips of a band have one plan, and the same pixels in its fresh rows.
spec fn are_twins(plan: Plan, place: Place, other: Place) -> Bool {
  place.is_valid()
    and other.is_valid()
    and identical(other, Place { ..place, left: other.left })
    and place.pair.before.height >= window_side
    and place.has_lane(lanes - 1)
    and other.has_lane(lanes - 1)
    and plan.is_for(place)
    and plan.is_for(other)
    and every y in 0..64 {
      if has_bit(plan.fresh_pixels, y) { place.is_like(other, y) }
    }
}

proof fn twins_are_as_low(plan: Plan, place: Place, other: Place, cutoff: Cutoff, k: Int, y: Int) {
  require are_twins(plan, place, other), 0 <= k < lanes, 0 <= y < place.rows

  claim is_low(place, cutoff, k, y) == is_low(other, cutoff, k, y)

  if rows.first(plan.span) <= y <= rows.last(plan.span) {
    (left, other_left, top) = (place.left + k, other.left + k, place.top + y)
    prove every j in 0..8 {
      every i in 0..8 {
        place.pair.is_like(left + i, top + j, other_left + i, top + j)
      }
    } by {
      alike_strips_have_alike_rows(plan, place, other, y + j)
    }

    same_pixels_same_verdict(cutoff.verdicts(place.pair, 0), left, top, other_left, top)
  } else {
    unchanged_row_is_not_low(place, cutoff, k, y)
    unchanged_row_is_not_low(other, cutoff, k, y)
  }
}

// Whether this many strips from `place` on all have its verdicts.
spec fn are_copies(place: Place, cutoff: Cutoff, copies: Int) -> Bool {
  opaque

  every k in 0..copies * lanes {
    every y in 0..place.rows {
      is_low(place, cutoff, k, y) == is_low(place, cutoff, k % lanes, y)
    }
  }
}

proof fn exact_score_has_its_verdict(row: Scores, place: Place, cutoff: Cutoff, k: Int, y: Int) {
  require place.is_valid(), 0 <= k < lanes, 0 <= y < place.rows, similarity.are_exact(row, place, y)

  claim is_low(place, cutoff, k, y) == (place.has_lane(k) and row[k] < cutoff.score)
}

proof fn no_row_is_low(plan: Plan, place: Place, cutoff: Cutoff, k: Int, y: Int) {
  require place.is_valid(), plan.is_for(place), 0 <= k < lanes, 0 <= y < place.rows
  require every row in 0..64 {
    if has_bit(plan.fresh, row) { not is_low(place, cutoff, k, row) }
  }

  decreases y

  claim not is_low(place, cutoff, k, y)

  if not (rows.first(plan.span) <= y <= rows.last(plan.span)) {
    unchanged_row_is_not_low(place, cutoff, k, y)
  } else if not has_bit(plan.fresh, y) {
    no_row_is_low(plan, place, cutoff, k, y - 1)
    repeated_row_is_as_low(place, cutoff, k, y)
  }
}

// Whether the groups cover the flagged windows in these columns of a band.
pub spec fn covers_columns(
  forest: Groups,
  verdicts: Verdicts,
  band: Band,
  left: Int,
  right: Int,
) -> Bool {
  opaque

  every x in left..right {
    every y in band.top..band.top + band.rows {
      if verdicts.is_flagged(x, y) { forest.covers(x, y) }
    }
  }
}

proof fn more_columns(
  now: Groups,
  earlier: Groups,
  verdicts: Verdicts,
  band: Band,
  start: Int,
  left: Int,
  right: Int,
) {
  require now.keep(earlier)
  require covers_columns(earlier, verdicts, band, start, left),
    covers_columns(now, verdicts, band, left, right)

  claim covers_columns(now, verdicts, band, start, right)
}

proof fn nothing_to_cover(
  forest: Groups,
  pair: Pair,
  band: Band,
  left: Int,
  cutoff: Cutoff,
  tolerance: Int,
  copies: Int,
) {
  spec place = pair.place(band, left)

  require are_copies(place, cutoff, copies) or copies == 1
  require every k in 0..lanes {
    every y in 0..band.rows { not is_low(place, cutoff, k, y) }
  }

  claim covers_columns(forest, cutoff.verdicts(pair, tolerance), band, left, left + copies * lanes)

  unfold are_copies(place, cutoff, copies)
}

proof fn flagged_unless_excusable(pair: Pair, cutoff: Cutoff, tolerance: Int, left: Int, top: Int) {
  spec is_excusable = tolerance > 0 and pair.is_excusable(left, top, tolerance)

  claim cutoff.verdicts(pair, tolerance).is_flagged(left, top)
    == (cutoff.verdicts(pair, 0).is_flagged(left, top) and not is_excusable)
}

proof fn one_more_copy(plan: Plan, place: Place, other: Place, cutoff: Cutoff, copies: Int) {
  require copies >= 1, are_copies(place, cutoff, copies)
  require are_twins(plan, place, other), other.left == place.left + copies * lanes

  claim are_copies(place, cutoff, copies + 1)

  prove every k in copies * lanes..(copies + 1) * lanes {
    every y in 0..place.rows {
      is_low(place, cutoff, k, y) == is_low(place, cutoff, k % lanes, y)
    }
  } by {
    twins_are_as_low(plan, place, other, cutoff, k % lanes, y)
  }
}

proof fn faint_strip_is_not_low(scorer: Scorer, plan: Plan, place: Place, cutoff: Cutoff) {
  require place.is_valid(),
    plan.is_for(place),
    scorer.is_exact(plan, place),
    scorer.has_lowest(plan)
  require every k in 0..lanes { not scorer.lowest[k] < cutoff.score }

  claim every k in 0..lanes {
    every y in 0..place.rows { not is_low(place, cutoff, k, y) }
  } by {
    prove every row in 0..64 {
      if has_bit(plan.fresh, row) { not is_low(place, cutoff, k, row) }
    } by {
      exact_score_has_its_verdict(scorer.scores[row], place, cutoff, k, row)
    }

    no_row_is_low(plan, place, cutoff, k, y)
  }
}

// The slab that stands for these columns marks just their windows that score too low.
proof fn slab_is_right(
  tally: Tally,
  place: Place,
  cutoff: Cutoff,
  copies: Int,
  i: Int,
  repeats: Int,
) {
  require tally.is_right(place, cutoff), are_copies(place, cutoff, copies)
  require i >= 0, i + repeats <= 2 * copies, repeats == 1 or tally.slabs[0] == tally.slabs[1]

  spec slab = tally.slabs[i % 2]
  spec left = place.left + i * window_side

  claim every x in left..left + repeats * window_side {
    every y in 0..64 {
      has_bit(slab[(x - left) % window_side], y) == is_low(place, cutoff, x - place.left, y)
    }
  } by {
    k = (x - place.left) % lanes
    prove tally.column(k) == slab[(x - left) % window_side]
  }
}

pub proof fn cover_every_pixel(before: Image, after: Image) {
  require before.width == after.width > 0, before.height == after.height > 0

  spec grid = Grid.new(before.width, before.height)

  require every number in 0..grid.band_count() { is_unchanged(before, after, grid.band(number)) }

  claim before.pixels == after.pixels

  prove every i in 0..before.pixels.size { before.pixels[i] == after.pixels[i] } by {
    y = i / before.width
    prove y < before.height
    band = grid.band(min(y, grid.down - 1) / image.max_band_rows)
    prove is_unchanged(before, after, band)
    mul_monotonic(band.top, y, before.width)
    mul_monotonic(y + 1, band.top + grid.pixel_rows(band), before.width)
  }
}

proof fn unchanged_band_has_no_flags(verdicts: Verdicts, band: Band, left: Int, top: Int) {
  spec pair = verdicts.pair

  require pair.is_same_size(),
    verdicts.threshold <= 1.0,
    is_unchanged(pair.before, pair.after, band)
  require band.top <= top < band.top + band.rows

  claim not verdicts.is_flagged(left, top)

  if pair.has_window(left, top) { model.unchanged_window_scores_1(pair, left, top) }
}

pub proof fn equal_images_have_no_flags(verdicts: Verdicts) {
  spec pair = verdicts.pair

  require pair.is_same_size(), pair.before.pixels == pair.after.pixels, verdicts.threshold <= 1.0

  claim every left in 0..pair.before.width {
    every top in 0..pair.before.height { not verdicts.is_flagged(left, top) }
  } by {
    unchanged_band_has_no_flags(verdicts, Band { top, rows: 1 }, left, top)
  }
}

// Whether the groups cover the flagged windows above this row.
pub spec fn covers_rows(forest: Groups, verdicts: Verdicts, bottom: Int) -> Bool {
  opaque

  every x in 0..verdicts.pair.before.width {
    every y in 0..bottom {
      if verdicts.is_flagged(x, y) { forest.covers(x, y) }
    }
  }
}

pub proof fn one_more_band(
  now: Groups,
  earlier: Groups,
  verdicts: Verdicts,
  band: Band,
  found: Scored?,
) {
  spec pair = verdicts.pair

  require pair.is_same_size(), verdicts.threshold <= 1.0
  require band.rows == image.max_band_rows or not pair.has_window(0, band.top + band.rows)
  require covers_rows(earlier, verdicts, band.top), now.keep(earlier)
  require if found is some(scored) {
    scored.is_right(verdicts, band) and now.keep(scored.flagged.groups)
  } else {
    is_unchanged(pair.before, pair.after, band)
  }

  claim covers_rows(now, verdicts, band.top + image.max_band_rows)

  prove every x in 0..pair.before.width {
    every y in band.top..band.top + band.rows {
      if verdicts.is_flagged(x, y) { now.covers(x, y) }
    }
  } by {
    if found is none { unchanged_band_has_no_flags(verdicts, band, x, y) }
  }
}
