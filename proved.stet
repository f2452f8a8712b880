// The laws that `compare` is proved to keep, in four groups: changes that are always boxed, changes
// that always pass, how one call compares with another, and what holds of any one call.
//
// They follow from its claims about windows. The first two groups speak only of pixels and boxes,
// so they'd catch a mistake in the formula that the code and the model both had. Three later laws
// also name the model's scores or flags, and `no_window_outscores_its_similarity` names a part of
// the formula itself.

import ./chartdiff { Comparison, Image, Rect, compare }
import ./core/model { Pair, Verdicts }

part core/proofs/proved

spec fn pixel(picture: Image, x: Int, y: Int) -> Int {
  Int(picture.pixels.get(y * picture.width + x) else 0)
}

// How many gray levels the pixel at x, y has moved by.
spec fn change(before: Image, after: Image, x: Int, y: Int) -> Int {
  (pixel(before, x, y) - pixel(after, x, y)).abs()
}

// Whether the comparison fails a test, and has a box around the pixel.
spec fn reports(comparison: Comparison, x: Int, y: Int) -> Bool {
  comparison.has_changed() and any region in comparison.regions {
    spec box = region.box
    box.left <= x < box.left + box.width and box.top <= y < box.top + box.height
  }
}

// Whether the images are of one size, and `compare` would accept the areas, and any panel's place.
spec fn can_compare(before: Image, after: Image, ignored: [Rect], panel: Rect?) -> Bool {
  before.width == after.width
    and before.height == after.height
    and model.can_ignore(before, ignored)
    and model.fits(before, panel_or_whole(before, panel))
}

spec fn panel_or_whole(picture: Image, panel: Rect?) -> Rect {
  panel else Rect { left: 0, top: 0, width: picture.width, height: picture.height }
}

// Whether the pixel is in the panel, or else the image, and is outside the ignored areas.
spec fn is_judged(picture: Image, ignored: [Rect], panel: Rect?, x: Size, y: Size) -> Bool {
  panel_or_whole(picture, panel).has(x, y) and not model.is_ignored(ignored, x, y)
}

// 1. Changes that are always boxed, with any ignored areas and panel, whatever else has changed.

// At a threshold of 1, which allows no tolerance, any changed pixel is boxed.
pub proof fn threshold_1_finds_every_change(
  before: Image,
  after: Image,
  ignored: [Rect],
  panel: Rect?,
  x: Size,
  y: Size,
) {
  require can_compare(before, after, ignored, panel), is_judged(before, ignored, panel, x, y)
  require change(before, after, x, y) > 0

  claim reports(compare(before, after, 1.0, ignored, panel: panel), x, y)

  spot = locate(before, after, ignored, panel, x, y)
  model.changed_window_scores_below_1(spot.pair, spot.left, spot.top, spot.x, spot.y)
  prove spot.is_flagged(1.0, 0)
}

// At the default threshold and with no tolerance, a pixel that moves by 69 levels or more is boxed.
pub proof fn no_contrast_hides_a_plain_change(
  before: Image,
  after: Image,
  ignored: [Rect],
  panel: Rect?,
  x: Size,
  y: Size,
) {
  require can_compare(before, after, ignored, panel), is_judged(before, ignored, panel, x, y)
  require change(before, after, x, y) >= 69

  claim reports(compare(before, after, ignored: ignored, panel: panel), x, y)

  spot = locate(before, after, ignored, panel, x, y)
  model.plain_change_is_noticed(spot.pair, spot.left, spot.top, spot.x, spot.y)
  prove spot.is_flagged(chartdiff.default_threshold, 0)
}

// At the default threshold and any tolerance, a pixel that flips between black and white is boxed.
pub proof fn no_tolerance_hides_a_flipped_pixel(
  before: Image,
  after: Image,
  ignored: [Rect],
  tolerance: Int,
  panel: Rect?,
  x: Size,
  y: Size,
) {
  require can_compare(before, after, ignored, panel), is_judged(before, ignored, panel, x, y)
  require change(before, after, x, y) == 255, 0 <= tolerance <= 60

  spec comparison =
    compare(before, after, ignored: ignored, edge_tolerance: tolerance, panel: panel)

  claim reports(comparison, x, y)

  spot = locate(before, after, ignored, panel, x, y)
  model.plain_change_is_noticed(spot.pair, spot.left, spot.top, spot.x, spot.y)
  model.flipped_pixel_is_not_excused(spot.pair, spot.left, spot.top, spot.x, spot.y, tolerance)
  prove spot.is_flagged(chartdiff.default_threshold, tolerance)
}

// At the default threshold and any tolerance, a window whose mean moves by 9 levels or more is
// boxed, if it's one of the panel's, or else the image's, and is clear of the ignored areas.
pub proof fn no_tolerance_hides_a_new_shade(
  before: Image,
  after: Image,
  ignored: [Rect],
  tolerance: Int,
  panel: Rect?,
  left: Size,
  top: Size,
) {
  spec given = Pair { before, after }
  spec bounds = panel_or_whole(before, panel)
  spec (width, height) = (min(bounds.width, 8), min(bounds.height, 8))
  spec totals = given.totals(left, top, width, height)

  require can_compare(before, after, ignored, panel), 0 <= tolerance <= 60
  require bounds.left <= left, left + width <= bounds.left + bounds.width
  require bounds.top <= top, top + height <= bounds.top + bounds.height
  require every y in top..top + height {
    every x in left..left + width { not model.is_ignored(ignored, x, y) }
  }

  require (totals.before - totals.after).abs() >= 9 * (width * height)

  spec comparison =
    compare(before, after, ignored: ignored, edge_tolerance: tolerance, panel: panel)

  claim comparison.has_changed()
  claim any region in comparison.regions { given.within(panel).is_in_box(left, top, region.box) }

  whole = given.ignoring(ignored)
  (pair, column, row) = (whole.within(panel), left - bounds.left, top - bounds.top)
  prove not model.is_ignored(ignored, left, top)
  model.clear_totals(given, ignored, left, top, width, height)
  if panel is some(rect) {
    model.totals_in_panel(whole, rect, column, row, width, height)
  }

  model.shifted_window_is_noticed(pair, column, row)
  prove pair.has_new_shade(column, row)
  prove Verdicts { pair, threshold: chartdiff.default_threshold, tolerance }.is_flagged(column, row)
}

// 2. Changes that always pass, with the default settings.

// How far one pixel may always move, by how many pixels a window has.
spec fn allowance(area: Int) -> Int {
  match area {
    1 => 8
    2..=6 => 2
    7..=13 => 3
    14..=20 => 4
    21..=29 => 5
    30..=41 => 6
    42..=55 => 7
    else => 8
  }
}

// Just one pixel moves, and within its allowance. That's 8 levels in an image of at least 8x8.
pub proof fn default_passes_one_faint_pixel(before: Image, after: Image, x: Size, y: Size) {
  require before.width == after.width, before.height == after.height
  require x < before.width, y < before.height
  require change(before, after, x, y) <= allowance(min(before.width, 8) * min(before.height, 8))
  require every row in 0..before.height {
    every column in 0..before.width {
      (column == x and row == y) or change(before, after, column, row) == 0
    }
  }

  claim not compare(before, after).has_changed()

  pair = Pair { before, after }
  verdicts = Verdicts { pair, threshold: chartdiff.default_threshold }

  allowance_is_faint(pair.window_area(), change(before, after, x, y))
  prove every left in 0..before.width {
    every top in 0..before.height { not verdicts.is_flagged(left, top) }
  } by {
    if pair.has_window(left, top) { model.faint_pixel_is_not_noticed(pair, left, top, x, y) }
  }

  changed_means_flagged(pair, chartdiff.default_threshold, [], 0, none)
}

// Every pixel moves by the same step, of 8 levels or fewer.
pub proof fn default_passes_a_faint_wash(before: Image, after: Image, step: Int) {
  require before.width == after.width, before.height == after.height, -8 <= step <= 8
  require every y in 0..before.height {
    every x in 0..before.width { pixel(before, x, y) - pixel(after, x, y) == step }
  }

  claim not compare(before, after).has_changed()

  pair = Pair { before, after }
  verdicts = Verdicts { pair, threshold: chartdiff.default_threshold }

  prove every left in 0..before.width {
    every top in 0..before.height { not verdicts.is_flagged(left, top) }
  } by {
    if pair.has_window(left, top) { model.faint_wash_is_not_noticed(pair, left, top, step) }
  }
}

// 3. How one call compares with another.

pub proof fn ignored_pixels_play_no_part(
  before: Image,
  after: Image,
  other: Image,
  threshold: F64,
  ignored: [Rect],
  tolerance: Int,
  panel: Rect?,
) {
  require other.width == after.width, other.height == after.height
  require every y in 0..after.height {
    every x in 0..after.width {
      model.is_ignored(ignored, x, y) or change(after, other, x, y) == 0
    }
  }

  claim if compare(before, after, threshold, ignored, tolerance, panel) returns comparison {
    spec of_other = compare(before, other, threshold, ignored, tolerance, panel)
    identical(of_other.regions, comparison.regions)
  }

  pair = Pair { before, after }
  if pair.is_same_size() { model.alike_outside_areas(pair, other, ignored) }
}

// Whether two images have the same size, and the same pixels in the panel.
spec fn match_in(panel: Rect, picture: Image, other: Image) -> Bool {
  other.width == picture.width
    and other.height == picture.height
    and every y in panel.top..panel.top + panel.height {
      every x in panel.left..panel.left + panel.width { change(picture, other, x, y) == 0 }
    }
}

pub proof fn pixels_outside_the_panel_play_no_part(
  pair: Pair,
  other: Pair,
  threshold: F64,
  ignored: [Rect],
  tolerance: Int,
  panel: Rect,
) {
  require match_in(panel, pair.before, other.before), match_in(panel, pair.after, other.after)

  claim if compare(
    pair.before, pair.after, threshold, ignored, tolerance, panel,
  ) returns comparison {
    spec of_other = compare(other.before, other.after, threshold, ignored, tolerance, panel)
    identical(of_other.regions, comparison.regions)
  }

  if pair.is_same_size() and model.fits(pair.before, panel) {
    model.alike_inside_panel(pair, other, ignored, panel)
  }
}

// With a panel that's the whole image or with none, if either call gives an answer, the other gives
// the same one.
pub proof fn a_whole_panel_changes_nothing(
  before: Image,
  after: Image,
  threshold: F64,
  ignored: [Rect],
  tolerance: Int,
) {
  require before.width > 0, before.height > 0

  spec whole = Rect { left: 0, top: 0, width: before.width, height: before.height }

  claim if compare(before, after, threshold, ignored, tolerance) returns comparison {
    identical(compare(before, after, threshold, ignored, tolerance, whole), comparison)
  }

  claim if compare(before, after, threshold, ignored, tolerance, whole) returns comparison {
    identical(compare(before, after, threshold, ignored, tolerance), comparison)
  }

  pair = Pair { before, after }.ignoring(ignored)
  if pair.is_same_size() {
    model.whole_panel_shows_all(pair.before, whole)
    model.whole_panel_shows_all(pair.after, whole)
  }
}

// A test that passes goes on passing at a higher tolerance.
pub proof fn more_tolerance_flags_nothing_new(
  pair: Pair,
  threshold: F64,
  ignored: [Rect],
  lower: Int,
  higher: Int,
  panel: Rect?,
) {
  require 0 <= lower <= higher <= 60

  spec strict = Verdicts { pair: pair.ignoring(ignored).within(panel), threshold, tolerance: lower }
  spec lenient = Verdicts { ..strict, tolerance: higher }

  claim every left in 0..strict.pair.before.width {
    every top in 0..strict.pair.before.height {
      if lenient.is_flagged(left, top) { strict.is_flagged(left, top) }
    }
  }

  claim if compare(pair.before, pair.after, threshold, ignored, lower, panel) returns at_lower {
    if compare(pair.before, pair.after, threshold, ignored, higher, panel) returns at_higher {
      if at_higher.has_changed() { at_lower.has_changed() }
    }
  }

  prove every left in 0..strict.pair.before.width {
    every top in 0..strict.pair.before.height {
      if lenient.is_flagged(left, top) { strict.is_flagged(left, top) }
    }
  } by {
    if strict.pair.is_excusable(left, top, lower) {
      model.more_tolerance_excuses_more(strict.pair, left, top, lower, higher)
    }
  }

  // Each of the two tests fails just when it has a flagged window.
  changed_means_flagged(pair, threshold, ignored, lower, panel)
  changed_means_flagged(pair, threshold, ignored, higher, panel)
}

spec fn is_negative(negative: Image, picture: Image) -> Bool {
  negative.width == picture.width
    and negative.height == picture.height
    and every y in 0..picture.height {
      every x in 0..picture.width { pixel(negative, x, y) == 255 - pixel(picture, x, y) }
    }
}

// In the negatives of two images, each window scores exactly as it did, so a test has the same
// outcome.
pub proof fn negatives_are_judged_alike(light: Pair, dark: Pair, threshold: F64) {
  require light.is_same_size(), 0.1 <= threshold <= 1.0
  require is_negative(dark.before, light.before), is_negative(dark.after, light.after)

  claim every left in 0..light.before.width {
    every top in 0..light.before.height {
      if light.has_window(left, top) {
        identical(dark.window_score(left, top), light.window_score(left, top))
      }
    }
  } by {
    if light.has_window(left, top) { model.negative_window_scores_alike(light, dark, left, top) }
  }

  claim if compare(light.before, light.after, threshold) returns of_light {
    if compare(dark.before, dark.after, threshold) returns of_dark {
      of_dark.has_changed() == of_light.has_changed()
    }
  }

  (in_light, in_dark) = (Verdicts { pair: light, threshold }, Verdicts { pair: dark, threshold })
  prove every left in 0..light.before.width {
    every top in 0..light.before.height {
      in_dark.is_flagged(left, top) == in_light.is_flagged(left, top)
    }
  } by {
    if light.has_window(left, top) { model.negative_window_scores_alike(light, dark, left, top) }
  }

  changed_means_flagged(light, threshold, [], 0, none)
  changed_means_flagged(dark, threshold, [], 0, none)
}

// 4. What holds of any one call.

pub proof fn no_box_leaves_the_panel(
  before: Image,
  after: Image,
  threshold: F64,
  ignored: [Rect],
  tolerance: Int,
  panel: Rect,
) {
  claim if compare(before, after, threshold, ignored, tolerance, panel) returns comparison {
    every region in comparison.regions {
      spec box = region.box
      panel.left <= box.left
        and panel.top <= box.top
        and box.left + box.width <= panel.left + panel.width
        and box.top + box.height <= panel.top + panel.height
    }
  }
}

// The ceiling only ever lowers a score, so a window that's too dissimilar is boxed unless it's
// excused.
pub proof fn no_window_outscores_its_similarity(
  given: Pair,
  threshold: F64,
  ignored: [Rect],
  tolerance: Int,
  panel: Rect?,
  left: Size,
  top: Size,
) {
  spec pair = given.ignoring(ignored).within(panel)
  spec similarity = F64(pair.window_terms(left, top).rounded_similarity())
  spec (x, y) = (model.origin(panel).0, model.origin(panel).1)

  require pair.has_window(left, top)

  claim F64(pair.window_score(left, top)) <= similarity
  claim if compare(
    given.before, given.after, threshold, ignored, tolerance, panel,
  ) returns comparison {
    not similarity < threshold
      or (tolerance > 0 and pair.is_excusable(left, top, tolerance))
      or any region in comparison.regions { pair.is_in_box(x + left, y + top, region.box) }
  }

  model.score_is_at_most_the_similarity(pair, left, top)
  prove if similarity < threshold
      and not (tolerance > 0 and pair.is_excusable(left, top, tolerance)) {
    Verdicts { pair, threshold, tolerance }.is_flagged(left, top)
  }
}
