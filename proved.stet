// What `compare` is proved to do about changed pixels. These follow from its claims about windows,
// but don't mention the formula, so they'd catch a mistake that the code and the model both had.

import ./chartdiff { Comparison, Image, Rect, compare }
import ./core/model { Pair, Verdicts }

spec fn pixel(picture: Image, x: Int, y: Int) -> Int {
  Int(picture.pixels.get(y * picture.width + x) else 0)
}

// How many gray levels the pixel at x, y has moved by.
spec fn change(before: Image, after: Image, x: Int, y: Int) -> Int {
  (pixel(before, x, y) - pixel(after, x, y)).abs()
}

// Whether the comparison fails a test, and has a box around the pixel.
spec fn reports(comparison: Comparison, x: Int, y: Int) -> Bool {
  comparison.has_changed() and any region in comparison.regions {
    spec box = region.box
    box.left <= x < box.left + box.width and box.top <= y < box.top + box.height
  }
}

pub proof fn threshold_1_finds_every_change(before: Image, after: Image, x: Size, y: Size) {
  require before.width == after.width, before.height == after.height
  require x < before.width, y < before.height, change(before, after, x, y) > 0

  claim reports(compare(before, after, 1.0), x, y)

  pair = Pair { before, after }
  (left, top) = window_over(pair, x, y)
  model.changed_window_scores_below_1(pair, left, top, x, y)
  prove Verdicts { pair, threshold: 1.0 }.is_flagged(left, top)
}

// That's so in an image of any size, and whatever else has changed.
pub proof fn default_finds_a_flipped_pixel(before: Image, after: Image, x: Size, y: Size) {
  require before.width == after.width, before.height == after.height
  require x < before.width, y < before.height, change(before, after, x, y) == 255

  claim reports(compare(before, after), x, y)

  pair = Pair { before, after }
  (left, top) = window_over(pair, x, y)
  model.plain_change_is_noticed(pair, left, top, x, y)
  prove Verdicts { pair, threshold: chartdiff.default_threshold }.is_flagged(left, top)
}

// How far one pixel may always move, by how many pixels a window has.
spec fn allowance(area: Int) -> Int {
  match area {
    1 => 8
    2..=6 => 2
    7..=13 => 3
    14..=20 => 4
    21..=29 => 5
    30..=41 => 6
    42..=55 => 7
    else => 8
  }
}

// That's 8 levels in an image of at least 8x8.
pub proof fn default_passes_one_faint_pixel(before: Image, after: Image, x: Size, y: Size) {
  require before.width == after.width, before.height == after.height
  require x < before.width, y < before.height
  require change(before, after, x, y) <= allowance(min(before.width, 8) * min(before.height, 8))
  require every row in 0..before.height {
    every column in 0..before.width {
      (column == x and row == y) or change(before, after, column, row) == 0
    }
  }

  claim not compare(before, after).has_changed()

  pair = Pair { before, after }
  verdicts = Verdicts { pair, threshold: chartdiff.default_threshold }

  allowance_is_faint(pair.window_area(), change(before, after, x, y))
  prove every left in 0..before.width {
    every top in 0..before.height { not verdicts.is_flagged(left, top) }
  } by {
    if pair.has_window(left, top) { model.faint_pixel_is_not_noticed(pair, left, top, x, y) }
  }
}

proof fn allowance_is_faint(area: Int, step: Int) {
  require 1 <= area <= 64, 0 <= step <= allowance(area)

  claim model.is_faint(step, area) and model.is_faint(-step, area)
}

// The window's mean has moved by 9 levels or more. That's in an image of any size, and whatever
// else has changed.
pub proof fn default_finds_a_new_shade(before: Image, after: Image, left: Size, top: Size) {
  spec pair = Pair { before, after }
  spec totals = pair.window_totals(left, top)

  require pair.is_same_size(), pair.has_window(left, top)
  require (totals.before - totals.after).abs() >= 9 * pair.window_area()

  spec comparison = compare(before, after)

  claim comparison.has_changed()
  claim any region in comparison.regions { pair.is_in_box(left, top, region.box) }

  model.shifted_window_is_noticed(pair, left, top)
  prove Verdicts { pair, threshold: chartdiff.default_threshold }.is_flagged(left, top)
}

pub proof fn default_passes_a_faint_wash(before: Image, after: Image, step: Int) {
  require before.width == after.width, before.height == after.height, -8 <= step <= 8
  require every y in 0..before.height {
    every x in 0..before.width { pixel(before, x, y) - pixel(after, x, y) == step }
  }

  claim not compare(before, after).has_changed()

  pair = Pair { before, after }
  verdicts = Verdicts { pair, threshold: chartdiff.default_threshold }

  prove every left in 0..before.width {
    every top in 0..before.height { not verdicts.is_flagged(left, top) }
  } by {
    if pair.has_window(left, top) { model.faint_wash_is_not_noticed(pair, left, top, step) }
  }
}

spec fn is_negative(negative: Image, picture: Image) -> Bool {
  negative.width == picture.width
    and negative.height == picture.height
    and every y in 0..picture.height {
      every x in 0..picture.width { pixel(negative, x, y) == 255 - pixel(picture, x, y) }
    }
}

// Each window scores exactly as it did, so a test has the same outcome.
pub proof fn negatives_are_judged_alike(light: Pair, dark: Pair, threshold: F64) {
  require light.is_same_size(), 0.1 <= threshold <= 1.0
  require is_negative(dark.before, light.before), is_negative(dark.after, light.after)

  claim every left in 0..light.before.width {
    every top in 0..light.before.height {
      if light.has_window(left, top) {
        identical(dark.window_score(left, top), light.window_score(left, top))
      }
    }
  } by {
    if light.has_window(left, top) { model.negative_window_scores_alike(light, dark, left, top) }
  }

  claim if compare(light.before, light.after, threshold) returns of_light {
    if compare(dark.before, dark.after, threshold) returns of_dark {
      of_dark.has_changed() == of_light.has_changed()
    }
  }

  (in_light, in_dark) = (Verdicts { pair: light, threshold }, Verdicts { pair: dark, threshold })
  prove every left in 0..light.before.width {
    every top in 0..light.before.height {
      in_dark.is_flagged(left, top) == in_light.is_flagged(left, top)
    }
  } by {
    if light.has_window(left, top) { model.negative_window_scores_alike(light, dark, left, top) }
  }

  changed_means_flagged(light, threshold, [], 0)
  changed_means_flagged(dark, threshold, [], 0)
}

proof fn changed_means_flagged(pair: Pair, threshold: F64, ignored: [Rect], tolerance: Int) {
  spec (before, after) = (pair.before, pair.after)
  spec verdicts = Verdicts { pair: pair.ignoring(ignored), threshold, tolerance }

  require 0 <= tolerance <= 60, ignored.size <= 1 << 48

  claim if compare(before, after, threshold, ignored, tolerance) returns comparison {
    comparison.has_changed() == any left in 0..before.width {
      any top in 0..before.height { verdicts.is_flagged(left, top) }
    }
  }

  if compare(before, after, threshold, ignored, tolerance) returns comparison
      and comparison.has_changed() {
    box = comparison.regions[0].box
    prove verdicts.fill(box)
  }
}

pub proof fn ignored_pixels_play_no_part(
  before: Image,
  after: Image,
  other: Image,
  threshold: F64,
  ignored: [Rect],
  tolerance: Int,
) {
  require other.width == after.width, other.height == after.height
  require every y in 0..after.height {
    every x in 0..after.width {
      model.is_ignored(ignored, x, y) or change(after, other, x, y) == 0
    }
  }

  claim if compare(before, after, threshold, ignored, tolerance) returns comparison {
    identical(compare(before, other, threshold, ignored, tolerance).regions, comparison.regions)
  }

  pair = Pair { before, after }
  if pair.is_same_size() { model.alike_outside_areas(pair, other, ignored) }
}

// So a test that passes goes on passing.
pub proof fn more_tolerance_flags_nothing_new(
  pair: Pair,
  threshold: F64,
  ignored: [Rect],
  lower: Int,
  higher: Int,
) {
  require 0 <= lower <= higher <= 60

  spec strict = Verdicts { pair: pair.ignoring(ignored), threshold, tolerance: lower }
  spec lenient = Verdicts { ..strict, tolerance: higher }

  claim every left in 0..pair.before.width {
    every top in 0..pair.before.height {
      if lenient.is_flagged(left, top) { strict.is_flagged(left, top) }
    }
  }

  claim if compare(pair.before, pair.after, threshold, ignored, lower) returns at_lower {
    if compare(pair.before, pair.after, threshold, ignored, higher) returns at_higher {
      if at_higher.has_changed() { at_lower.has_changed() }
    }
  }

  prove every left in 0..pair.before.width {
    every top in 0..pair.before.height {
      if lenient.is_flagged(left, top) { strict.is_flagged(left, top) }
    }
  } by {
    if strict.pair.is_excusable(left, top, lower) {
      model.more_tolerance_excuses_more(strict.pair, left, top, lower, higher)
    }
  }

  changed_means_flagged(pair, threshold, ignored, lower)
  changed_means_flagged(pair, threshold, ignored, higher)
}

pub proof fn threshold_1_finds_every_change_outside_areas(
  before: Image,
  after: Image,
  ignored: [Rect],
  x: Size,
  y: Size,
) {
  require x < before.width, y < before.height, change(before, after, x, y) > 0
  require not model.is_ignored(ignored, x, y)

  claim if compare(before, after, 1.0, ignored) returns comparison { reports(comparison, x, y) }

  given = Pair { before, after }
  if given.is_same_size() {
    pair = given.ignoring(ignored)
    (left, top) = window_over(pair, x, y)
    model.level_when_ignoring(given, ignored, x, y)
    model.changed_window_scores_below_1(pair, left, top, x, y)
    prove Verdicts { pair, threshold: 1.0 }.is_flagged(left, top)
  }
}

pub proof fn no_setting_hides_a_flipped_pixel(
  before: Image,
  after: Image,
  ignored: [Rect],
  tolerance: Int,
  x: Size,
  y: Size,
) {
  require before.width == after.width, before.height == after.height
  require model.can_ignore(before, ignored), 0 <= tolerance <= 60
  require x < before.width, y < before.height, change(before, after, x, y) == 255
  require not model.is_ignored(ignored, x, y)

  claim reports(compare(before, after, ignored: ignored, edge_tolerance: tolerance), x, y)

  pair = Pair { before, after }.ignoring(ignored)
  (left, top) = window_over(pair, x, y)
  model.level_when_ignoring(Pair { before, after }, ignored, x, y)
  model.plain_change_is_noticed(pair, left, top, x, y)
  model.flipped_pixel_is_not_excused(pair, left, top, x, y, tolerance)
  prove Verdicts { pair, threshold: chartdiff.default_threshold, tolerance }.is_flagged(left, top)
}

// The window is clear of the ignored areas, and its mean has moved by 9 levels or more.
pub proof fn no_setting_hides_a_new_shade(
  before: Image,
  after: Image,
  ignored: [Rect],
  tolerance: Int,
  left: Size,
  top: Size,
) {
  spec given = Pair { before, after }
  spec totals = given.window_totals(left, top)

  require given.is_same_size(), given.has_window(left, top)
  require model.can_ignore(before, ignored), 0 <= tolerance <= 60
  require (totals.before - totals.after).abs() >= 9 * given.window_area()
  require every y in top..top + given.window_height() {
    every x in left..left + given.window_width() { not model.is_ignored(ignored, x, y) }
  }

  spec comparison = compare(before, after, ignored: ignored, edge_tolerance: tolerance)

  claim comparison.has_changed()
  claim any region in comparison.regions { given.is_in_box(left, top, region.box) }

  pair = given.ignoring(ignored)
  model.clear_totals(given, ignored, left, top, given.window_width(), given.window_height())
  model.shifted_window_is_noticed(pair, left, top)
  prove pair.has_new_shade(left, top)
  prove Verdicts { pair, threshold: chartdiff.default_threshold, tolerance }.is_flagged(left, top)
}

// Whether two images have the same size, and the same pixels in the panel.
spec fn match_in(panel: Rect, picture: Image, other: Image) -> Bool {
  other.width == picture.width
    and other.height == picture.height
    and every y in panel.top..panel.top + panel.height {
      every x in panel.left..panel.left + panel.width { change(picture, other, x, y) == 0 }
    }
}

pub proof fn pixels_outside_the_panel_play_no_part(
  pair: Pair,
  other: Pair,
  threshold: F64,
  ignored: [Rect],
  tolerance: Int,
  panel: Rect,
) {
  require match_in(panel, pair.before, other.before), match_in(panel, pair.after, other.after)

  claim if compare(
    pair.before, pair.after, threshold, ignored, tolerance, panel,
  ) returns comparison {
    spec of_other = compare(other.before, other.after, threshold, ignored, tolerance, panel)
    identical(of_other.regions, comparison.regions)
  }

  if pair.is_same_size() and model.fits(pair.before, panel) {
    model.alike_inside_panel(pair, other, ignored, panel)
  }
}

pub proof fn no_box_leaves_the_panel(
  before: Image,
  after: Image,
  threshold: F64,
  ignored: [Rect],
  tolerance: Int,
  panel: Rect,
) {
  claim if compare(before, after, threshold, ignored, tolerance, panel) returns comparison {
    every region in comparison.regions {
      spec box = region.box
      panel.left <= box.left
        and panel.top <= box.top
        and box.left + box.width <= panel.left + panel.width
        and box.top + box.height <= panel.top + panel.height
    }
  }
}

pub proof fn no_panel_hides_a_flipped_pixel(
  before: Image,
  after: Image,
  ignored: [Rect],
  tolerance: Int,
  panel: Rect,
  x: Size,
  y: Size,
) {
  require before.width == after.width, before.height == after.height
  require model.can_ignore(before, ignored), 0 <= tolerance <= 60
  require panel.left <= x < panel.left + panel.width <= before.width
  require panel.top <= y < panel.top + panel.height <= before.height
  require change(before, after, x, y) == 255, not model.is_ignored(ignored, x, y)

  claim reports(
    compare(before, after, ignored: ignored, edge_tolerance: tolerance, panel: panel),
    x,
    y,
  )

  whole = Pair { before, after }.ignoring(ignored)
  model.level_when_ignoring(Pair { before, after }, ignored, x, y)

  // The pixel keeps both of its levels when the panel is cut out.
  model.level_in_panel(whole.before, panel, x, y)
  model.level_in_panel(whole.after, panel, x, y)

  (pair, column, row) = (whole.within(panel), x - panel.left, y - panel.top)
  (left, top) = window_over(pair, column, row)
  model.plain_change_is_noticed(pair, left, top, column, row)
  model.flipped_pixel_is_not_excused(pair, left, top, column, row, tolerance)
  prove Verdicts { pair, threshold: chartdiff.default_threshold, tolerance }.is_flagged(left, top)
}

// The window is one of the panel's and is clear of the ignored areas, and its mean has moved by 9
// levels or more.
pub proof fn no_panel_hides_a_new_shade(
  before: Image,
  after: Image,
  ignored: [Rect],
  tolerance: Int,
  panel: Rect,
  left: Size,
  top: Size,
) {
  spec given = Pair { before, after }
  spec (width, height) = (min(panel.width, 8), min(panel.height, 8))
  spec totals = given.totals(left, top, width, height)

  require given.is_same_size(), model.fits(before, panel)
  require model.can_ignore(before, ignored), 0 <= tolerance <= 60
  require panel.left <= left, left + width <= panel.left + panel.width
  require panel.top <= top, top + height <= panel.top + panel.height
  require (totals.before - totals.after).abs() >= 9 * (width * height)
  require every y in top..top + height {
    every x in left..left + width { not model.is_ignored(ignored, x, y) }
  }

  spec comparison =
    compare(before, after, ignored: ignored, edge_tolerance: tolerance, panel: panel)

  claim any region in comparison.regions { given.within(panel).is_in_box(left, top, region.box) }

  whole = given.ignoring(ignored)
  (pair, column, row) = (whole.within(panel), left - panel.left, top - panel.top)
  prove not model.is_ignored(ignored, left, top)
  model.clear_totals(given, ignored, left, top, width, height)
  model.totals_in_panel(whole, panel, column, row, width, height)
  model.shifted_window_is_noticed(pair, column, row)
  prove pair.has_new_shade(column, row)
  prove Verdicts { pair, threshold: chartdiff.default_threshold, tolerance }.is_flagged(column, row)
}

pub proof fn threshold_1_finds_every_change_in_a_panel(
  before: Image,
  after: Image,
  ignored: [Rect],
  panel: Rect,
  x: Size,
  y: Size,
) {
  require before.width == after.width, before.height == after.height
  require model.can_ignore(before, ignored)
  require panel.left <= x < panel.left + panel.width <= before.width
  require panel.top <= y < panel.top + panel.height <= before.height
  require change(before, after, x, y) > 0, not model.is_ignored(ignored, x, y)

  claim reports(compare(before, after, 1.0, ignored, panel: panel), x, y)

  whole = Pair { before, after }.ignoring(ignored)
  model.level_when_ignoring(Pair { before, after }, ignored, x, y)

  // The pixel keeps both of its levels when the panel is cut out.
  model.level_in_panel(whole.before, panel, x, y)
  model.level_in_panel(whole.after, panel, x, y)

  (pair, column, row) = (whole.within(panel), x - panel.left, y - panel.top)
  (left, top) = window_over(pair, column, row)
  model.changed_window_scores_below_1(pair, left, top, column, row)
  prove Verdicts { pair, threshold: 1.0 }.is_flagged(left, top)
}

// A pixel that moves by 69 levels or more is boxed whatever surrounds it, if there's no tolerance.
pub proof fn no_contrast_hides_a_plain_change(
  before: Image,
  after: Image,
  ignored: [Rect],
  panel: Rect?,
  x: Size,
  y: Size,
) {
  require before.width == after.width, before.height == after.height
  require model.can_ignore(before, ignored), x < before.width, y < before.height
  require if panel is some(rect) { model.fits(before, rect) and rect.has(x, y) }
  require change(before, after, x, y) >= 69, not model.is_ignored(ignored, x, y)

  claim reports(compare(before, after, ignored: ignored, panel: panel), x, y)

  whole = Pair { before, after }.ignoring(ignored)
  model.level_when_ignoring(Pair { before, after }, ignored, x, y)

  // The pixel keeps both of its levels when a panel is cut out.
  if panel is some(rect) {
    model.level_in_panel(whole.before, rect, x, y)
    model.level_in_panel(whole.after, rect, x, y)
  }

  (pair, column, row) = (whole.within(panel), x - model.origin(panel).0, y - model.origin(panel).1)
  (left, top) = window_over(pair, column, row)
  model.plain_change_is_noticed(pair, left, top, column, row)
  prove Verdicts { pair, threshold: chartdiff.default_threshold }.is_flagged(left, top)
}

// The ceiling only ever lowers a score, so a window that's too dissimilar is boxed unless it's
// excused.
pub proof fn no_window_outscores_its_similarity(
  given: Pair,
  threshold: F64,
  ignored: [Rect],
  tolerance: Int,
  panel: Rect?,
  left: Size,
  top: Size,
) {
  spec pair = given.ignoring(ignored).within(panel)
  spec similarity = F64(pair.window_terms(left, top).rounded_similarity())
  spec (x, y) = (model.origin(panel).0, model.origin(panel).1)

  require pair.has_window(left, top)

  claim F64(pair.window_score(left, top)) <= similarity
  claim if compare(
    given.before, given.after, threshold, ignored, tolerance, panel,
  ) returns comparison {
    not similarity < threshold
      or (tolerance > 0 and pair.is_excusable(left, top, tolerance))
      or any region in comparison.regions { pair.is_in_box(x + left, y + top, region.box) }
  }

  model.score_is_at_most_the_similarity(pair, left, top)
  prove if similarity < threshold
      and not (tolerance > 0 and pair.is_excusable(left, top, tolerance)) {
    Verdicts { pair, threshold, tolerance }.is_flagged(left, top)
  }
}

// If either call gives an answer, the other gives the same one.
pub proof fn a_whole_panel_changes_nothing(
  before: Image,
  after: Image,
  threshold: F64,
  ignored: [Rect],
  tolerance: Int,
) {
  require before.width > 0, before.height > 0

  spec whole = Rect { left: 0, top: 0, width: before.width, height: before.height }

  claim if compare(before, after, threshold, ignored, tolerance) returns comparison {
    identical(compare(before, after, threshold, ignored, tolerance, whole), comparison)
  }

  claim if compare(before, after, threshold, ignored, tolerance, whole) returns comparison {
    identical(compare(before, after, threshold, ignored, tolerance), comparison)
  }

  pair = Pair { before, after }.ignoring(ignored)
  if pair.is_same_size() {
    model.whole_panel_shows_all(pair.before, whole)
    model.whole_panel_shows_all(pair.after, whole)
  }
}

// Every pixel is in a window, and this is one of them.
spec fn window_over(pair: Pair, x: Int, y: Int) -> (Int, Int) {
  require 0 <= x < pair.before.width, 0 <= y < pair.before.height

  claim pair.has_window(result.0, result.1) and pair.window_has(result.0, result.1, x, y)

  (
    min(x, pair.before.width - pair.window_width()),
    min(y, pair.before.height - pair.window_height()),
  )
}
