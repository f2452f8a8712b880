// Compares two images once the settings are checked. A panel is cut out first, then the changes in
// the ignored areas are taken out, and then the windows are scored, a band at a time.

import parallel
import ./areas { Mask }
import ./bands
import ./coverage
import ./edges { Tolerance }
import ./image { Grid, Image, Rect }
import ./model { Pair, Verdicts }
import ./regions { Region, Regions }
import ./similarity

pub data Findings {
  // Whether every pixel is the same in both images, including any that weren't judged.
  are_identical: Bool,
  // The mean score of the windows that were judged. It can be 1 even if the images differ.
  mean_score: F64,
  regions: List<Region>,
  excused_count: Int,
}

// Whether the boxes are just those that the verdicts call for, and only a tolerance excused any.
pub spec fn Findings.are_right(self, verdicts: Verdicts, panel: Rect?) -> Bool {
  coverage.boxes_every_flag(@regions, verdicts, panel)
    and coverage.has_tight_boxes(@regions, verdicts, panel)
    and (verdicts.tolerance > 0 or @excused_count == 0)
}

// Compares just the panel, and gives its boxes the whole image's positions. Returns none if it's
// empty, isn't wholly inside the images or is wholly ignored.
pub fn in_panel(
  before: Image,
  after: Image,
  threshold: F64,
  ignored: [Rect],
  tolerance: Tolerance,
  panel: Rect,
) -> Findings? {
  spec pair = Pair { before, after }.ignoring(ignored).within(panel)
  spec verdicts = Verdicts { pair, threshold, tolerance }

  require before.width == after.width, before.height == after.height
  require -1.0 <= threshold <= 1.0

  spec judged = in_all_windows(pair.before, pair.after, threshold, tolerance)

  claim terminates
  claim (result is not none) == model.can_judge(before, ignored, panel)
  claim if result is some(found) { found.are_identical == (before.pixels == after.pixels) }
  claim if result is some(found) and found.are_identical { found.regions.is_empty() }
  claim if result is some(found) { found.are_right(verdicts, panel) }

  claim if result is some(found) {
    identical(found.mean_score, judged.mean_score)
      and found.excused_count == judged.excused_count
      and coverage.are_moved(found.regions, judged.regions, panel)
  }

  if panel.is_empty() or not before.contains(panel) { return none }

  proof model.cut_out_shows_the_panel(before, panel)
  proof model.cut_out_shows_the_panel(after, panel)
  (was, now) = (image.cut_out(before, panel), image.cut_out(after, panel))
  parts = areas.within(ignored, panel)
  proof model.cutting_out_keeps_areas(Pair { before, after }, ignored, panel, parts)
  var found = try outside_areas(was, now, threshold, parts, tolerance)
  spec unmoved = found.regions
  for edit region in found.regions {
    region.box.left += panel.left
    region.box.top += panel.top
  }

  proof coverage.moving_keeps_boxes(found.regions, unmoved, verdicts, panel)
  found.for_whole_images(before, after)
}

// Takes out the changes in the ignored areas, and compares. Returns none if they cover every pixel.
pub fn outside_areas(
  before: Image,
  after: Image,
  threshold: F64,
  ignored: [Rect],
  tolerance: Tolerance,
) -> Findings? {
  require before.width == after.width, before.height == after.height
  require -1.0 <= threshold <= 1.0
  proved require ignored.all(area => before.contains(area))

  if ignored.is_empty() { return in_all_windows(before, after, threshold, tolerance) }
  mask = Mask.new(before.width, before.height, ignored)
  if mask.is_full() { return none }
  found = in_all_windows(before, mask.restore(before, after), threshold, tolerance)
  found.for_whole_images(before, after)
}

// Takes the findings on a part of these images, and has `are_identical` speak for all of them. They
// may be far larger than that part, so they're only read if it showed no difference.
fn Findings.for_whole_images(take self, before: Image, after: Image) -> Findings {
  Findings { ..self, are_identical: @are_identical and before.pixels == after.pixels }
}

// Scores the bands on all the cores, and joins their regions from the top.
pub fn in_all_windows(
  before: Image,
  after: Image,
  threshold: F64,
  tolerance: Tolerance,
) -> Findings {
  spec verdicts = Verdicts { pair: Pair { before, after }, threshold, tolerance }

  require before.width == after.width, before.height == after.height
  require -1.0 <= threshold <= 1.0

  claim terminates
  claim result.are_identical == (before.pixels == after.pixels)
  claim if result.are_identical { result.mean_score == 1.0 and result.regions.is_empty() }
  claim result.are_right(verdicts, none)

  // An empty image has no windows.
  if before.pixels.is_empty() { return no_difference() }

  grid = Grid.new(before.width, before.height)
  cutoff = similarity.Cutoff.new(threshold)
  scored_bands = parallel.filled_by(grid.band_count(), number => {
    bands.score(before, after, grid.band(number), cutoff, tolerance)
  })

  // No pixel has changed.
  if scored_bands.all(band => band is none) {
    proof bands.cover_every_pixel(before, after)
    proof bands.equal_images_have_no_flags(verdicts)
    return no_difference()
  }

  spec all_bands = scored_bands
  var shortfall = 0.0, found = Regions.new(), excused_count = 0
  for number, band in take scored_bands {
    invariant found.groups.are_tight(verdicts)
    invariant bands.covers_rows(found.groups, verdicts, number * image.max_band_rows)
    invariant 0
      <= excused_count
      <= if tolerance == 0 { 0 } else { image.max_strip_windows * (number * before.width) }

    spec earlier = found.groups
    if take band is some(scored) {
      shortfall += scored.shortfall
      excused_count += scored.excused_count
      found.add_band(take scored.flagged)
    }

    proof bands.one_more_band(found.groups, earlier, verdicts, grid.band(number), all_bands[number])
  }

  Findings {
    are_identical: false,
    mean_score: mean_score(shortfall, grid.across * grid.down),
    regions: found.groups.regions(grid),
    excused_count,
  }
}

fn no_difference() -> Findings {
  Findings { are_identical: true, mean_score: 1.0, regions: [], excused_count: 0 }
}

// The mean score of this many windows, which together fall short of 1 by `shortfall`.
pub fn mean_score(shortfall: F64, window_count: Int) -> F64 { 1.0 - shortfall / F64(window_count) }
