// Compares two renderings of a chart by structural similarity.

pub module

// A release has to prove every index, sum and `require`, here and in all that this calls.
must not panic

import parallel
import ./core/areas { Mask }
import ./core/bands
import ./core/coverage
import ./core/edges { Tolerance }
import ./core/image { Grid }
import ./core/model { Pair, Verdicts }
import ./core/regions { Regions }
import ./core/similarity

part core/refusals, core/report

pub type Image = image.Image
pub type Rect = image.Rect
pub type Region = regions.Region
pub type WrongPixelCount = image.WrongPixelCount

// At this threshold, a lone pixel in an 8x8 window may move by 8 gray levels, while one that moves
// by 69 scores too low even in the busiest window.
pub const default_threshold = 0.98

pub data Comparison {
  // The mean of all the windows' scores, from -1 to 1. Only identical images score 1.
  score: F64,
  // Where windows fell below the threshold and weren't excused, from the top.
  regions: List<Region>,
  // How many windows fell below the threshold, but were excused by the edge tolerance.
  excused_count: Int = 0,
}

// Whether the picture changed noticeably. Test this and not the score, in which a small change is
// diluted by the rest of the image.
pub fn Comparison.has_changed(self) -> Bool { not @regions.is_empty() }

// Scores every 8x8 window of two images of the same size, and puts boxes around those that score
// below the threshold. A threshold of 1 flags every difference, and a lower one, down to 0.1,
// allows more.
//
// Each pixel in the `ignored` areas is taken to have its before level in both images.
//
// An `edge_tolerance` from 1 to 60 excuses a window if its mean moved by less than 9 levels, and
// each of its pixels by at most 2 levels plus that percentage of the contrast around it. Use 50 for
// straight edges that move by up to about a quarter of a pixel. A corner or a hairline may fail
// sooner, and a small wrong digit may pass, which is found with no tolerance.
//
// A `panel` is judged as though it had been cut out of both images, but boxes and ignored areas
// keep the whole image's positions. Images that differ only outside it score just below 1.
pub fn compare(
  before: Image,
  after: Image,
  threshold: F64 = default_threshold,
  ignored: [Rect] = [],
  edge_tolerance: Int = 0,
  panel: Rect? = none,
) -> Comparison fails Problem {
  spec is_same_size = before.width == after.width and before.height == after.height
  spec verdicts = Verdicts {
    pair: Pair { before, after }.ignoring(ignored).within(panel),
    threshold,
    tolerance: edge_tolerance,
  }

  spec can_tolerate = edge_tolerance == 0 or (0 < edge_tolerance <= 60 and threshold < 1.0)

  claim terminates
  claim succeeds
    == (is_same_size
      and 0.1 <= threshold <= 1.0
      and can_tolerate
      and model.can_ignore(before, ignored)
      and model.can_judge(before, ignored, panel))

  // Identical images get a perfect score and no regions, and no others get that score.
  claim if succeeds { (result.score == 1.0) == (before.pixels == after.pixels) }
  claim if succeeds and before.pixels == after.pixels { result.regions.is_empty() }

  claim if succeeds {
    coverage.boxes_every_flag(result.regions, verdicts, panel)
      and coverage.has_tight_boxes(result.regions, verdicts, panel)
  }

  claim if succeeds and edge_tolerance == 0 { result.excused_count == 0 }

  // What the after image shows in the ignored areas, or either image outside the panel, plays no
  // part in the answer, except to keep its score below 1.
  claim if succeeds {
    spec judged =
      compare_windows(verdicts.pair.before, verdicts.pair.after, threshold, edge_tolerance)
    spec is_held_back = judged.score == 1.0 and before.pixels != after.pixels
    result.has_findings_of(judged, panel)
      and identical(result.score, if is_held_back { just_below_1 } else { judged.score })
  }

  // The boxes of a call with no settings, spelled out so that proofs about one needn't change.
  spec pair = Pair { before, after }
  spec by_score = Verdicts { pair, threshold }

  claim if succeeds and ignored.is_empty() and edge_tolerance == 0 and panel is none {
    every left in 0..before.width {
      every top in 0..before.height {
        if by_score.is_flagged(left, top) {
          any region in result.regions { pair.is_in_box(left, top, region.box) }
        }
      }
    }
  }

  claim if succeeds and ignored.is_empty() and edge_tolerance == 0 and panel is none {
    every region in result.regions {
      by_score.fill(region.box)
        and region.box.left + region.box.width <= before.width
        and region.box.top + region.box.height <= before.height
    }
  }

  tolerance = check_settings(before, after, threshold, ignored, edge_tolerance)
  found = if panel is some(rect) {
    compare_panel(before, after, threshold, ignored, tolerance, rect)
  } else {
    compare_unignored(before, after, threshold, ignored, tolerance)
  }

  found else fail why_nothing_is_judged(before, ignored, panel)
}

// Whether it has the other's count of excused windows, and its regions moved to the panel's place.
pub spec fn Comparison.has_findings_of(self, other: Comparison, panel: Rect?) -> Bool {
  @excused_count == other.excused_count and coverage.are_moved(@regions, other.regions, panel)
}

// Compares just the panel, and gives its boxes the whole image's positions. Returns none if it's
// empty, isn't wholly inside the images or is wholly ignored.
fn compare_panel(
  before: Image,
  after: Image,
  threshold: F64,
  ignored: [Rect],
  tolerance: Tolerance,
  panel: Rect,
) -> Comparison? {
  spec pair = Pair { before, after }.ignoring(ignored).within(panel)
  spec verdicts = Verdicts { pair, threshold, tolerance }

  require before.width == after.width, before.height == after.height
  require min_threshold <= threshold <= 1.0

  spec judged = compare_windows(pair.before, pair.after, threshold, tolerance)

  claim terminates
  claim (result is not none) == model.can_judge(before, ignored, panel)
  claim if result is some(found) {
    spec is_held_back = judged.score == 1.0 and before.pixels != after.pixels
    found.has_findings_of(judged, panel)
      and identical(found.score, if is_held_back { just_below_1 } else { judged.score })
  }

  claim if result is some(found) and before.pixels == after.pixels {
    found.score == 1.0 and found.regions.is_empty()
  }

  claim if result is some(found) {
    coverage.boxes_every_flag(found.regions, verdicts, panel)
      and coverage.has_tight_boxes(found.regions, verdicts, panel)
  }

  claim if result is some(found) and tolerance == 0 { found.excused_count == 0 }

  if panel.is_empty() or not before.contains(panel) { return none }

  proof model.cut_out_shows_the_panel(before, panel)
  proof model.cut_out_shows_the_panel(after, panel)
  (was, now) = (image.cut_out(before, panel), image.cut_out(after, panel))
  parts = areas.within(ignored, panel)
  proof model.cutting_out_keeps_areas(Pair { before, after }, ignored, panel, parts)
  var comparison = try compare_unignored(was, now, threshold, parts, tolerance)
  for edit region in comparison.regions {
    region.box.left += panel.left
    region.box.top += panel.top
  }

  held_back(comparison, before, after)
}

// Takes out the changes in the ignored areas, and compares. Returns none if they cover every pixel.
fn compare_unignored(
  before: Image,
  after: Image,
  threshold: F64,
  ignored: [Rect],
  tolerance: Tolerance,
) -> Comparison? {
  require before.width == after.width, before.height == after.height
  require min_threshold <= threshold <= 1.0
  proved require ignored.all(area => before.contains(area))

  if ignored.is_empty() { return compare_windows(before, after, threshold, tolerance) }
  mask = Mask.new(before.width, before.height, ignored)
  if mask.is_full() { return none }
  held_back(
    compare_windows(before, mask.restore(before, after), threshold, tolerance),
    before,
    after,
  )
}

// Only identical images score 1, even if all their differences were left out of the comparison.
fn held_back(take comparison: Comparison, before: Image, after: Image) -> Comparison {
  if comparison.score == 1.0 and before.pixels != after.pixels { comparison.score = just_below_1 }
  comparison
}

// The comparison itself, once the settings are checked and the ignored changes are taken out.
fn compare_windows(
  before: Image,
  after: Image,
  threshold: F64,
  tolerance: Tolerance,
) -> Comparison {
  spec verdicts = Verdicts { pair: Pair { before, after }, threshold, tolerance }

  require before.width == after.width, before.height == after.height
  require min_threshold <= threshold <= 1.0

  claim terminates
  claim (result.score == 1.0) == (before.pixels == after.pixels)
  claim if before.pixels == after.pixels { result.regions.is_empty() }
  claim coverage.boxes_every_flag(result.regions, verdicts, none)
    and coverage.has_tight_boxes(result.regions, verdicts, none)
  claim if tolerance == 0 { result.excused_count == 0 }

  // An empty image has no windows.
  if before.pixels.is_empty() { return Comparison { score: 1.0, regions: [] } }

  grid = Grid.new(before.width, before.height)
  cutoff = similarity.Cutoff.new(threshold)
  scored_bands = parallel.filled_by(grid.band_count(), number => {
    bands.score(before, after, grid.band(number), cutoff, tolerance)
  })

  // No pixel has changed.
  if scored_bands.all(band => band is none) {
    proof bands.cover_every_pixel(before, after)
    proof bands.equal_images_have_no_flags(verdicts)
    return Comparison { score: 1.0, regions: [] }
  }

  spec all_bands = scored_bands
  var shortfall = 0.0, found = Regions.new(), excused_count = 0
  for number, band in take scored_bands {
    invariant found.groups.are_tight(verdicts)
    invariant bands.covers_rows(found.groups, verdicts, number * image.max_band_rows)
    invariant 0 <= excused_count <= if tolerance == 0 { 0 } else { 1024 * (number * before.width) }

    spec earlier = found.groups
    if take band is some(scored) {
      shortfall += scored.shortfall
      proof mul_monotonic(number + 1, before.height, before.width)
      excused_count += scored.excused_count
      found.add_band(take scored.flagged)
    }

    proof bands.one_more_band(found.groups, earlier, verdicts, grid.band(number), all_bands[number])
  }

  proof unfold bands.covers_rows(found.groups, verdicts, grid.band_count() * image.max_band_rows)
  proof unfold found.groups.are_tight(verdicts)
  proof mul_monotonic(grid.across, before.width, grid.down)
  proof mul_monotonic(grid.down, before.height, before.width)
  score = mean_score(shortfall, grid.across * grid.down)
  Comparison { score, regions: found.groups.regions(grid), excused_count }
}

const just_below_1 = 1.0 - F64.epsilon() / 2.0

// The score of two images that differ. Over billions of windows, the mean could round up to 1.
fn mean_score(shortfall: F64, window_count: Int) -> F64 {
  claim result != 1.0

  min(1.0 - shortfall / F64(window_count), just_below_1)
}
