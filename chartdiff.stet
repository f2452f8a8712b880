// Compares two renderings of a chart by structural similarity.

pub module

// A release has to prove every index, sum and `require`, here and in all that this calls.
must not panic

import ./core/areas
import ./core/coverage
import ./core/edges { Tolerance }
import ./core/findings { Findings }
import ./core/image
import ./core/model { Pair, Verdicts }
import ./core/regions

part core/refusals, core/report

pub type Image = image.Image
pub type Rect = image.Rect
pub type Region = regions.Region
pub type WrongPixelCount = image.WrongPixelCount

// At this threshold, a lone pixel in an 8x8 window may move by 8 gray levels, while one that moves
// by 69 scores too low even in the busiest window.
pub const default_threshold = 0.98

pub data Comparison {
  // The mean of all the windows' scores, from -1 to 1. Only identical images score 1.
  score: F64,
  // Where windows fell below the threshold and weren't excused, from the top.
  regions: List<Region>,
  // How many windows fell below the threshold, but were excused by the edge tolerance.
  excused_count: Int = 0,
}

// Whether the picture changed noticeably. Test this and not the score, in which a small change is
// diluted by the rest of the image.
pub fn Comparison.has_changed(self) -> Bool { not @regions.is_empty() }

// Scores every 8x8 window of two images of the same size, and puts boxes around those that score
// below the threshold. A threshold of 1 flags every difference, and a lower one, down to 0.1,
// allows more.
//
// Each pixel in the `ignored` areas is taken to have its before level in both images.
//
// An `edge_tolerance` from 1 to 60 excuses a window if its mean moved by less than 9 levels, and
// each of its pixels by at most 2 levels plus that percentage of the contrast around it. Use 50 for
// straight edges that move by up to about a quarter of a pixel. A corner or a hairline may fail
// sooner, and a small wrong digit may pass, which is found with no tolerance.
//
// A `panel` is judged as though it had been cut out of both images, but boxes and ignored areas
// keep the whole image's positions. Images that differ only outside it score just below 1.
pub fn compare(
  before: Image,
  after: Image,
  threshold: F64 = default_threshold,
  ignored: [Rect] = [],
  edge_tolerance: Int = 0,
  panel: Rect? = none,
) -> Comparison fails Problem {
  spec is_same_size = before.width == after.width and before.height == after.height
  spec verdicts = Verdicts {
    pair: Pair { before, after }.ignoring(ignored).within(panel),
    threshold,
    tolerance: edge_tolerance,
  }

  spec can_tolerate = edge_tolerance == 0 or (0 < edge_tolerance <= 60 and threshold < 1.0)

  claim terminates
  claim succeeds
    == (is_same_size
      and 0.1 <= threshold <= 1.0
      and can_tolerate
      and model.can_ignore(before, ignored)
      and model.can_judge(before, ignored, panel))

  // Identical images get a perfect score and no regions, and no others get that score.
  claim if succeeds { (result.score == 1.0) == (before.pixels == after.pixels) }
  claim if succeeds and before.pixels == after.pixels { result.regions.is_empty() }

  claim if succeeds {
    coverage.boxes_every_flag(result.regions, verdicts, panel)
      and coverage.has_tight_boxes(result.regions, verdicts, panel)
  }

  claim if succeeds and edge_tolerance == 0 { result.excused_count == 0 }

  // What the after image shows in the ignored areas, or either image outside the panel, plays no
  // part in the answer, except to keep its score below 1.
  claim if succeeds {
    spec found =
      findings.in_all_windows(verdicts.pair.before, verdicts.pair.after, threshold, edge_tolerance)
    spec judged = conclude(Findings { ..found, are_identical: before.pixels == after.pixels })
    result.has_findings_of(judged, panel) and identical(result.score, judged.score)
  }

  tolerance = check_settings(before, after, threshold, ignored, edge_tolerance)
  found = if panel is some(rect) {
    findings.in_panel(before, after, threshold, ignored, tolerance, rect)
  } else {
    findings.outside_areas(before, after, threshold, ignored, tolerance)
  }

  conclude(found else fail why_nothing_is_judged(before, ignored, panel))
}

fn conclude(take found: Findings) -> Comparison {
  score = overall_score(found.mean_score, found.are_identical)
  Comparison { score, regions: take found.regions, excused_count: found.excused_count }
}

const just_below_1 = 1.0 - F64.epsilon() / 2.0

// Only identical images score 1. Others can have a mean of 1 too, if all their differences are
// ignored or outside the panel, or if the mean of billions of windows rounds up.
fn overall_score(mean_score: F64, are_identical: Bool) -> F64 {
  claim (result == 1.0) == are_identical
  claim if not are_identical and mean_score < 1.0 { result == mean_score }
  claim if not are_identical and mean_score == 1.0 { result == just_below_1 }

  if are_identical { 1.0 } else { min(mean_score, just_below_1) }
}

// Whether it has the other's count of excused windows, and its regions moved to the panel's place.
pub spec fn Comparison.has_findings_of(self, other: Comparison, panel: Rect?) -> Bool {
  @excused_count == other.excused_count and coverage.are_moved(@regions, other.regions, panel)
}
