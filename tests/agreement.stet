// Checks a whole comparison against the plain version.

import chartdiff { Image, Rect }
import ./plain
import ./samples

// Whether the boxes and the count of excused windows are the plain version's exactly, and the
// scores to within rounding.
pub fn holds(
  before: Image,
  after: Image,
  rough_threshold: F64,
  ignored: [Rect] = [],
  tolerance: Int = 0,
  panel: Rect? = none,
) -> Bool {
  judged = panel else samples.whole(before)
  compared = plain.ignoring(before, after, ignored)
  scored = plain.scored_windows(before, compared, panel)

  // A window that's within rounding of the threshold could rightly fall on either side of it. So
  // the threshold moves, away from the nearer end of its range.
  step = if rough_threshold < 0.5 { plain.rounding } else { -plain.rounding }
  var threshold = rough_threshold
  while scored.any(each => (each.score - threshold).abs() <= plain.rounding) { threshold += step }

  found = chartdiff.compare(before, after, threshold, ignored, tolerance, panel)
  unexcused = scored.filter(each => {
    not (tolerance > 0
      and each.score < threshold
      and plain.is_excusable(before, compared, judged, each.window, tolerance))
  })

  if found.excused_count != scored.size - unexcused.size { return false }

  expected = plain.regions(unexcused, threshold)
  if found.regions.map(region => region.box) != expected.map(region => region.box) { return false }
  for i, region in found.regions {
    if not is_close(region.lowest_score, expected[i].lowest_score) { return false }
  }

  is_close(found.score, plain.overall_score(scored))
}

pub fn is_close(a: F64, b: F64) -> Bool { (a - b).abs() <= plain.rounding }
