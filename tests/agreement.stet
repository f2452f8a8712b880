// Checks a whole comparison against the plain version.

import chartdiff { Image, Rect }
import ./plain

// Whether the boxes are the plain version's exactly, and the scores to within rounding.
pub fn holds(before: Image, after: Image, rough_threshold: F64, ignored: [Rect] = []) -> Bool {
  scored = plain.scored_windows(before, plain.ignoring(before, after, ignored))

  // A window that's within rounding of the threshold could rightly fall on either side of it. So
  // the threshold moves, away from the nearer end of its range.
  step = if rough_threshold < 0.5 { plain.rounding } else { -plain.rounding }
  var threshold = rough_threshold
  while scored.any(each => (each.score - threshold).abs() <= plain.rounding) { threshold += step }

  found = chartdiff.compare(before, after, threshold, ignored)
  expected = plain.regions(scored, threshold)
  if found.regions.map(region => region.box) != expected.map(region => region.box) { return false }
  for i, region in found.regions {
    if not is_close(region.lowest_score, expected[i].lowest_score) { return false }
  }

  is_close(found.score, plain.overall_score(scored))
}

pub fn is_close(a: F64, b: F64) -> Bool { (a - b).abs() <= plain.rounding }
