// Writes a comparison out for the person whose test has failed.

part of chartdiff

// A report for a failing test, with a line for each region. Its scores are rounded down, so that
// one which is below 1, or below the threshold, is shown that way.
Comparison is Shown {
  fn text(self) -> Text {
    var report = "score {rounded_down(@score, 6)}, {@regions.size.with_noun("region", "regions")}"
    if @excused_count > 0 {
      report.add(", {@excused_count.with_noun("window", "windows")} excused")
    }

    for region in @regions {
      report.add("\n  {describe(region.box)}, lowest score {rounded_down(region.lowest_score, 3)}")
    }

    report
  }
}

fn describe(rect: Rect) -> Text { "{rect.width}x{rect.height} at ({rect.left}, {rect.top})" }

fn rounded_down(score: F64, places: Int) -> Text {
  require 0 <= places <= 6

  scale = 10.0.powi(places)
  ((score * scale).floor() / scale).to_fixed(places)
}
