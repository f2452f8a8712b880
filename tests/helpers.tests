// What the tests of `compare` share. The images that scripts and benchmarks use too are in
// samples.stet.

import chartdiff { Comparison, Image, Rect }
import ./samples

// Takes its numbers in a report's order, as in "40x10 at (150, 5)".
pub fn rect(width: Size, height: Size, left: Size, top: Size) -> Rect {
  Rect { left, top, width, height }
}

// Most tests draw on a chart of 200x100.
pub fn blank_chart(level: u8) -> Image { samples.flat(200, 100, level) }

pub fn white() -> Image { blank_chart(255) }

pub fn whole_chart() -> Rect { samples.whole(white()) }

// Where that chart has a time stamp.
pub const stamp = rect(40, 10, 150, 5)

// A white chart whose columns from 100 on have these levels.
pub fn line(levels: [u8]) -> Image {
  samples.from_pixels(200, 100, (x, _) => levels.get(x - 100) else 255)
}

pub fn negative(picture: Image) -> Image { samples.with_levels(picture, level => 255 - level) }

// A chart in which each pixel whose x + y is even is black, and the others are white.
pub fn checkerboard() -> Image { negative(samples.checks(200, 100)) }

pub fn boxes(comparison: Comparison) -> List<Rect> { comparison.regions.map(region => region.box) }

// The report on two white charts with these settings, or the text of the refusal.
pub fn outcome(
  threshold: F64 = chartdiff.default_threshold,
  ignored: [Rect] = [],
  tolerance: Int = 0,
  panel: Rect? = none,
) -> Text {
  "{chartdiff.compare(white(), white(), threshold, ignored, tolerance, panel)}" catch e { "{e}" }
}
