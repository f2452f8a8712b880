// The calls that `compare` refuses, and what it says about each. A call gets the first refusal that
// applies, reading down through `check_settings` and then `why_nothing_is_judged`.

part of chartdiff

// Someone who writes 0 or 0.01 means "no tolerance" or "one percent", and would get a test that can
// hardly fail.
const min_threshold = 0.1

// Why a comparison was refused.
pub type Problem =
  | sizes_differ(Sizes)
  | bad_threshold(F64)
  | bad_tolerance(Int)
  | tolerance_at_threshold_1(Int)
  | empty_area(Rect)
  | area_outside(AreaOutside)
  | all_ignored
  | empty_panel(Rect)
  | panel_outside(PanelOutside)
  | panel_ignored(Rect)

pub data Sizes { before_width: Size, before_height: Size, after_width: Size, after_height: Size }

pub data AreaOutside { area: Rect, image_width: Size, image_height: Size }

pub data PanelOutside { panel: Rect, image_width: Size, image_height: Size }

// Makes the refusals that can be told before comparing. Returns the tolerance, now that it's known
// to be in range.
fn check_settings(
  before: Image,
  after: Image,
  threshold: F64,
  ignored: [Rect],
  edge_tolerance: Int,
) -> Tolerance fails Problem {
  // This refuses NaN too, which no score is below, so that every test would pass.
  if not (min_threshold <= threshold <= 1.0) { fail :bad_threshold(threshold) }
  if before.width != after.width or before.height != after.height {
    fail :sizes_differ(Sizes {
      before_width: before.width,
      before_height: before.height,
      after_width: after.width,
      after_height: after.height,
    })
  }

  tolerance = Tolerance.of(edge_tolerance) else fail :bad_tolerance(edge_tolerance)
  if tolerance > 0 and threshold == 1.0 { fail :tolerance_at_threshold_1(tolerance) }

  for area in ignored {
    if area.is_empty() { fail :empty_area(area) }
    if not before.contains(area) {
      fail :area_outside(AreaOutside {
        area,
        image_width: before.width,
        image_height: before.height,
      })
    }
  }

  tolerance
}

// Gives the refusal for a call that has passed those checks, but has no pixel to judge.
//
// These refusals aren't checked beforehand, since finding whether many areas cover an image can
// take longer than comparing it. The comparison tells from a mask that it needs anyway.
fn why_nothing_is_judged(picture: Image, ignored: [Rect], panel: Rect?) -> Problem {
  proved require ignored.all(area => not area.is_empty() and picture.contains(area))

  // With no panel, that mask was of the whole image, and was full. A panel's mask is only of the
  // panel, which keeps it quick in a large figure, so the rest has yet to be looked at.
  rect = panel else return :all_ignored
  if areas.cover_all(picture, ignored) { return :all_ignored }

  if rect.is_empty() { return :empty_panel(rect) }
  if not picture.contains(rect) {
    return :panel_outside(PanelOutside {
      panel: rect,
      image_width: picture.width,
      image_height: picture.height,
    })
  }

  :panel_ignored(rect)
}

Problem is Shown {
  fn text(self) -> Text {
    match self {
      :sizes_differ(sizes) => {
        before = "{sizes.before_width}x{sizes.before_height}"
        "the image was {before}, and is now {sizes.after_width}x{sizes.after_height}"
      }
      :bad_threshold(threshold) => {
        range = "from {min_threshold} to 1, where 1 is the strictest"
        "the threshold is {threshold}, but has to be {range}"
      }
      :bad_tolerance(tolerance) => {
        "the edge tolerance is {tolerance}, but has to be from 0 to {edges.max_tolerance}"
      }
      :tolerance_at_threshold_1(tolerance) => {
        limit = "0 at a threshold of 1, which flags every difference"
        "the edge tolerance is {tolerance}, but has to be {limit}"
      }
      :empty_area(area) => "the ignored area {describe(area)} is empty"
      :area_outside(outside) => {
        size = "{outside.image_width}x{outside.image_height}"
        "the ignored area {describe(outside.area)} isn't wholly inside the {size} image"
      }
      :all_ignored => "the ignored areas cover every pixel, so the test could never fail"
      :empty_panel(panel) => "the panel {describe(panel)} is empty"
      :panel_outside(outside) => {
        size = "{outside.image_width}x{outside.image_height}"
        "the panel {describe(outside.panel)} isn't wholly inside the {size} image"
      }
      :panel_ignored(panel) => {
        "the ignored areas cover the whole panel {describe(panel)}, so the test could never fail"
      }
    }
  }
}
