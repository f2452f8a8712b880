// The calls that `compare` refuses, and what it says about each.

part of chartdiff

// Someone who writes 0 or 0.01 means "no tolerance" or "one percent", and would get a test that can
// hardly fail.
const min_threshold = 0.1

// Why a comparison was refused.
pub type Problem =
  | sizes_differ(Sizes)
  | bad_threshold(F64)
  | bad_tolerance(Int)
  | tolerance_at_threshold_1(Int)
  | empty_area(Rect)
  | area_outside(AreaOutside)
  | all_ignored
  | empty_panel(Rect)
  | panel_outside(PanelOutside)
  | panel_ignored(Rect)

pub data Sizes { before_width: Size, before_height: Size, after_width: Size, after_height: Size }

pub data AreaOutside { area: Rect, image_width: Size, image_height: Size }

pub data PanelOutside { panel: Rect, image_width: Size, image_height: Size }

Problem is Shown {
  fn text(self) -> Text {
    match self {
      :sizes_differ(sizes) => {
        before = "{sizes.before_width}x{sizes.before_height}"
        "the image was {before}, and is now {sizes.after_width}x{sizes.after_height}"
      }
      :bad_threshold(threshold) => {
        range = "from {min_threshold} to 1, where 1 is the strictest"
        "the threshold is {threshold}, but has to be {range}"
      }
      :bad_tolerance(tolerance) => {
        "the edge tolerance is {tolerance}, but has to be from 0 to {edges.max_tolerance}"
      }
      :tolerance_at_threshold_1(tolerance) => {
        limit = "0 at a threshold of 1, which flags every difference"
        "the edge tolerance is {tolerance}, but has to be {limit}"
      }
      :empty_area(area) => "the ignored area {describe(area)} is empty"
      :area_outside(outside) => {
        size = "{outside.image_width}x{outside.image_height}"
        "the ignored area {describe(outside.area)} isn't wholly inside the {size} image"
      }
      :all_ignored => "the ignored areas cover every pixel, so the test could never fail"
      :empty_panel(panel) => "the panel {describe(panel)} is empty"
      :panel_outside(outside) => {
        size = "{outside.image_width}x{outside.image_height}"
        "the panel {describe(outside.panel)} isn't wholly inside the {size} image"
      }
      :panel_ignored(panel) => {
        "the ignored areas cover the whole panel {describe(panel)}, so the test could never fail"
      }
    }
  }
}
