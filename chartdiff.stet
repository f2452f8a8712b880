// Compares two renderings of a chart by structural similarity.

pub module

import ./core/image { Grid }
import ./core/similarity
import ./core/sums

pub type Image = image.Image
pub type Rect = image.Rect
pub type WrongPixelCount = image.WrongPixelCount

pub data Comparison {
  // The mean of all the windows' scores, from -1 to 1. Only identical images score 1.
  score: F64,
}

// Why a comparison was refused.
pub type Problem = sizes_differ(Sizes)

pub data Sizes { before_width: Size, before_height: Size, after_width: Size, after_height: Size }

Problem is Shown {
  fn text(self) -> Text {
    match self {
      :sizes_differ(sizes) => {
        before = "{sizes.before_width}x{sizes.before_height}"
        "the image was {before}, and is now {sizes.after_width}x{sizes.after_height}"
      }
    }
  }
}

// Scores every 8x8 window of two images of the same size.
pub fn compare(before: Image, after: Image) -> Comparison fails Problem {
  if before.width != after.width or before.height != after.height {
    fail :sizes_differ(Sizes {
      before_width: before.width,
      before_height: before.height,
      after_width: after.width,
      after_height: after.height,
    })
  }

  // This is the commonest case, and it takes in empty images, which have no windows.
  if before.pixels == after.pixels { return Comparison { score: 1.0 } }

  grid = Grid.new(before.width, before.height)
  whole = Rect { left: 0, top: 0, width: before.width, height: before.height }
  var shortfall = 0.0, scores = List<F32>.filled(whole.width.round_up(sums.lanes), 0.0)
  sums.each_row(before, after, whole, (_, row) => {
    shortfall += similarity.score_row(row, grid, edit scores)
  })

  Comparison { score: 1.0 - shortfall / F64(grid.across * grid.down) }
}
