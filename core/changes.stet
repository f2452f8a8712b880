// Finds the parts of two images that are worth scoring. A window whose pixels are all unchanged
// scores exactly 1, and in two renderings of a chart that's nearly all of them.

import ./image { Grid, Image, Rect }
import ./sums { lanes }

// The images are searched in bands of this many rows of windows. A shorter band fits a change more
// closely, but each band reads 7 rows of pixels that the next one reads again.
const band_rows = 32

// Returns areas such that each window with a changed pixel lies wholly inside one, and no window
// lies inside two. They are in reading order.
pub fn changed_areas(before: Image, after: Image) -> List<Rect> {
  require before.width == after.width, before.height == after.height
  require before.width > 0, before.height > 0

  grid = Grid.new(before.width, before.height)
  reach = grid.window_width - 1
  var areas = List<Rect>(), differences = List<u8>.filled(before.width, 0)
  for top in 0..grid.down by band_rows {
    height = min(band_rows, grid.down - top) + grid.window_height - 1
    differences.fill(0)
    for y in top..top + height {
      mark_differences(
        before.row(y, 0, before.width),
        after.row(y, 0, after.width),
        edit differences,
      )
    }

    for x, difference in differences {
      if difference == 0 { continue }
      left = max(x - reach, 0)
      right = min(x + 1 + reach, before.width)

      // A gap of less than a vector costs less to score than to skip.
      if edit areas.last() is some(area) and area.top == top and left < area.right() + lanes {
        area.width = right - area.left
      } else {
        areas.push(Rect { left, top, width: right - left, height })
      }
    }
  }

  areas
}

// Makes a column's mark nonzero if its pixels in these rows differ.
simd fn mark_differences(before: [u8], after: [u8], edit marks: [u8]) {
  require before.size == marks.size, after.size == marks.size

  for x in 0..marks.size { marks[x] |= before[x] ^ after[x] }
}
