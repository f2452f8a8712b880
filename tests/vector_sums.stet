// Reads the vector code's sums out in the plain version's form, so that the two can be compared.

import /core/image { Grid, Image, Rect }
import /core/sums
import ./plain

// Whether every window inside the area gets exactly the plain version's sums, once and in order,
// with only zeros after the last window of each row.
pub fn agree(before: Image, after: Image, area: Rect) -> Bool {
  across = Grid.new(area.width, area.height).across
  var found = List<(Int, Int, plain.Sums)>(), is_padding_zero = true
  sums.each_row(before, after, area, (top, row) => {
    for i, levels in row.levels {
      window = plain.Sums {
        before: sums.before_sum(levels),
        after: sums.after_sum(levels),
        squares: row.squares[i],
        products: row.products[i],
      }

      if i < across {
        found.push((area.left + i, top, window))
      } else if window != plain.Sums {} {
        is_padding_zero = false
      }
    }
  })

  expected = plain.windows(area.width, area.height).map(place => {
    window = Rect { ..place, left: area.left + place.left, top: area.top + place.top }
    (Int(window.left), Int(window.top), plain.sums(before, after, window))
  })

  is_padding_zero and found == expected
}
