// Reads the vector code's sums out in the plain version's form, so that the two can be compared.

import /core/image { Grid, Image, Rect, lanes, window_side }
import /core/sums { History, Padded, Strip, Sums, Walk }
import ./plain

// Visits the windows that lie wholly inside the area, each with its row's sums and its lane there.
pub inline fn each_window(before: Image, after: Image, area: Rect, visit: fn(Rect, Sums, Int)) {
  require before.width == after.width > 0, before.height == after.height > 0

  grid = Grid.new(before.width, before.height)
  var history: History = [Sums {}; window_side]
  for number in 0..grid.band_count() {
    band = grid.band(number)
    first = max(area.top - band.top, 0)
    end = min(area.bottom() - grid.window_height + 1 - band.top, band.rows)
    if first >= end { continue }

    for left in 0..grid.across by lanes {
      padded = Padded.new(before, after, band, left)
      strip = Strip.in_place(before, after, band, left) else padded.strip()
      var walk = Walk.new(strip, first, edit history)
      for y in first..end {
        invariant walk.top == max(first, y - 1) and walk.is_in(strip.place, history)

        if y > first { walk.move_to(y, strip, edit history) }
        row = walk.sums(strip, history)
        for lane in 0..lanes {
          window = grid.window(left + lane, band.top + y)
          if window.left >= area.left and window.right() <= area.right() {
            visit(window, row, lane)
          }
        }
      }
    }
  }
}

// Whether every window inside the area gets exactly the plain version's sums, once.
pub simd fn agree(before: Image, after: Image, area: Rect) -> Bool {
  var found = List<(Rect, plain.Sums)>()
  each_window(before, after, area, (window, row, lane) => {
    total = plain.Sums {
      before: sums.before_sum(row.levels[lane]),
      after: sums.after_sum(row.levels[lane]),
      squares: row.squares[lane],
      products: row.products[lane],
    }

    found.push((window, total))
  })

  expected = plain.windows(area.width, area.height).map(place => {
    window = Rect { ..place, left: area.left + place.left, top: area.top + place.top }
    (window, plain.sums(before, after, window))
  })

  found.sorted_by(((window, _)) => (window.top, window.left)) == expected
}
