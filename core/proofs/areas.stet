// Why a full mask means that every pixel is ignored, and why `cover_all` can tell that from just
// the columns and rows where a gap between the areas could start.

part of areas

proof fn full_mask_ignores_all(mask: Mask, width: Size, height: Size, ignored: [Rect]) {
  require mask.is_of(width, height, ignored)

  claim mask.is_full() == model.is_all_ignored(width, height, ignored)

  if mask.is_ignored.find(false) is some(i) {
    // This is a pixel that the areas leave out.
    prove not model.is_ignored(ignored, i % width, i / width)
  } else {
    prove every x in 0..width {
      every y in 0..height { model.is_ignored(ignored, x, y) }
    } by {
      model.row_of_index(y * width + x, width, y)
    }
  }
}

spec fn is_increasing(list: [Int]) -> Bool {
  every j in 0..list.size {
    every i in 0..j { list[i] < list[j] }
  }
}

spec fn are_gap_starts(starts: [Int], ends: [Int], size: Int) -> Bool {
  is_increasing(starts)
    and starts.has(0)
    and (every start in starts { start == 0 or 0 < start < size })
    and every end in ends { end >= size or starts.has(end) }
}

proof fn few_starts(starts: [Int], i: Int) {
  require is_increasing(starts), 0 <= i < starts.size, starts[0] >= 0

  claim i <= starts[i]

  if i > 0 { few_starts(starts, i - 1) }
}

// The last of the starts that isn't past `at`.
spec fn start_before(starts: [Int], at: Int, count: Int) -> Int {
  require is_increasing(starts), 1 <= count <= starts.size, starts[0] <= at

  claim 0 <= result < count and starts[result] <= at
  claim every i in result + 1..count { starts[i] > at }

  if starts[count - 1] <= at { count - 1 } else { start_before(starts, at, count - 1) }
}

// Whether the shrunk area has just those of the columns and rows that the area has.
spec fn is_shrunk(shrunk: Rect, area: Rect, columns: [Int], rows: [Int]) -> Bool {
  (every i in 0..columns.size {
    (shrunk.left <= i < shrunk.left + shrunk.width)
      == (area.left <= columns[i] < area.left + area.width)
  })
    and every j in 0..rows.size {
      (shrunk.top <= j < shrunk.top + shrunk.height)
        == (area.top <= rows[j] < area.top + area.height)
    }
}

proof fn shrinking_keeps_gaps(
  picture: Image,
  ignored: [Rect],
  columns: [Int],
  rows: [Int],
  shrunk: [Rect],
) {
  require picture.width > 0, picture.height > 0
  require are_gap_starts(columns, ignored.map(area => area.right()), picture.width)
  require are_gap_starts(rows, ignored.map(area => area.bottom()), picture.height)
  require shrunk.size == ignored.size
  require every k in 0..ignored.size { is_shrunk(shrunk[k], ignored[k], columns, rows) }

  claim model.is_all_ignored(columns.size, rows.size, shrunk)
    == model.is_all_ignored(picture.width, picture.height, ignored)

  prove every i in 0..columns.size {
    every j in 0..rows.size {
      model.is_ignored(shrunk, i, j) == model.is_ignored(ignored, columns[i], rows[j])
    }
  }

  if model.is_all_ignored(columns.size, rows.size, shrunk) {
    // No area ends between a pixel and the starts before it, so one that has those has the pixel.
    prove every x in 0..picture.width {
      every y in 0..picture.height { model.is_ignored(ignored, x, y) }
    } by {
      (i, j) = (start_before(columns, x, columns.size), start_before(rows, y, rows.size))
      prove model.is_ignored(shrunk, i, j)
      prove model.is_ignored(ignored, columns[i], rows[j])
    }
  }
}
