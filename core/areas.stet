// Works with a test's ignored areas. A `Mask` takes their changes out of the after image, `within`
// cuts them down to a panel, and `cover_all` tells whether they leave any pixel to judge.

import ./image { Image, Rect }
import ./model { Pair }

part proofs/areas

// Says of each of an image's pixels whether it's in an ignored area.
pub type Mask { is_ignored: List<Bool> }

pub spec fn Mask.is_of(self, width: Int, height: Int, ignored: [Rect]) -> Bool {
  @is_ignored.size == width * height and every i in 0..@is_ignored.size {
    @is_ignored[i] == model.is_ignored(ignored, i % width, i / width)
  }
}

pub fn Mask.new(width: Size, height: Size, ignored: [Rect]) -> Mask {
  require width * height <= image.max_pixels
  proved require ignored.all(area => area.right() <= width and area.bottom() <= height)

  claim result.is_of(width, height, ignored)
  claim result.is_full() == model.is_all_ignored(width, height, ignored) by {
    full_mask_ignores_all(result, width, height, ignored)
  }

  var is_ignored = List.filled(width * height, false)
  for area in ignored {
    for y in area.top..area.bottom() {
      start = y * width + area.left
      is_ignored[start..start + area.width].fill(true)
    }
  }

  Mask { is_ignored }
}

pub fn Mask.is_full(self) -> Bool { not @is_ignored.has(false) }

// Returns the after image, with each ignored pixel put back to its before level.
pub simd fn Mask.restore(self, before: Image, after: Image) -> Image {
  require before.width == after.width, before.height == after.height
  require before.pixels.size == @is_ignored.size

  claim result.width == after.width and result.height == after.height
  claim every ignored: [Rect] {
    if @is_of(before.width, before.height, ignored) {
      identical(result, Pair { before, after }.ignoring(ignored).after)
    }
  }

  after.with_pixels(List.filled_by(@is_ignored.size, i => {
    (was, now) = (before.pixels[i], after.pixels[i])
    if @is_ignored[i] { was } else { now }
  }))
}

// Returns the parts of the areas that are in the panel, at their positions once it's cut out.
pub fn within(ignored: [Rect], panel: Rect) -> List<Rect> {
  claim every area in result {
    not area.is_empty() and area.right() <= panel.width and area.bottom() <= panel.height
  }

  claim model.are_cut_out(result, ignored, panel)

  var parts = List<Rect>()
  for area in ignored {
    (left, top) = (max(area.left, panel.left), max(area.top, panel.top))
    width = min(area.right(), panel.right()) - left
    height = min(area.bottom(), panel.bottom()) - top
    if width > 0 and height > 0 {
      parts.push(Rect { left: left - panel.left, top: top - panel.top, width, height })
    }
  }

  parts
}

// Whether there are areas, and they cover every pixel. If they leave a gap, one starts at the
// picture's left or where an area ends, and likewise from the top. So this only masks those columns
// and rows, and a few areas cost little in a picture of any size.
pub fn cover_all(picture: Image, ignored: [Rect]) -> Bool {
  proved require ignored.all(area => not area.is_empty() and picture.contains(area))

  claim result
    == (not ignored.is_empty() and model.is_all_ignored(picture.width, picture.height, ignored))

  if ignored.is_empty() { return false }
  columns = gap_starts(ignored.map(area => area.right()), picture.width)
  rows = gap_starts(ignored.map(area => area.bottom()), picture.height)
  shrunk = ignored.map(area => {
    (left, top) = (count_below(columns, area.left), count_below(rows, area.top))
    (right, bottom) = (count_below(columns, area.right()), count_below(rows, area.bottom()))
    Rect { left, top, width: right - left, height: bottom - top }
  })

  proof shrinking_keeps_gaps(picture, ignored, columns, rows, shrunk)
  proof few_starts(columns, columns.size - 1)
  proof few_starts(rows, rows.size - 1)
  proof mul_monotonic(columns.size, picture.width, rows.size)
  proof mul_monotonic(rows.size, picture.height, picture.width)
  Mask.new(columns.size, rows.size, shrunk).is_full()
}

// Returns 0 and each end that's below `size`, in order and without repeats.
fn gap_starts(take ends: List<Int>, size: Size) -> List<Int> {
  proved require every end in ends { end >= 0 }

  claim are_gap_starts(result, old ends, size)

  ends.retain(end => end < size)
  ends.push(0)
  ends.sort()
  ends.dedup()
  ends
}

fn count_below(sorted: [Int], limit: Int) -> Size {
  proved require is_increasing(sorted)

  claim result <= sorted.size and every i in 0..sorted.size { (i < result) == (sorted[i] < limit) }

  sorted.partition_point(each => each < limit)
}
