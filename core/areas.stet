// Takes the changes in a test's ignored areas out of the after image.

import ./image { Image, Rect }

// Says of each of an image's pixels whether it's in an ignored area.
pub type Mask { is_ignored: List<Bool> }

pub fn Mask.new(picture: Image, ignored: [Rect]) -> Mask {
  require ignored.all(area => picture.contains(area))

  var is_ignored = List.filled(picture.pixels.size, false)
  for area in ignored {
    for y in area.top..area.bottom() {
      start = y * picture.width + area.left
      is_ignored[start..start + area.width].fill(true)
    }
  }

  Mask { is_ignored }
}

pub fn Mask.is_full(self) -> Bool { not @is_ignored.has(false) }

// Returns the after image, with each ignored pixel put back to its before level.
pub simd fn Mask.restore(self, before: Image, after: Image) -> Image {
  require before.pixels.size == after.pixels.size == @is_ignored.size

  after.with_pixels(List.filled_by(@is_ignored.size, i => {
    (was, now) = (before.pixels[i], after.pixels[i])
    if @is_ignored[i] { was } else { now }
  }))
}
