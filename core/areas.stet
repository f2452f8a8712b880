// Takes the changes in a test's ignored areas out of the after image.

import ./image { Image, Rect }
import ./model { Pair }

part proofs/areas

// Says of each of an image's pixels whether it's in an ignored area.
pub type Mask { is_ignored: List<Bool> }

pub spec fn Mask.is_of(self, picture: Image, ignored: [Rect]) -> Bool {
  @is_ignored.size == picture.pixels.size and every i in 0..picture.pixels.size {
    @is_ignored[i] == model.is_ignored(ignored, i % picture.width, i / picture.width)
  }
}

pub fn Mask.new(picture: Image, ignored: [Rect]) -> Mask {
  require ignored.all(area => picture.contains(area))

  claim result.is_of(picture, ignored)
  claim result.is_full() == model.is_all_ignored(picture, ignored) by {
    full_mask_ignores_all(result, picture, ignored)
  }

  var is_ignored = List.filled(picture.pixels.size, false)
  for area in ignored {
    for y in area.top..area.bottom() {
      start = y * picture.width + area.left
      is_ignored[start..start + area.width].fill(true)
    }
  }

  Mask { is_ignored }
}

pub fn Mask.is_full(self) -> Bool { not @is_ignored.has(false) }

pub spec fn Mask.has_all(self, picture: Image, panel: Rect) -> Bool {
  every y in panel.top..panel.top + panel.height {
    every x in panel.left..panel.left + panel.width {
      @is_ignored.get(y * picture.width + x) == true
    }
  }
}

// Whether every pixel of the panel is ignored.
pub fn Mask.covers(self, picture: Image, panel: Rect) -> Bool {
  require picture.pixels.size == @is_ignored.size, picture.contains(panel)

  claim result == @has_all(picture, panel)

  for y in panel.top..panel.bottom() {
    start = y * picture.width + panel.left
    if @is_ignored[start..start + panel.width].has(false) { return false }
  }

  true
}

// Returns the after image, with each ignored pixel put back to its before level.
pub simd fn Mask.restore(self, before: Image, after: Image) -> Image {
  require before.width == after.width, before.height == after.height
  require before.pixels.size == @is_ignored.size

  claim result.width == after.width and result.height == after.height
  claim every ignored: [Rect] {
    if @is_of(before, ignored) {
      identical(result, Pair { before, after }.ignoring(ignored).after)
    }
  }

  after.with_pixels(List.filled_by(@is_ignored.size, i => {
    (was, now) = (before.pixels[i], after.pixels[i])
    if @is_ignored[i] { was } else { now }
  }))
}
