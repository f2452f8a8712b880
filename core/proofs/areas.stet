// Why a mask's bytes stand for the image's pixels.

part of areas

// Whether the area holds pixel number i of an image this wide.
spec fn has_pixel(area: Rect, width: Int, i: Int) -> Bool {
  width > 0 and area.left <= i % width < area.right() and area.top <= i / width < area.bottom()
}

proof fn full_mask_ignores_all(mask: Mask, picture: Image, ignored: [Rect]) {
  require mask.is_of(picture, ignored)

  claim mask.is_full() == model.is_all_ignored(picture, ignored)

  if mask.is_ignored.find(false) is some(i) {
    prove i / picture.width < picture.height
    prove not model.is_ignored(ignored, i % picture.width, i / picture.width)
  } else {
    prove every x in 0..picture.width {
      every y in 0..picture.height { model.is_ignored(ignored, x, y) }
    } by {
      mul_monotonic(y + 1, picture.height, picture.width)
      model.row_of_index(y * picture.width + x, picture.width, y)
      prove mask.is_ignored[y * picture.width + x]
    }
  }
}
