// Why a mask's bytes stand for the image's pixels.

part of areas

proof fn full_mask_ignores_all(mask: Mask, width: Size, height: Size, ignored: [Rect]) {
  require mask.is_of(width, height, ignored)

  claim mask.is_full() == model.is_all_ignored(width, height, ignored)

  if mask.is_ignored.find(false) is some(i) {
    // This is a pixel that the areas leave out.
    prove not model.is_ignored(ignored, i % width, i / width)
  } else {
    prove every x in 0..width {
      every y in 0..height { model.is_ignored(ignored, x, y) }
    } by {
      model.row_of_index(y * width + x, width, y)
    }
  }
}
