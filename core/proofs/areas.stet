// Why a mask's bytes stand for the image's pixels.

part of areas

proof fn full_mask_ignores_all(mask: Mask, picture: Image, ignored: [Rect]) {
  require mask.is_of(picture, ignored)

  claim mask.is_full() == model.is_all_ignored(picture, ignored)

  if mask.is_ignored.find(false) is some(i) {
    // This is a pixel that the areas leave out.
    prove not model.is_ignored(ignored, i % picture.width, i / picture.width)
  } else {
    prove every x in 0..picture.width {
      every y in 0..picture.height { model.is_ignored(ignored, x, y) }
    } by {
      model.row_of_index(y * picture.width + x, picture.width, y)
    }
  }
}

pub proof fn covered_panel_is_ignored(mask: Mask, picture: Image, ignored: [Rect], panel: Rect) {
  require mask.is_of(picture, ignored), model.fits(picture, panel)

  claim mask.has_all(picture, panel) == model.is_panel_ignored(panel, ignored)
}
