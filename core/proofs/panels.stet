// What cutting out a panel does to each pixel.

part of model

pub proof fn cut_out_shows_the_panel(picture: Image, panel: Rect) {
  require fits(picture, panel)

  claim identical(image.cut_out(picture, panel), shown_in(picture, panel))
}
