// What cutting out a panel does to each pixel.

part of model

pub proof fn cut_out_shows_the_panel(picture: Image, panel: Rect) {
  require fits(picture, panel)

  claim identical(image.cut_out(picture, panel), shown_in(picture, panel))
}

// The pixel at x, y of the whole image is the one that the panel shows there.
pub proof fn level_in_panel(picture: Image, panel: Rect, x: Int, y: Int) {
  require fits(picture, panel)
  require panel.left <= x < panel.left + panel.width, panel.top <= y < panel.top + panel.height

  claim level(shown_in(picture, panel), x - panel.left, y - panel.top) == level(picture, x, y)
}

pub spec fn are_alike_in(panel: Rect, picture: Image, other: Image) -> Bool {
  other.width == picture.width
    and other.height == picture.height
    and every y in panel.top..panel.top + panel.height {
      every x in panel.left..panel.left + panel.width { level(other, x, y) == level(picture, x, y) }
    }
}

proof fn alike_panels_show_the_same(panel: Rect, picture: Image, other: Image) {
  require fits(picture, panel), are_alike_in(panel, picture, other)

  claim identical(shown_in(other, panel), shown_in(picture, panel))
}

pub proof fn alike_inside_panel(pair: Pair, other: Pair, ignored: [Rect], panel: Rect) {
  require pair.is_same_size(), fits(pair.before, panel)
  require are_alike_in(panel, pair.before, other.before),
    are_alike_in(panel, pair.after, other.after)

  claim identical(other.ignoring(ignored).within(panel), pair.ignoring(ignored).within(panel))

  (after, other_after) = (pair.ignoring(ignored).after, other.ignoring(ignored).after)
  prove every y in panel.top..panel.top + panel.height {
    every x in panel.left..panel.left + panel.width {
      level(other_after, x, y) == level(after, x, y)
    }
  } by {
    level_when_ignoring(pair, ignored, x, y)
    level_when_ignoring(other, ignored, x, y)
  }

  // The before images match in the panel as given, and the after images as just shown.
  alike_panels_show_the_same(panel, pair.before, other.before)
  alike_panels_show_the_same(panel, after, other_after)
}

// Whether the parts ignore the same pixels of the cut-out panel as the areas do in the whole image.
pub spec fn are_cut_out(parts: [Rect], ignored: [Rect], panel: Rect) -> Bool {
  every x in 0..panel.width {
    every y in 0..panel.height {
      is_ignored(parts, x, y) == is_ignored(ignored, panel.left + x, panel.top + y)
    }
  }
}

// It makes no difference whether the panel is cut out first, or the areas are ignored first.
pub proof fn cutting_out_keeps_areas(pair: Pair, ignored: [Rect], panel: Rect, parts: [Rect]) {
  require pair.is_same_size(), fits(pair.before, panel), are_cut_out(parts, ignored, panel)

  claim identical(pair.within(panel).ignoring(parts), pair.ignoring(ignored).within(panel))
  claim is_all_ignored(panel.width, panel.height, parts) == is_panel_ignored(panel, ignored)

  (cut_first, cut_last) =
    (pair.within(panel).ignoring(parts).after, pair.ignoring(ignored).within(panel).after)
  prove every i in 0..cut_first.pixels.size { cut_first.pixels[i] == cut_last.pixels[i] } by {
    level_when_ignoring(pair, ignored, panel.left + i % panel.width, panel.top + i / panel.width)
  }
}

pub proof fn whole_panel_shows_all(picture: Image, panel: Rect) {
  require fits(picture, panel), panel.width == picture.width, panel.height == picture.height

  claim identical(shown_in(picture, panel), picture)
}

proof fn row_in_panel(pair: Pair, panel: Rect, left: Int, y: Int, width: Int) {
  require pair.is_same_size(), fits(pair.before, panel)
  require 0 <= left, left + width <= panel.width, 0 <= y < panel.height

  claim pair.within(panel).row_totals(left, y, width)
    == pair.row_totals(panel.left + left, panel.top + y, width)

  if width > 0 {
    row_in_panel(pair, panel, left, y, width - 1)

    // The row's last pixel keeps both of its levels.
    level_in_panel(pair.before, panel, panel.left + left + width - 1, panel.top + y)
    level_in_panel(pair.after, panel, panel.left + left + width - 1, panel.top + y)
  }
}

// A rectangle in the panel has the sums that it had in the whole image.
pub proof fn totals_in_panel(
  pair: Pair,
  panel: Rect,
  left: Int,
  top: Int,
  width: Int,
  height: Int,
) {
  require pair.is_same_size(), fits(pair.before, panel)
  require 0 <= left, left + width <= panel.width, 0 <= top, top + height <= panel.height

  claim pair.within(panel).totals(left, top, width, height)
    == pair.totals(panel.left + left, panel.top + top, width, height)

  if height > 0 {
    totals_in_panel(pair, panel, left, top, width, height - 1)
    row_in_panel(pair, panel, left, top + height - 1, width)
  }
}
