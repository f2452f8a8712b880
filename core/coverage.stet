// What the claims on a comparison say about its regions. None of it is built.

import ./image { Rect }
import ./model { Verdicts }
import ./regions { Region }

// Whether every flagged window is inside a box. With a panel, the verdicts are on just that.
pub spec fn boxes_every_flag(found: [Region], verdicts: Verdicts, panel: Rect?) -> Bool {
  (x, y) = model.origin(panel)
  every left in 0..verdicts.pair.before.width {
    every top in 0..verdicts.pair.before.height {
      if verdicts.is_flagged(left, top) {
        any region in found { verdicts.pair.is_in_box(x + left, y + top, region.box) }
      }
    }
  }
}

// Whether each box is the smallest around the flagged windows in it, and lies inside the panel,
// or else the image.
pub spec fn has_tight_boxes(found: [Region], verdicts: Verdicts, panel: Rect?) -> Bool {
  (x, y) = model.origin(panel)
  every region in found {
    spec box = region.box
    box.left >= x
      and box.top >= y
      and verdicts.fill(Rect { ..box, left: box.left - x, top: box.top - y })
      and box.left + box.width <= x + verdicts.pair.before.width
      and box.top + box.height <= y + verdicts.pair.before.height
  }
}

// Whether these are the regions that were found in a cut-out panel, moved to the panel's place.
pub spec fn are_moved(moved: [Region], found: [Region], panel: Rect?) -> Bool {
  (x, y) = model.origin(panel)
  moved.size == found.size and every i in 0..moved.size { is_moved(moved[i], found[i], x, y) }
}

spec fn is_moved(moved: Region, region: Region, x: Int, y: Int) -> Bool {
  moved.box.left == x + region.box.left
    and moved.box.top == y + region.box.top
    and moved.box.width == region.box.width
    and moved.box.height == region.box.height
    and identical(moved.lowest_score, region.lowest_score)
}

// Boxes that are right for a cut-out panel are right for the whole image, once they're moved.
pub proof fn moving_keeps_boxes(moved: [Region], found: [Region], verdicts: Verdicts, panel: Rect) {
  require are_moved(moved, found, panel)
  require boxes_every_flag(found, verdicts, none), has_tight_boxes(found, verdicts, none)

  claim boxes_every_flag(moved, verdicts, panel) and has_tight_boxes(moved, verdicts, panel)
}
