// The lemmas behind the laws in proved.stet.

part of proved

// A pixel at x, y of the pair as it's judged, and the window at left, top, which holds it.
spec data Spot { pair: Pair, x: Int, y: Int, left: Int, top: Int }

spec fn Spot.is_flagged(self, threshold: F64, tolerance: Int) -> Bool {
  Verdicts { pair: @pair, threshold, tolerance }.is_flagged(@left, @top)
}

// Follows a pixel of the whole image through ignoring the areas and cutting out any panel. It keeps
// both of its levels, and some window holds it.
spec fn locate(
  before: Image,
  after: Image,
  ignored: [Rect],
  panel: Rect?,
  x: Size,
  y: Size,
) -> Spot {
  require can_compare(before, after, ignored, panel), is_judged(before, ignored, panel, x, y)

  claim result.pair.has_window(result.left, result.top)
  claim result.pair.window_has(result.left, result.top, result.x, result.y)
  claim model.level(result.pair.before, result.x, result.y) == pixel(before, x, y)
  claim model.level(result.pair.after, result.x, result.y) == pixel(after, x, y)

  whole = Pair { before, after }.ignoring(ignored)
  proof model.level_when_ignoring(Pair { before, after }, ignored, x, y)
  if panel is some(rect) {
    proof model.level_in_panel(whole.before, rect, x, y)
    proof model.level_in_panel(whole.after, rect, x, y)
  }

  (pair, column, row) = (whole.within(panel), x - model.origin(panel).0, y - model.origin(panel).1)
  left = min(column, pair.before.width - pair.window_width())
  top = min(row, pair.before.height - pair.window_height())
  Spot { pair, x: column, y: row, left, top }
}

// A test fails just when some window is flagged.
proof fn changed_means_flagged(
  pair: Pair,
  threshold: F64,
  ignored: [Rect],
  tolerance: Int,
  panel: Rect?,
) {
  spec (before, after) = (pair.before, pair.after)
  spec verdicts = Verdicts { pair: pair.ignoring(ignored).within(panel), threshold, tolerance }

  require 0 <= tolerance <= 60

  claim if compare(before, after, threshold, ignored, tolerance, panel) returns comparison {
    comparison.has_changed() == any left in 0..verdicts.pair.before.width {
      any top in 0..verdicts.pair.before.height { verdicts.is_flagged(left, top) }
    }
  }

  if compare(before, after, threshold, ignored, tolerance, panel) returns comparison
      and comparison.has_changed() {
    box = comparison.regions[0].box
    (x, y) = model.origin(panel)
    prove verdicts.fill(Rect { ..box, left: box.left - x, top: box.top - y })
  }
}

proof fn allowance_is_faint(area: Int, step: Int) {
  require 1 <= area <= 64, 0 <= step <= allowance(area)

  claim model.is_faint(step, area) and model.is_faint(-step, area)
}
