// The plain version, which visits one window at a time. It is what the tests take to be right, so
// it shares no arithmetic with the package.

import /core/image { Image, Rect }
import /core/model { Pair, Totals }
import /core/regions { Region }
import ./samples

pub data Sums { before: Int = 0, after: Int = 0, squares: Int = 0, products: Int = 0 }

pub spec fn Sums.totals(self) -> Totals {
  Totals { before: @before, after: @after, squares: @squares, products: @products }
}

// The after image as it's compared, with its before level at each ignored pixel.
pub fn ignoring(before: Image, after: Image, ignored: [Rect]) -> Image {
  samples.from_pixels(before.width, before.height, (x, y) => {
    at = y * before.width + x
    if ignored.any(area => area.has(x, y)) { before.pixels[at] } else { after.pixels[at] }
  })
}

// Every window of an image of this size, in reading order.
pub fn windows(width: Size, height: Size) -> List<Rect> {
  var found = List<Rect>()
  for top in 0..height {
    for left in 0..width {
      window = Rect { left, top, width: min(width, 8), height: min(height, 8) }
      if left + window.width <= width and top + window.height <= height { found.push(window) }
    }
  }

  found
}

pub fn sums(before: Image, after: Image, window: Rect) -> Sums {
  require before.width == after.width, before.height == after.height
  require window.right() <= before.width, window.bottom() <= before.height

  spec pair = Pair { before, after }

  // These are the sums that the package's claims are about.
  claim result.totals() == pair.totals(window.left, window.top, window.width, window.height)

  var total = Sums {}
  for y in window.top..window.top + window.height {
    spec above = pair.totals(window.left, window.top, window.width, y - window.top)

    invariant total.totals() == above

    for x in window.left..window.left + window.width {
      invariant total.totals() == above.plus(pair.row_totals(window.left, y, x - window.left))

      a = Int(before.pixels[y * before.width + x])
      b = Int(after.pixels[y * after.width + x])
      total.before += a
      total.after += b
      total.squares += a * a + b * b
      total.products += a * b
    }
  }

  total
}

// How far a score of the package's may be from the plain one. It scores a window in F32.
pub const rounding = 1e-6

// The README's formula, from the pixels and not from their sums.
pub fn window_score(before: Image, after: Image, window: Rect) -> F64 {
  count = F64(window.width * window.height)
  total = sums(before, after, window)
  mean_a = F64(total.before) / count
  mean_b = F64(total.after) / count

  var variance_a = 0.0, variance_b = 0.0, covariance = 0.0, e = 0.0
  for y in window.top..window.top + window.height {
    for x in window.left..window.left + window.width {
      a = F64(before.pixels[y * before.width + x]) - mean_a
      b = F64(after.pixels[y * after.width + x]) - mean_b
      variance_a += a * a / count
      variance_b += b * b / count
      covariance += a * b / count
      moved = Int(before.pixels[y * before.width + x]) - after.pixels[y * after.width + x]
      e += F64(moved * moved) / count
    }
  }

  d = mean_a - mean_b
  brightness = 3600.0 / (3600.0 + d * d)
  structure = (2.0 * covariance + 58.5225) / (variance_a + variance_b + 58.5225)
  min(brightness * structure, 3600.0 / (3600.0 + e))
}

fn contrast(picture: Image, panel: Rect, x: Int, y: Int) -> Int {
  var highest = 0, lowest = 255
  for row in max(y - 1, panel.top)..min(y + 2, panel.bottom()) {
    for column in max(x - 1, panel.left)..min(x + 2, panel.right()) {
      level = Int(picture.pixels[row * picture.width + column])
      highest = max(highest, level)
      lowest = min(lowest, level)
    }
  }

  highest - lowest
}

fn is_within_tolerance(
  before: Image,
  after: Image,
  panel: Rect,
  x: Int,
  y: Int,
  percent: Int,
) -> Bool {
  moved = (Int(before.pixels[y * before.width + x]) - after.pixels[y * after.width + x]).abs()
  least = min(contrast(before, panel, x, y), contrast(after, panel, x, y))
  F64(moved) <= 2.0 + F64(percent * least) / 100.0
}

// Whether all the window's pixels are within tolerance, and its mean moved by less than 9 levels.
pub fn is_excusable(before: Image, after: Image, panel: Rect, window: Rect, percent: Int) -> Bool {
  for y in window.top..window.top + window.height {
    for x in window.left..window.left + window.width {
      if not is_within_tolerance(before, after, panel, x, y, percent) { return false }
    }
  }

  total = sums(before, after, window)
  (F64(total.before - total.after) / F64(window.width * window.height)).abs() < 9.0
}

pub data ScoredWindow { window: Rect, score: F64 }

// The windows inside the panel. They're scored where they lie, with nothing cut out.
pub fn scored_windows(before: Image, after: Image, panel: Rect? = none) -> List<ScoredWindow> {
  judged = panel else samples.whole(before)
  windows(judged.width, judged.height).map(each => {
    window = Rect { ..each, left: judged.left + each.left, top: judged.top + each.top }
    ScoredWindow { window, score: window_score(before, after, window) }
  })
}

pub fn overall_score(scored: [ScoredWindow]) -> F64 {
  var total = 0.0
  for each in scored { total += each.score }
  total / F64(scored.size)
}

// Takes the first flagged window that's left, gathers all that it reaches, and puts a box around
// them.
pub fn regions(scored: [ScoredWindow], threshold: F64) -> List<Region> {
  var left_over = scored.filter(each => each.score < threshold), found = List<Region>()
  while not left_over.is_empty() {
    var group: List<ScoredWindow> = [left_over.remove(0)], done = 0
    while done < group.size {
      window = group[done].window
      group.append(left_over.filter(other => touch(window, other.window)))
      left_over.retain(other => not touch(window, other.window))
      done += 1
    }

    found.push(region_around(group))
  }

  found
}

fn touch(a: Rect, b: Rect) -> Bool {
  (a.left - b.left).abs() <= a.width and (a.top - b.top).abs() <= a.height
}

fn region_around(group: [ScoredWindow]) -> Region {
  var left = Int.max_value(), top = Int.max_value(), right = 0, bottom = 0, lowest_score = 1.0
  for each in group {
    left = min(left, each.window.left)
    top = min(top, each.window.top)
    right = max(right, each.window.left + each.window.width)
    bottom = max(bottom, each.window.top + each.window.height)
    lowest_score = min(lowest_score, each.score)
  }

  Region { box: Rect { left, top, width: right - left, height: bottom - top }, lowest_score }
}
