// The plain version, which visits one window at a time. It is what the tests take to be right, so
// it shares no arithmetic with the package.

import /core/image { Image, Rect }

pub data Sums { before: Int = 0, after: Int = 0, squares: Int = 0, products: Int = 0 }

// Every window of an image of this size, in reading order.
pub fn windows(width: Size, height: Size) -> List<Rect> {
  var found = List<Rect>()
  for top in 0..height {
    for left in 0..width {
      window = Rect { left, top, width: min(width, 8), height: min(height, 8) }
      if left + window.width <= width and top + window.height <= height { found.push(window) }
    }
  }

  found
}

pub fn sums(before: Image, after: Image, window: Rect) -> Sums {
  var total = Sums {}
  for y in window.top..window.top + window.height {
    for x in window.left..window.left + window.width {
      a = Int(before.pixels[y * before.width + x])
      b = Int(after.pixels[y * after.width + x])
      total.before += a
      total.after += b
      total.squares += a * a + b * b
      total.products += a * b
    }
  }

  total
}
