// Grayscale images, and the windows that they are compared through.

// A window is a square with this side, unless the image is too small to hold one.
pub const window_side = 8

// A rectangle of pixels. The image's top left pixel is at 0, 0.
pub data Rect { left: Size, top: Size, width: Size, height: Size }

// The first column past the rectangle.
pub fn Rect.right(self) -> Int { @left + @width }

// The first row past the rectangle.
pub fn Rect.bottom(self) -> Int { @top + @height }

pub fn Rect.is_empty(self) -> Bool { @width == 0 or @height == 0 }

pub fn Rect.has(self, x: Int, y: Int) -> Bool { @left <= x < @right() and @top <= y < @bottom() }

// One byte for each pixel, from 0 for black to 255 for white, row by row from the top.
pub type Image {
  pub readonly width: Size,
  pub readonly height: Size,
  pub readonly pixels: List<u8>,
} where pixels.size == width * height

// The most items that any list can hold. So it's no limit of this package's, but the proofs use it
// to show that counts of pixels and windows, and their positions, can't overflow.
pub const max_pixels = Size.max_items()

pub data WrongPixelCount { width: Int, height: Int, pixel_count: Size }

pub WrongPixelCount is Shown {
  fn text(self) -> Text {
    "{@pixel_count} pixels don't make a {@width}x{@height} image"
  }
}

pub fn Image.new(width: Size, height: Size, take pixels: List<u8>) -> Image fails WrongPixelCount {
  claim fails == ((old pixels).size != width * height)
  claim if succeeds {
    result.width == width and result.height == height and result.pixels == old pixels
  }

  if i128(width) * i128(height) != pixels.size {
    fail WrongPixelCount { width, height, pixel_count: pixels.size }
  }

  Image { width, height, pixels }
}

// Returns an image of the same size with other pixels.
internal fn Image.with_pixels(self, take pixels: List<u8>) -> Image {
  require pixels.size == @pixels.size

  claim result.width == @width and result.height == @height and result.pixels == old pixels

  Image { width: @width, height: @height, pixels }
}

pub fn Image.contains(self, rect: Rect) -> Bool {
  rect.right() <= @width and rect.bottom() <= @height
}

// Returns `count` pixels of row y, starting at the column `left`.
pub fn Image.row(self, y: Size, left: Size, count: Size) -> [u8] {
  require y < @height, left + count <= @width

  claim result.size == count

  start = y * @width + left
  @pixels[start..start + count]
}

// Returns a copy of the rectangle's pixels, as an image of their own.
pub fn cut_out(picture: Image, rect: Rect) -> Image {
  require picture.contains(rect)

  claim result.width == rect.width and result.height == rect.height
  claim every i in 0..result.pixels.size {
    picture.pixels.get((rect.top + i / rect.width) * picture.width + rect.left + i % rect.width)
      == result.pixels[i]
  }

  var pixels = List<u8>()
  pixels.reserve(rect.width * rect.height)
  for y in 0..rect.height {
    invariant pixels.size == y * rect.width

    pixels.extend(picture.row(rect.top + y, rect.left, rect.width))
  }

  Image { width: rect.width, height: rect.height, pixels }
}

// The windows of an image. They all have one size, and there is one at each place where it fits.
pub data Grid { window_width: Side, window_height: Side, across: Size, down: Size }

pub type Side = Int where 1 <= it <= window_side

pub fn Grid.new(width: Size, height: Size) -> Grid {
  require width > 0, height > 0

  window_width = min(width, window_side)
  window_height = min(height, window_side)
  Grid {
    window_width,
    window_height,
    across: width - window_width + 1,
    down: height - window_height + 1,
  }
}

// The window whose top left pixel is at left, top.
pub fn Grid.window(self, left: Size, top: Size) -> Rect {
  Rect { left, top, width: @window_width, height: @window_height }
}

// Windows are scored in bands. A band's pixels span at most 64 rows, so that a set of its rows is a
// u64, with bit 0 for the top one. A row of windows goes by the row of its top pixels.
pub const max_band_rows = 64 - (window_side - 1)

// Some whole rows of windows.
pub data Band { top: Size, rows: Int where 1 <= it <= max_band_rows }

pub fn Grid.band_count(self) -> Size { @down.ceil_div(max_band_rows) }

pub fn Grid.band(self, number: Size) -> Band {
  require number < @band_count()

  top = number * max_band_rows
  Band { top, rows: min(max_band_rows, @down - top) }
}

// How many rows of pixels the band's windows cover.
pub fn Grid.pixel_rows(self, band: Band) -> RowCount { band.rows + @window_height - 1 }

pub type RowCount = Int where 1 <= it <= 64

// A band is cut into strips of this many windows across, which are worked on at once: one AVX-512
// vector, or two of AVX2.
pub const lanes = 16

pub fn Grid.strip_count(self) -> Size { @across.ceil_div(lanes) }

// A loose limit on how many windows a strip has, which is a set of rows for each lane.
pub const max_strip_windows = 64 * lanes

// No strip or band reaches past this column or row. The last strip may overhang the image, but by
// less than its own width.
pub const max_position = max_pixels + lanes

pub proof fn every_pixel_is_in_a_window(width: Size, height: Size, x: Size, y: Size) {
  require x < width, y < height

  spec grid = Grid.new(width, height)
  spec left = min(x, grid.across - 1)
  spec top = min(y, grid.down - 1)

  claim 0 <= left < grid.across and 0 <= top < grid.down and grid.window(left, top).has(x, y)
}

pub proof fn every_window_is_in_the_image(width: Size, height: Size, left: Size, top: Size) {
  require width > 0, height > 0
  require left < Grid.new(width, height).across, top < Grid.new(width, height).down

  spec window = Grid.new(width, height).window(left, top)

  claim window.right() <= width and window.bottom() <= height
}
