// Makes images for the tests.

import random
import /core/image { Image, Rect }

pub fn from_pixels(width: Size, height: Size, pixel_at: fn(Int, Int) -> u8) -> Image {
  pixels = List.filled_by(width * height, i => pixel_at(i % width, i / width))
  Image.new(width, height, pixels) catch _ { panic("there is a pixel for each place") }
}

pub fn flat(width: Size, height: Size, level: u8) -> Image {
  from_pixels(width, height, (_, _) => level)
}

pub type Texture = black | white | noise | black_and_white | faint_noise

pub fn textured(width: Size, height: Size, texture: Texture, seed: Int) -> Image {
  var rng = random.new(seed)
  from_pixels(width, height, (_, _) => match texture {
    :black => 0
    :white => 255
    :noise => u8(rng.below(256))
    :black_and_white => u8(255 * rng.below(2))
    :faint_noise => u8(250 + rng.below(6))
  })
}

// A checkerboard with white at its top left. No window has a larger variance.
pub fn checks(width: Size, height: Size) -> Image {
  from_pixels(width, height, (x, y) => if (x + y) % 2 == 0 { 255 } else { 0 })
}

pub fn with_pixel(picture: Image, x: Size, y: Size, level: u8) -> Image {
  var pixels = picture.pixels
  pixels[y * picture.width + x] = level
  Image.new(picture.width, picture.height, pixels) catch _ { panic("the size hasn't changed") }
}

pub fn with_block(picture: Image, block: Rect, level: u8) -> Image {
  from_pixels(picture.width, picture.height, (x, y) => {
    if block.has(x, y) { level } else { picture.pixels[y * picture.width + x] }
  })
}

pub fn with_levels(picture: Image, new_level: fn(u8) -> u8) -> Image {
  from_pixels(
    picture.width,
    picture.height,
    (x, y) => new_level(picture.pixels[y * picture.width + x]),
  )
}

// Gives the picture `count` pixels at random places, with random levels.
pub fn speckled(picture: Image, count: Size, seed: Int) -> Image {
  var rng = random.new(seed), pixels = picture.pixels
  for _ in 0..count { pixels[rng.below(pixels.size)] = u8(rng.below(256)) }
  Image.new(picture.width, picture.height, pixels) catch _ { panic("the size hasn't changed") }
}

// Paints `count` rectangles on the picture, so that many rows and columns repeat as a chart's do.
// About half of them are thin lines.
pub fn with_rectangles(picture: Image, count: Size, seed: Int) -> Image {
  var rng = random.new(seed), pixels = picture.pixels
  for _ in 0..count {
    (left, right) = any_span(edit rng, picture.width)
    (top, bottom) = any_span(edit rng, picture.height)
    level = u8(rng.below(256))
    for y in top..bottom { pixels[y * picture.width..][left..right].fill(level) }
  }

  Image.new(picture.width, picture.height, pixels) catch _ { panic("the size hasn't changed") }
}

// Moves the picture by a random part of a pixel, up to 3/8 each way, as antialiasing would show it.
pub fn drifted(picture: Image, seed: Int) -> Image {
  var rng = random.new(seed)
  (across, down) = (rng.below(7) - 3, rng.below(7) - 3)
  from_pixels(picture.width, picture.height, (x, y) => {
    other_x = (x + across.sign()).clamp(0, picture.width - 1)
    other_y = (y + down.sign()).clamp(0, picture.height - 1)
    own = (8 - across.abs() - down.abs()) * picture.pixels[y * picture.width + x]
    beside = across.abs() * picture.pixels[y * picture.width + other_x]
    u8((own + beside + down.abs() * picture.pixels[other_y * picture.width + x]) / 8)
  })
}

// Returns up to `count` areas to ignore. They all miss one pixel, which is in the panel if there is
// one, so that they're never refused.
pub fn areas(picture: Image, count: Size, seed: Int, panel: Rect? = none) -> List<Rect> {
  var rng = random.new(seed)
  judged = panel else whole(picture)
  (x, y) = (judged.left + rng.below(judged.width), judged.top + rng.below(judged.height))
  List.filled_by(count, _ => any_rect(edit rng, picture)).filter(area => not area.has(x, y))
}

pub fn whole(picture: Image) -> Rect {
  Rect { left: 0, top: 0, width: picture.width, height: picture.height }
}

pub fn any_panel(picture: Image, seed: Int) -> Rect {
  var rng = random.new(seed)
  any_rect(edit rng, picture)
}

fn any_rect(edit rng: random.Rng, picture: Image) -> Rect {
  (left, right) = any_span(edit rng, picture.width)
  (top, bottom) = any_span(edit rng, picture.height)
  Rect { left, top, width: right - left, height: bottom - top }
}

fn any_span(edit rng: random.Rng, size: Size) -> (Int, Int) {
  start = rng.below(size)
  match rng.below(4) {
    0 => (0, size)
    1 => (start, start + 1)
    else => (start, start + 1 + rng.below(size - start))
  }
}
