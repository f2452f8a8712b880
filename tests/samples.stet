// Makes images for the tests.

import random
import /core/image { Image, Rect }

pub fn from_pixels(width: Size, height: Size, pixel_at: fn(Int, Int) -> u8) -> Image {
  pixels = List.filled_by(width * height, i => pixel_at(i % width, i / width))
  Image.new(width, height, pixels) catch _ { panic("there is a pixel for each place") }
}

pub fn flat(width: Size, height: Size, level: u8) -> Image {
  from_pixels(width, height, (_, _) => level)
}

pub type Texture = black | white | noise | black_and_white | faint_noise

pub fn textured(width: Size, height: Size, texture: Texture, seed: Int) -> Image {
  var rng = random.new(seed)
  from_pixels(width, height, (_, _) => match texture {
    :black => 0
    :white => 255
    :noise => u8(rng.below(256))
    :black_and_white => u8(255 * rng.below(2))
    :faint_noise => u8(250 + rng.below(6))
  })
}
