// Draws made-up bar charts of a million pixels, to stand in for your own charting code.

import chartdiff { Image, Rect }
import random

pub const width = 1250
pub const height = 800

pub type Percent = Int where 0 <= it <= 100

pub data Chart {
  bars: [Percent; 12],
  // The first bar is labeled with this year, and the others with those that follow.
  first_year: Size = 2015,
  bar_level: u8 = 110,
}

pub fn made_up(seed: Int) -> Chart {
  var rng = random.new(seed), chart = Chart { bars: [0; 12] }
  for edit bar in chart.bars { bar = 10 + rng.below(80) }
  chart
}

// The labels touch the left and bottom edges of the image.
const axis_x = 50
const axis_y = 770
const pixels_per_percent = 7
const bar_pitch = 100

pub fn Chart.pixels(self) -> List<u8> {
  var canvas = Canvas { pixels: List.filled(width * height, u8(255)) }
  for percent in 0..=100 by 20 {
    y = axis_y - percent * pixels_per_percent
    canvas.fill(Rect { left: axis_x, top: y, width: width - axis_x, height: 1 }, 220)
    canvas.write_number(percent, 0, y - digit_height / 2)
  }

  for i, percent in @bars {
    left = axis_x + 20 + i * bar_pitch
    bar_height = percent * pixels_per_percent
    canvas.fill(Rect { left, top: axis_y - bar_height, width: 60, height: bar_height }, @bar_level)
    canvas.write_number(@first_year + i, left + 7, height - digit_height)
  }

  canvas.fill(Rect { left: axis_x, top: 40, width: 2, height: axis_y - 40 }, 0)
  canvas.fill(Rect { left: axis_x, top: axis_y, width: width - axis_x, height: 2 }, 0)
  canvas.pixels
}

pub fn Chart.render(self) -> Image { Image.new(width, height, @pixels()) }

type Canvas { pixels: List<u8> }

fn Canvas.fill(edit self, rect: Rect, level: u8) {
  for y in rect.top..rect.bottom() {
    @pixels[y * width + rect.left..y * width + rect.right()].fill(level)
  }
}

// Each digit is five rows of three dots.
const digits = [
  "####.##.##.####",
  ".#.##..#..#.###",
  "###..#####..###",
  "###..####..####",
  "#.##.####..#..#",
  "####..###..####",
  "####..####.####",
  "###..#..#..#..#",
  "####.#####.####",
  "####.####..####",
]

const dot = 3
const digit_height = 5 * dot

fn Canvas.write_number(edit self, number: Size, left: Size, top: Size) {
  text = "{number}"
  for place, digit in text.bytes {
    for i, mark in digits[digit - '0'].bytes {
      if mark != '#' { continue }
      x = left + (4 * place + i % 3) * dot
      @fill(Rect { left: x, top: top + i / 3 * dot, width: dot, height: dot }, 0)
    }
  }
}
