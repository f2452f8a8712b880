// Draws made-up bar, line and scatter charts with smoothed edges, as a plotting library would.

import random

pub type Kind = bars | lines | scatter

pub data Plot {
  kind: Kind,
  width: Size,
  height: Size,
  // Each is from 0 to 1. They are the bars' heights, the lines' points, or the dots' x and y.
  values: List<F64>,
  // The labels under the x axis. Each has a grid line.
  labels: List<Size>,
  // How far the text, the lines and the marks are moved right and down, in pixels.
  offset: F64 = 0.0,
}

const points_per_line = 40

pub fn made_up(kind: Kind, width: Size, height: Size, seed: Int) -> Plot {
  count = match kind {
    :bars => 16
    :lines => 3 * points_per_line
    :scatter => 2 * 300
  }

  var rng = random.new(seed), values = List.filled_by(count, _ => 0.05 + 0.9 * rng.float())
  if kind is :lines {
    for i in 0..count {
      if i % points_per_line == 0 { continue }
      values[i] = (values[i - 1] + 0.2 * (values[i] - 0.5)).clamp(0.02, 0.98)
    }
  }

  Plot { kind, width, height, values, labels: List.filled_by(11, i => 2010 + i) }
}

pub fn Plot.pixels(self) -> List<u8> {
  var canvas = Canvas { width: @width, pixels: List.filled(@width * @height, u8(255)) }
  (left, right) = (70.0 + @offset, F64(@width - 30) + @offset)
  (top, bottom) = (40.0 + @offset, F64(@height - 50) + @offset)
  (across, down) = (right - left, bottom - top)

  canvas.write_number(202_701_060_042, left + 0.4 * across, top - 28.0)
  for i in 0..=10 {
    y = bottom - down * F64(i) / 10.0
    canvas.fill(left, y, right, y + 1.0, 215.0)
    canvas.write_number(100 * i, left - 52.0, y - 6.0)
  }

  for i, label in @labels {
    x = left + across * F64(i) / F64(@labels.size - 1)
    canvas.fill(x, top, x + 1.0, bottom, 215.0)
    canvas.write_number(label, x - 20.0, bottom + 14.0)
  }

  match @kind {
    :bars => for i, value in @values {
      pitch = across / F64(@values.size)
      x = left + pitch * (F64(i) + 0.15)
      canvas.fill(x, bottom - down * value, x + 0.7 * pitch, bottom, 110.0)
    }
    :lines => for i in 0..@values.size {
      if i % points_per_line == 0 { continue }
      step = across / F64(points_per_line - 1)
      x = left + step * F64(i % points_per_line)
      from = (x - step, bottom - down * @values[i - 1])
      canvas.stroke(from, (x, bottom - down * @values[i]), 1.0, 60.0 * F64(i / points_per_line))
    }
    :scatter => for pair in @values.chunks(2) {
      center = (left + across * pair[0], bottom - down * pair[1])
      canvas.stroke(center, center, 4.0, 70.0)
    }
  }

  canvas.fill(left - 1.0, top, left + 1.0, bottom, 0.0)
  canvas.fill(left - 1.0, bottom, right, bottom + 2.0, 0.0)
  canvas.pixels
}

type Canvas { width: Size, pixels: List<u8> }

// The pixels that a span from `low` to `high` touches start here, and end before `pixel_after`.
fn pixel_at(low: F64) -> Int { low.floor().to_int() else panic("a chart has finite places") }

fn pixel_after(high: F64) -> Int { pixel_at(high.ceil()) }

fn Canvas.blend(edit self, x: Int, y: Int, level: F64, coverage: F64) {
  edit pixel = @pixels[y * @width + x]
  pixel = u8((F64(pixel) + (level - F64(pixel)) * coverage + 0.5).to_int_clamped(0, 255))
}

fn Canvas.fill(edit self, left: F64, top: F64, right: F64, bottom: F64, level: F64) {
  for y in pixel_at(top)..pixel_after(bottom) {
    tall = min(bottom, F64(y + 1)) - max(top, F64(y))
    for x in pixel_at(left)..pixel_after(right) {
      @blend(x, y, level, tall * (min(right, F64(x + 1)) - max(left, F64(x))))
    }
  }
}

// Draws a line with round ends, which is a dot if they're in one place.
fn Canvas.stroke(edit self, from: (F64, F64), to: (F64, F64), radius: F64, level: F64) {
  (dx, dy) = (to.0 - from.0, to.1 - from.1)
  reach = radius + 0.5
  for y in pixel_at(min(from.1, to.1) - reach)..pixel_after(max(from.1, to.1) + reach) {
    for x in pixel_at(min(from.0, to.0) - reach)..pixel_after(max(from.0, to.0) + reach) {
      (px, py) = (F64(x) + 0.5 - from.0, F64(y) + 0.5 - from.1)
      along = if from == to { 0.0 } else { (px * dx + py * dy) / (dx * dx + dy * dy) }
      (away_x, away_y) = (px - dx * along.clamp(0.0, 1.0), py - dy * along.clamp(0.0, 1.0))
      coverage = reach - (away_x * away_x + away_y * away_y).sqrt()
      if coverage > 0.0 { @blend(x, y, level, min(coverage, 1.0)) }
    }
  }
}

// A digit is one line through these points, which are numbered in three rows of two.
const digit_paths = [
  "01540",
  "15",
  "013245",
  "0132354",
  "02315",
  "102354",
  "104532",
  "014",
  "2015423",
  "451023",
]

fn Canvas.write_number(edit self, number: Size, left: F64, top: F64) {
  text = "{number}"
  for place, digit in text.bytes {
    points = digit_paths[digit - '0'].bytes.map(point => {
      (left + F64(10 * place + 6 * (Int(point - '0') % 2)), top + F64(6 * (Int(point - '0') / 2)))
    })

    for i in 1..points.size { @stroke(points[i - 1], points[i], 0.7, 30.0) }
  }
}
