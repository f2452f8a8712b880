// A test suite's hundred pairs of charts, each of about a million pixels.

import chartdiff { Image }
import random
import ./drawing { Kind, Plot }

pub const pair_count = 100

pub table Change | title: Str {
  nothing        | "30 identical"
  small          | "30 with one bar or a few labels changed"
  moved          | "20 moved by a fraction of a pixel"
  noisy          | "10 with faint noise on every pixel"
  redrawn        | "10 redrawn from other data"
}

pub data Pair { change: Change, before: Image, after: Image }

table change_of(last_digit: Int) -> Change {
  0..=2 => :nothing
  3..=5 => :small
  6..=7 => :moved
  8     => :noisy
  else  => :redrawn
}

const sizes = [(1250, 800), (1000, 1000), (1367, 731)]

pub fn pair(number: Size) -> Pair {
  (width, height) = sizes[number / 3 % 3]
  plot = drawing.made_up(Kind.all[number % 3], width, height, number)
  change = change_of(number % 10)
  Pair {
    change,
    before: Image.new(width, height, plot.pixels()),
    after: Image.new(width, height, changed_pixels(plot, change, pair_count + number)),
  }
}

pub fn changed_pixels(take plot: Plot, change: Change, seed: Int) -> List<u8> {
  var rng = random.new(seed)
  match change {
    :nothing | :noisy => {}
    :small if plot.kind is :bars => plot.values[rng.below(plot.values.size)] *= 0.8
    :small => for _ in 0..3 { plot.labels[rng.below(plot.labels.size)] += 17 }
    :moved => plot.offset = 0.2 + 0.5 * rng.float()
    :redrawn => plot = drawing.made_up(plot.kind, plot.width, plot.height, seed)
  }

  var pixels = plot.pixels()
  if change is :noisy {
    for edit pixel in pixels { pixel = u8((Int(pixel) + rng.below(5) - 2).clamp(0, 255)) }
  }

  pixels
}
