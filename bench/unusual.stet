// Times what the suite in main.stet leaves out: images that are compared only once, so that making
// them counts too, the heaviest changes, and tiny or very thin images.

import chartdiff { Image }
import random
import /demo/charts { Chart }

const pair_count = 100

table Change | title: Str {
  nothing    | "identical"
  small      | "one bar and the labels changed"
  redrawn    | "every bar changed"
  dithered   | "faint noise on every pixel"
  speckled   | "thousands of separate specks"
  scrambled  | "every window flagged"
}

fn changed(chart: Chart, change: Change, seed: Int) -> List<u8> {
  var rng = random.new(seed), pixels = chart.pixels()
  match change {
    :nothing => {}
    :small => {
      var bars = chart.bars
      bars[rng.below(bars.size)] += 3
      pixels = Chart { ..chart, bars, first_year: 2016 }.pixels()
    }
    :redrawn => pixels = charts.made_up(seed + pair_count).pixels()
    :dithered => for i, noise in rng.bytes(pixels.size) { pixels[i] ^= noise & 1 }
    :speckled => for y in 0..charts.height by 16 {
      for x in 0..charts.width by 16 { pixels[y * charts.width + x] ^= 128 }
    }
    :scrambled => pixels = rng.bytes(pixels.size)
  }

  pixels
}

// Times making and comparing `count` pairs of images, but not drawing their pixels.
fn time(title: Str, width: Size, height: Size, count: Size, draw: fn(Int) -> (List<u8>, List<u8>)) {
  var drawn = List.filled_by(count, draw), images = List<Image>()
  var total_score = 0.0, region_count = 0
  start = Clock.monotonic()
  for (before, after) in take drawn {
    images.push(Image.new(width, height, before))
    images.push(Image.new(width, height, after))
    comparison = chartdiff.compare(images[images.size - 2], images[images.size - 1])
    total_score += comparison.score
    region_count += comparison.regions.size
  }

  Log.line("{(Clock.monotonic() - start).ms()} ms for {count} pairs: {title}")
  Console.print("{title}: total score {total_score}, {region_count} regions")
}

fn main() {
  for change in Change.all {
    time(change.title, charts.width, charts.height, pair_count, seed => {
      (charts.made_up(seed).pixels(), changed(charts.made_up(seed), change, seed))
    })
  }

  var rng = random.new(1)
  shapes = [
    (3, 3, 100_000),
    (16, 16, 100_000),
    (100, 60, 10_000),
    (1_000_000, 1, 5),
    (1, 1_000_000, 5),
  ]
  for (width, height, count) in shapes {
    time("{width}x{height} of noise", width, height, count, _ => {
      (rng.bytes(width * height), rng.bytes(width * height))
    })
  }
}
