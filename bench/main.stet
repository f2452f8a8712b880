// Times a hundred comparisons of million-pixel charts, for several kinds of change.

import chartdiff { Image }
import random
import /demo/charts { Chart }

const pair_count = 100

table Change | title: Str {
  nothing    | "identical"
  small      | "one bar and the labels changed"
  redrawn    | "every bar changed"
  dithered   | "faint noise on every pixel"
  speckled   | "thousands of separate specks"
  scrambled  | "every window flagged"
}

fn changed(chart: Chart, change: Change, seed: Int) -> Image {
  var rng = random.new(seed), pixels = chart.pixels()
  match change {
    :nothing => {}
    :small => {
      var bars = chart.bars
      bars[rng.below(bars.size)] += 3
      pixels = Chart { ..chart, bars, first_year: 2016 }.pixels()
    }
    :redrawn => pixels = charts.made_up(seed + pair_count).pixels()
    :dithered => for i, noise in rng.bytes(pixels.size) { pixels[i] ^= noise & 1 }
    :speckled => for y in 0..charts.height by 16 {
      for x in 0..charts.width by 16 { pixels[y * charts.width + x] ^= 128 }
    }
    :scrambled => pixels = rng.bytes(pixels.size)
  }

  Image.new(charts.width, charts.height, pixels)
}

fn main() {
  befores = List.filled_by(pair_count, seed => charts.made_up(seed).render())
  for change in Change.all {
    afters = List.filled_by(pair_count, seed => changed(charts.made_up(seed), change, seed))
    start = Clock.monotonic()
    var total_score = 0.0, region_count = 0
    for i, before in befores {
      comparison = chartdiff.compare(before, afters[i])
      total_score += comparison.score
      region_count += comparison.regions.size
    }

    elapsed = Clock.monotonic() - start
    mean = (total_score / F64(pair_count)).to_fixed(6)
    Console.print("{change.title}: {elapsed.ms()} ms, mean score {mean}, {region_count} regions")
  }
}
