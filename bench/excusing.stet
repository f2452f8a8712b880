// Times a hundred pairs of a million pixels with both settings, when every edge has moved.

import chartdiff { Image, Rect }
import /tests/samples
import ./drawing { Kind, Plot }

const pair_count = 100

fn time(title: Str, draw: fn(Int) -> (Image, Image)) {
  var total = 0s, region_count = 0, excused_count = 0
  for seed in 0..pair_count {
    (before, after) = draw(seed)
    stamp = Rect { left: 0, top: 0, width: min(before.width, 130), height: min(before.height, 20) }
    start = Clock.monotonic()
    comparison = chartdiff.compare(before, after, ignored: [stamp], edge_tolerance: 50)
    total += Clock.monotonic() - start
    region_count += comparison.regions.size
    excused_count += comparison.excused_count
  }

  Log.line("{total.ms()} ms for {pair_count} pairs: {title}")
  Console.print("{title}: {region_count} regions, {excused_count} windows excused")
}

fn render(plot: Plot) -> Image {
  Image.new(plot.width, plot.height, plot.pixels()) catch _ { panic("a plot has all its pixels") }
}

fn main() {
  time("charts moved by a tenth of a pixel", seed => {
    plot = drawing.made_up(Kind.all[seed % 3], 1250, 800, seed)
    (render(plot), render(Plot { ..plot, offset: 0.1 }))
  })

  for (width, height) in [(1000, 1000), (1_000_000, 1), (1, 1_000_000)] {
    time("{width}x{height} with an edge at every pixel", seed => {
      before = samples.textured(width, height, :black_and_white, seed)
      (before, samples.drifted(before, seed))
    })
  }
}
