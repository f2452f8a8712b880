// Times each quarter of a hundred figures of a million pixels, when every edge has moved.

import chartdiff { Image, Rect }
import ./drawing { Kind, Plot }

const figure_count = 100

fn time(title: Str, ignored: [Rect], tolerance: Int) {
  var total = 0s, region_count = 0
  for seed in 0..figure_count {
    plot = drawing.made_up(Kind.all[seed % 3], 1250, 800, seed)
    before = Image.new(1250, 800, plot.pixels())
    after = Image.new(1250, 800, Plot { ..plot, offset: 0.1 }.pixels())
    start = Clock.monotonic()
    for (left, top) in [(0, 0), (625, 0), (0, 400), (625, 400)] {
      panel = Rect { left, top, width: 625, height: 400 }
      region_count += chartdiff.compare(before, after, 0.98, ignored, tolerance, panel).regions.size
    }

    total += Clock.monotonic() - start
  }

  Log.line("{total.ms()} ms for {figure_count} figures of four panels: {title}")
  Console.print("{title}: {region_count} regions")
}

fn main() {
  time("no other settings", [], 0)
  time("an ignored area and a tolerance", [Rect { left: 0, top: 0, width: 130, height: 20 }], 50)
}
