// Compares the package with the plain version on images of a million pixels. vector_code.sh and
// avx2_only.sh run it again on the real vector instructions.

import chartdiff { Image, Rect }
import /bench/drawing { Plot }
import /demo/charts { Chart }
import /tests/agreement
import /tests/plain
import /tests/samples
import /tests/vector_sums

fn check(title: Str, holds: Bool) {
  if not holds { panic("failed: {title}") }
  Console.print("ok: {title}")
}

fn main() {
  chart = charts.made_up(7)
  var bars = chart.bars
  bars[4] += 2
  edited = Chart { ..chart, bars, first_year: 2016, bar_level: 112 }
  check("an edited chart", agreement.holds(chart.render(), edited.render(), 0.98))

  plot = drawing.made_up(:lines, 1250, 800, 1)
  var labels = plot.labels
  labels[9] = 2018
  drawn = Image.new(1250, 800, plot.pixels())
  moved = Image.new(1250, 800, Plot { ..plot, offset: 0.1, labels }.pixels())
  stamp = Rect { left: 520, top: 5, width: 140, height: 25 }
  found = chartdiff.compare(drawn, moved, ignored: [stamp], edge_tolerance: 50)
  check("just the wrong digit in a chart that moved", found.regions.size == 1)
  check("a chart that moved", agreement.holds(drawn, moved, 0.98, [stamp], 50))
  panel = Rect { left: 601, top: 13, width: 649, height: 787 }
  check("a panel of that chart", agreement.holds(drawn, moved, 0.98, [stamp], 50, panel))

  noise = samples.textured(1003, 997, :noise, 1)
  other_noise = samples.textured(1003, 997, :black_and_white, 2)
  whole = samples.whole(noise)
  check("the sums of noise", vector_sums.agree(noise, other_noise, whole))
  unrelated = chartdiff.compare(noise, other_noise)
  check("every window flagged", unrelated.regions.map(region => region.box) == [whole])

  scored = plain.scored_windows(noise, other_noise)
  lowest = scored.map(each => each.score).min() else panic("there are windows")
  check("the score of noise", agreement.is_close(unrelated.score, plain.overall_score(scored)))
  check("its lowest score", agreement.is_close(unrelated.regions[0].lowest_score, lowest))

  // The plain version can only group a few thousand windows, and any threshold flags most of those
  // above. A blend of the two is like enough to the first that the lowest flags just a few.
  blend = samples.from_pixels(1003, 997, (x, y) => {
    at = y * 1003 + x
    u8((Int(noise.pixels[at]) + other_noise.pixels[at]) / 2)
  })

  check("scattered boxes in noise", chartdiff.compare(noise, blend, 0.1).regions.size > 10)
  check("the boxes of noise", agreement.holds(noise, blend, 0.1))

  for (width, height) in [(1_000_000, 1), (1, 1_000_000), (111_111, 9)] {
    strip = samples.textured(width, height, :faint_noise, 3)
    check("a {width}x{height} strip", agreement.holds(strip, samples.speckled(strip, 100, 4), 0.98))
  }
}
