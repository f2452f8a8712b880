// Changes a chart in a few ways, and prints what a test would be told about each.

import chartdiff { Image }
import ./charts { Chart }

fn report(title: Str, before: Image, after: Image) {
  comparison = chartdiff.compare(before, after)
  verdict = if comparison.has_changed() { "CHANGED" } else { "looks the same" }
  Console.print("{title}: {verdict}, {comparison}")
}

fn main() {
  chart = charts.made_up(1)
  before = chart.render()
  report("Drawn again", before, chart.render())

  var pixels = chart.pixels()
  pixels[20 * charts.width + 600] -= 5
  report("One faint pixel", before, Image.new(charts.width, charts.height, pixels))

  var bars = chart.bars
  bars[2] += 1
  bars[9] -= 5
  report("Two bars moved", before, Chart { ..chart, bars }.render())
  report("Slightly paler bars", before, Chart { ..chart, bar_level: 114 }.render())
}
