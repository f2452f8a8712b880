// Draws a test suite's hundred pairs of charts, and times comparing them 50 times over.

import chartdiff
import ./suite { Change }

const rounds = 50

fn main() {
  start = Clock.monotonic()
  pairs = List.filled_by(suite.pair_count, number => suite.pair(number))
  drawn = Clock.monotonic()

  var times = List<Duration>.filled(Change.all.size, 0s), total_score = 0.0, region_count = 0
  for _ in 0..rounds {
    for pair in pairs {
      called = Clock.monotonic()
      comparison = chartdiff.compare(pair.before, pair.after)
      total_score += comparison.score
      region_count += comparison.regions.size
      times[Int(pair.change)] += Clock.monotonic() - called
    }
  }

  Log.line("drawing: {(drawn - start).ms()} ms, comparing: {(Clock.monotonic() - drawn).ms()} ms")
  for change in Change.all { Log.line("  {times[Int(change)].ms()} ms: {change.title}") }

  Console.print("total score {total_score}, {region_count} regions")
}
