// Times the panels of a 16000x16000 figure, and fails if a few ignored areas slow them down.

import chartdiff { Image, Rect, compare }
import /tests/samples

const side = 16_000
const stamp = Rect { left: 150, top: 5, width: 40, height: 10 }
const footer = Rect { left: 0, top: side - 10, width: side, height: 10 }
const dot = Rect { left: 500, top: 500, width: 1, height: 1 }

// A white figure with these blocks in black.
fn drawn(blocks: [Rect]) -> Image {
  var pixels = List.filled(side * side, u8(255))
  for block in blocks {
    for y in block.top..block.bottom() { pixels[y * side..][block.left..block.right()].fill(0) }
  }

  Image.new(side, side, pixels) catch _ { panic("there is a pixel for each place") }
}

fn tiles(width: Size, height: Size) -> List<Rect> {
  across = side / width
  List.filled_by(across * (side / height), i => {
    Rect { left: i % across * width, top: i / across * height, width, height }
  })
}

data Figure { before: Image, after: Image, panels: List<Rect> }

// Returns the report on each panel or the text of its refusal, and how long they took. It gives up
// once they've taken longer than `limit`.
fn Figure.reports(self, ignored: [Rect], limit: Duration) -> (List<Text>, Duration) {
  start = Clock.monotonic()
  var found = List<Text>()
  for panel in @panels {
    if Clock.monotonic() - start > limit { break }
    report = "{compare(@before, @after, ignored: ignored, panel: panel)}" catch e { "{e}" }
    found.push(report)
  }

  (found, Clock.monotonic() - start)
}

// Returns the reports, if the panels take at most three times as long with the areas as without.
// A busy machine can spoil a try, so there are several.
fn Figure.time(self, title: Str, ignored: [Rect]) -> List<Text> {
  for _ in 0..10 {
    (_, without) = @reports([], 1h)
    (found, taken) = @reports(ignored, without * 3)
    if taken <= without * 3 {
      Log.line("{taken.ms()} ms, against {without.ms()} ms with nothing ignored: {title}")
      return found
    }
  }

  Log.line("too slow: {title}")
  panic("a few ignored areas make the panels slow")
}

fn main() {
  var figure = Figure { before: drawn([]), after: drawn([stamp, dot]), panels: tiles(400, 400) }
  expected: List<Text> = figure.panels.map(panel => if panel.has(dot.left, dot.top) {
    "score 0.999608, 1 region\n  15x15 at (493, 493), lowest score 0.055"
  } else {
    "score 0.999999, 0 regions"
  })

  if figure.time("a time stamp", [stamp]) != expected { panic("wrong reports") }

  // These areas are of any size and may overlap, so that many panels are refused.
  for seed in 0..12 {
    ignored = samples.areas(figure.before, 2 + seed % 4, seed)
    _ = figure.time("{ignored.size} drawn from seed {seed}", ignored)
  }

  whole = samples.whole(figure.before)
  (upper, leftmost) = (Rect { ..whole, height: side - 1 }, Rect { ..whole, width: side - 1 })
  _ = figure.time("all but the last pixel", [upper, leftmost])
  _ = figure.time("every pixel", [upper, whole])

  // Here the images only differ at their very end, but each panel holds a part of that.
  (figure.after, figure.panels) = (drawn([footer]), tiles(100, side))
  _ = figure.time("a footer across tall panels", [footer])
}
