// Times the 1,600 panels of a 16000x16000 figure, and fails if a few ignored areas slow them down.

import chartdiff { Image, Rect }
import /tests/samples

const side = 16_000
const panel_side = 400
const stamp = Rect { left: 150, top: 5, width: 40, height: 10 }
const dot = Rect { left: 500, top: 500, width: 1, height: 1 }

// A white figure with these blocks in black.
fn figure(blocks: [Rect]) -> Image {
  var pixels = List.filled(side * side, u8(255))
  for block in blocks {
    for y in block.top..block.bottom() { pixels[y * side..][block.left..block.right()].fill(0) }
  }

  Image.new(side, side, pixels) catch _ { panic("there is a pixel for each place") }
}

fn panels() -> List<Rect> {
  across = side / panel_side
  List.filled_by(across * across, i => Rect {
    left: i % across * panel_side,
    top: i / across * panel_side,
    width: panel_side,
    height: panel_side,
  })
}

// Returns the report on each panel or the text of its refusal, and how long they took. It gives up
// once they've taken longer than `limit`.
fn reports(
  before: Image,
  after: Image,
  ignored: [Rect],
  limit: Duration,
) -> (List<Text>, Duration) {
  start = Clock.monotonic()
  var found = List<Text>()
  for panel in panels() {
    if Clock.monotonic() - start > limit { break }
    found.push("{chartdiff.compare(before, after, ignored: ignored, panel: panel)}" catch e {
      "{e}"
    })
  }

  (found, Clock.monotonic() - start)
}

// Returns the reports, if the panels take at most three times as long with the areas as without.
// A busy machine can spoil a try, so there are several.
fn timed_reports(title: Str, before: Image, after: Image, ignored: [Rect]) -> List<Text> {
  for _ in 0..10 {
    (_, without) = reports(before, after, [], 1h)
    (found, taken) = reports(before, after, ignored, without * 3)
    if taken <= without * 3 {
      Log.line("{taken.ms()} ms, against {without.ms()} ms with nothing ignored: {title}")
      return found
    }
  }

  Log.line("too slow: {title}")
  panic("a few ignored areas make the panels slow")
}

fn main() {
  (before, after) = (figure([]), figure([stamp, dot]))
  expected: List<Text> = panels().map(panel => if panel.has(dot.left, dot.top) {
    "score 0.999608, 1 region\n  15x15 at (493, 493), lowest score 0.055"
  } else {
    "score 0.999999, 0 regions"
  })

  if timed_reports("a time stamp", before, after, [stamp]) != expected { panic("wrong reports") }

  // These areas are of any size and may overlap, so that many panels are refused.
  for seed in 0..12 {
    ignored = samples.areas(before, 2 + seed % 4, seed)
    _ = timed_reports("{ignored.size} drawn from seed {seed}", before, after, ignored)
  }

  whole = samples.whole(before)
  (upper, leftmost) = (Rect { ..whole, height: side - 1 }, Rect { ..whole, width: side - 1 })
  _ = timed_reports("all but the last pixel", before, after, [upper, leftmost])
  _ = timed_reports("every pixel", before, after, [upper, whole])
}
