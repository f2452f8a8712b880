// Scores the windows of one band, a strip at a time.

import hint
import ./changes { Changes }
import ./image { Band, Grid, Image, lanes, window_side }
import ./regions { Flagged }
import ./rows
import ./similarity { Area, Scores }
import ./sums { History, Padded, Strip, Sums }

// Flags the band's low scores, and returns how far its scores fall short of 1 in total.
pub simd fn score(before: Image, after: Image, band: Band, edit flagged: Flagged) -> F64 {
  require before.width == after.width, before.height == after.height

  grid = Grid.new(before.width, before.height)
  changed = Changes.new(before, after, band)
  var scorer = Scorer {}, shortfalls = [0.0; lanes]
  for number in 0..grid.strip_count() {
    windows = changed.windows(number)
    if windows == 0 { continue }

    left = number * lanes
    wanted = rows.span(windows)
    if Strip.in_place(before, after, band, left) is some(strip) {
      scorer.score(strip, wanted, window_side * window_side)
    } else {
      area = i32(grid.window_width * grid.window_height)
      scorer.score_padded(Padded.new(before, after, band, left), wanted, area)
    }

    if grid.across - left < lanes { scorer.drop_lanes(grid.across - left, wanted) }
    rows.each_in(wanted, y => {
      for k in 0..lanes { shortfalls[k] += F64(1.0 - scorer.scores[y][k]) }
      flagged.add_row(scorer.scores[y], left, band.top + y)
    })
  }

  var total = 0.0
  for shortfall in shortfalls { total += shortfall }
  total
}

// Holds the scores of the strip that was scored last, by row.
type Scorer { history: History = [Sums {}; window_side], scores: [Scores; 64] = [[0.0; lanes]; 64] }

inline fn Scorer.score(edit self, strip: Strip, wanted: u64, area: Area) {
  strip.each_row(wanted, edit @history, (y, row) => { @scores[y] = similarity.scores(row, area) })
}

// This is a second copy of the loop, so that the usual one has its area as a constant.
simd fn Scorer.score_padded(edit self, padded: Padded, wanted: u64, area: Area) {
  hint.no_inline()
  @score(padded.strip(), wanted, area)
}

// Gives a perfect score to the lanes from `count` on, which are past the image's right edge.
inline fn Scorer.drop_lanes(edit self, count: Int, wanted: u64) {
  rows.each_in(wanted, y => {
    for k in 0..lanes {
      @scores[y][k] = if k < count { @scores[y][k] } else { 1.0 }
    }
  })
}
