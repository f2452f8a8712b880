// Finds the windows that fall below a threshold, and merges those that overlap or touch into boxes.

import graph { UnionFind }
import ./image { Grid, Rect, window_side }

// A place where the picture changed noticeably.
pub data Region {
  // The smallest rectangle around a connected group of windows that fell below the threshold.
  box: Rect,
  // The score of the worst window in the group.
  lowest_score: F64,
}

// Grows the region to take in another.
fn Region.absorb(edit self, other: Region) {
  left = min(@box.left, other.box.left)
  top = min(@box.top, other.box.top)
  right = max(@box.right(), other.box.right())
  bottom = max(@box.bottom(), other.box.bottom())
  @box = Rect { left, top, width: right - left, height: bottom - top }
  @lowest_score = min(@lowest_score, other.lowest_score)
}

// Collects flagged windows, a row at a time.
pub type Flagged {
  grid: Grid,
  // The least F32 that isn't below the threshold, so that a score is compared with it exactly.
  cutoff: F32,
  // A run is a group of connected windows from one row. Together they fill its box.
  runs: List<Region> = [],
}

pub fn Flagged.new(grid: Grid, threshold: F64) -> Flagged {
  nearest = F32(threshold)
  cutoff = if F64(nearest) < threshold { nearest.nextafter(F32.infinity()) } else { nearest }
  Flagged { grid, cutoff }
}

// Flags the low scores in a row of windows, of which the first is at left, top. Rows may come in
// any order, but the parts of one row have to come from left to right.
pub simd fn Flagged.add_row(edit self, scores: [F32], left: Size, top: Size) {
  require scores.size % window_side == 0

  // Any two of eight neighboring windows overlap, so those that are flagged among them are one run.
  cutoff = @cutoff
  for block in 0..scores.size / window_side {
    at = block * window_side
    var flags: u32 = 0
    for k in 0..window_side {
      flags |= if scores[at + k] < cutoff { u32(1) << k } else { 0 }
    }

    if flags == 0 { continue }

    var lowest = cutoff
    for k in 0..window_side {
      if scores[at + k] < lowest { lowest = scores[at + k] }
    }

    @add_run(left + at + flags.trailing_zeros(), left + at + flags.bit_width() - 1, top, lowest)
  }
}

// Adds the windows from the column `first` to the column `last`, to the row's last run if they
// touch it.
inline fn Flagged.add_run(edit self, first: Size, last: Size, top: Size, lowest: F32) {
  right = last + @grid.window_width
  if edit @runs.last() is some(run) and run.box.top == top and first <= run.box.right() {
    run.box.width = right - run.box.left
    run.lowest_score = min(run.lowest_score, F64(lowest))
  } else {
    box = Rect { left: first, top, width: right - first, height: @grid.window_height }
    @runs.push(Region { box, lowest_score: F64(lowest) })
  }
}

// Returns a region for each connected group of runs, in the reading order of their first windows.
pub fn Flagged.into_regions(take self) -> List<Region> {
  @runs.sort_by_int(run => run.box.top)

  var regions = List<Region>(), places = List<Size>.filled(@runs.size, 0)
  for i, first in first_of_groups(@runs) {
    if first == i {
      places[i] = regions.size
      regions.push(@runs[i])
    } else {
      regions[places[first]].absorb(@runs[i])
    }
  }

  regions
}

// Groups the runs that overlap or touch, even at a corner, and returns for each run the index of
// the first in its group. The runs are in reading order.
fn first_of_groups(runs: [Region]) -> List<Size> {
  var width = 0
  for run in runs { width = max(width, run.box.right()) }

  // It's enough to know the latest run in each column. If a new run reaches an earlier one there,
  // the latest reached that one too, and the two are already in one group.
  var groups = UnionFind.new(), latest = List<u32>.filled(width + 1, no_run)
  for i, run in runs {
    var seen = no_run
    for other in latest[max(run.box.left - 1, 0)..run.box.right() + 1] {
      if other == seen { continue }
      seen = other
      if other != no_run and runs[other].box.bottom() >= run.box.top { _ = groups.union(other, i) }
    }

    latest[run.box.left..run.box.right()].fill(u32(i))
  }

  groups.labels(runs.size)
}

const no_run = u32.max_value()
