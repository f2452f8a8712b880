// Finds which flagged windows overlap or touch, first inside each band and then between bands.
//
// Two windows do if they're at most 8 apart both across and down. So in a slab, which is 8 columns
// of a band's windows, only the rows matter: its flagged windows fall into pieces, with 8 or more
// clear rows between them. Columns only matter in deciding whether a piece reaches the next slab.

import ./groups { Group, Groups }
import ./image { Band, Grid, window_side }
import ./rows

pub type Region = groups.Region

// For each column of a slab, the rows whose windows are flagged.
pub type Slab = [u64; window_side]

// The flagged windows of one band.
pub type Flagged {
  band: Band,
  groups: Groups = Groups.new(),
  // The flagged windows in the band's first and last 8 rows, from the left.
  top_edge: List<Cell> = [],
  bottom_edge: List<Cell> = [],
}

// 8x8 windows, with a byte for each column and a bit in it for each row. Those that are flagged are
// all in one group. It stands for a copy every 8 columns, from `left` to `last_left`.
type Cell { left: Size, last_left: Size, flags: u64, group: Size }

pub fn Flagged.new(band: Band) -> Flagged { Flagged { band } }

// What has to be remembered of a slab, to connect the next one to it.
pub type LastSlab {
  right: Size = 0,
  // For each column of the next slab, the `reach` of the windows here that are near enough to it.
  reaches: Slab = [0; window_side],
  pieces: [Piece; max_pieces] = [Piece { reach: 0, group: 0 }; max_pieces],
  piece_count: Int where 0 <= it <= max_pieces = 0,
}

pub inline fn LastSlab.new() -> LastSlab { LastSlab {} }

type Piece { reach: u64, group: Size }

// Pieces start at least 9 rows apart.
const max_pieces = 7

// Adds the 8 rows below each one. Two rows are at most 8 apart just if their reaches overlap.
inline fn reach(set: u64) -> u64 { rows.spread_down(set) | set <<% 8 }

// Adds some copies of a slab side by side, from the column `left` on. Slabs have to come from left
// to right, and any that has nothing flagged may be left out. `lowest_in` is asked for the lowest
// score in some of its rows.
pub inline fn Flagged.add_slab(
  edit self,
  edit last: LastSlab,
  left: Size,
  slab: Slab,
  copies: Size,
  lowest_in: fn(u64) -> F32,
) {
  onward = from_each_column_on(slab)
  if onward[0] == 0 { return }

  var touching: u64 = 0
  for k in 0..window_side { touching |= last.reaches[k] & reach(slab[k]) }
  if last.right != left { touching = 0 }

  earlier = last.pieces
  earlier_count = last.piece_count
  last_left = left + (copies - 1) * window_side
  last.right = last_left + window_side
  last.piece_count = 0
  for k in 0..window_side { last.reaches[k] = reach(onward[k]) }

  var covered = rows.spread_down(onward[0])
  while covered != 0 {
    run = rows.first_run(covered)
    covered ^= run
    flagged_rows = onward[0] & run

    // A piece touches its copy in the next slab, and no other piece there.
    var piece = bounds(slab, flagged_rows, left, @band.top, lowest_in(flagged_rows))
    piece.right += last_left - left
    piece_reach = run | run <<% 1

    var found: Size? = none
    for other in earlier[..earlier_count] {
      if touching & piece_reach & other.reach == 0 { continue }
      if found is some(joined) {
        @groups.join(joined, other.group)
      } else {
        found = @groups.grow(other.group, piece)
      }
    }

    group = found else @groups.add(piece)
    last.pieces[last.piece_count] = Piece { reach: piece_reach, group }
    last.piece_count += 1

    if flagged_rows & 0xff != 0 {
      @top_edge.push(Cell { left, last_left, flags: cell(slab, 0), group })
    }

    // Only the last band can be shorter than 8 rows, and nothing is below that one.
    edge = @band.rows - window_side
    if edge >= 0 and flagged_rows >> edge != 0 {
      @bottom_edge.push(Cell { left, last_left, flags: cell(slab, edge), group })
    }
  }
}

// Gives each column the flags of those to its right as well.
inline fn from_each_column_on(slab: Slab) -> Slab {
  with_column(with_column(with_column(slab, 1), 2), 4)
}

inline fn with_column(slab: Slab, step: Int) -> Slab {
  require 0 < step < window_side

  var joined: Slab = [0; window_side]
  for k in 0..window_side {
    joined[k] = slab[k] | (if k + step < window_side { slab[k + step] } else { 0 })
  }

  joined
}

// The group of the slab's windows in these rows, each of which has one.
inline fn bounds(slab: Slab, flagged_rows: u64, left: Size, top: Size, lowest_score: F32) -> Group {
  first_row = rows.first(flagged_rows)
  columns = columns_with(slab, flagged_rows)
  Group {
    left: left + columns.trailing_zeros(),
    top: top + first_row,
    right: left + columns.bit_width() - 1,
    bottom: top + rows.last(flagged_rows),
    first: left + columns_with(slab, rows.only(first_row)).trailing_zeros(),
    lowest_score,
  }
}

// Returns a bit for each column that's flagged in any of these rows.
inline fn columns_with(slab: Slab, set: u64) -> u32 {
  var columns: u32 = 0
  for k in 0..window_side {
    columns |= if slab[k] & set != 0 { u32(1) << k } else { 0 }
  }

  columns
}

// The flags of the slab's 8 rows from `top` down.
inline fn cell(slab: Slab, top: rows.Row) -> u64 {
  var bytes = [u8(0); window_side]
  for k in 0..window_side { bytes[k] = u8.wrap(slab[k] >> top) }
  bytes.load_le64(0)
}

// Collects the bands' flagged windows.
pub type Regions { groups: Groups = Groups.new(), bottom: Size = 0, bottom_edge: List<Cell> = [] }

pub fn Regions.new() -> Regions { Regions {} }

// Adds a band. They have to come from the top, and any that has nothing flagged may be left out.
pub fn Regions.add_band(edit self, take flagged: Flagged) {
  if flagged.band.top != @bottom { @bottom_edge.clear() }
  @bottom = flagged.band.top + flagged.band.rows

  offset = @groups.append(flagged.groups)
  var start = 0
  for below in flagged.top_edge {
    while start < @bottom_edge.size and @bottom_edge[start].last_left < below.left - window_side {
      start += 1
    }

    for above in @bottom_edge[start..] {
      if above.left > below.last_left + window_side { break }
      if above.touches(below) { @groups.join(above.group, below.group + offset) }
    }
  }

  @bottom_edge = take flagged.bottom_edge
  for edit above in @bottom_edge { above.group += offset }
}

// Whether any flagged window touches one in a cell that's just below this one, or diagonally below.
inline fn Cell.touches(self, below: Cell) -> Bool {
  // A window reaches the rows of the cell below as far as its own row in this one. The same goes
  // for the columns of a cell to the right, and the reverse for one to the left.
  var reached = @flags
  reached |= (reached >> 1) & 0x7f7f_7f7f_7f7f_7f7f
  reached |= (reached >> 2) & 0x3f3f_3f3f_3f3f_3f3f
  reached |= (reached >> 4) & 0x0f0f_0f0f_0f0f_0f0f
  if below.last_left >= @left {
    for step in [8, 16, 32] { reached |= reached >> step }
  }

  if below.left <= @last_left {
    for step in [8, 16, 32] { reached |= reached <<% step }
  }

  reached & below.flags != 0
}

// Returns a region for each connected group, in the reading order of their first windows.
pub fn Regions.list(self, grid: Grid) -> List<Region> { @groups.regions(grid) }
