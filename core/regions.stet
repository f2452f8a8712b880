// Finds which flagged windows overlap or touch, first inside each band and then between bands.
//
// Two windows do if they're at most 8 apart both across and down. So in a slab, which is 8 columns
// of a band's windows, only the rows matter: its flagged windows fall into pieces, with 8 or more
// clear rows between them. Columns only matter in deciding whether a piece reaches the next slab.

import ./groups { Group, Groups }
import ./image { Band, Grid, max_position, window_side }
import ./model { Verdicts }
import ./rows

part proofs/regions

pub type Region = groups.Region

// For each column of a slab, the rows whose windows are flagged.
pub type Slab = [u64; window_side]

// The flagged windows of one band.
pub type Flagged {
  pub readonly band: Band,
  pub readonly groups: Groups = Groups.new(),
  // The flagged windows in the band's first and last 8 rows, from the left.
  top_edge: List<Cell> = [],
  bottom_edge: List<Cell> = [],
}
  claim every each in @top_edge { each.group < @groups.size() }
  claim every each in @bottom_edge { each.group < @groups.size() }

// 8x8 windows, with a byte for each column and a bit in it for each row. Those that are flagged are
// all in one group. It stands for a copy every 8 columns, from `left` to `last_left`.
type Cell { left: Size, last_left: Size, flags: u64, group: Size }

pub fn Flagged.new(band: Band) -> Flagged {
  claim result.band == band and every verdicts: Verdicts { result.groups.are_tight(verdicts) }

  Flagged { band }
}

// What has to be remembered of a slab, to connect the next one to it.
pub type LastSlab {
  right: Size = 0,
  // For each column of the next slab, the `reach` of the windows here that are near enough to it.
  reaches: Slab = [0; window_side],
  pieces: [Piece; max_pieces] = [Piece { reach: 0, group: 0 }; max_pieces],
  piece_count: Int where 0 <= it <= max_pieces = 0,
}

pub spec fn LastSlab.is_of(self, groups: Groups) -> Bool {
  every i in 0..@piece_count { @pieces[i].group < groups.size() }
}

pub inline fn LastSlab.new() -> LastSlab { LastSlab {} }

type Piece { reach: u64, group: Size }

// Pieces start at least 9 rows apart.
const max_pieces = 7

// Adds the 8 rows below each one. Two rows are at most 8 apart just if their reaches overlap.
inline fn reach(set: u64) -> u64 { rows.spread_down(set) | set <<% 8 }

// Whether all the windows that some copies of a slab mark are flagged.
pub spec fn are_flagged(slab: Slab, left: Int, copies: Int, top: Int, verdicts: Verdicts) -> Bool {
  opaque

  every x in left..left + copies * window_side {
    every y in 0..64 {
      if has_bit(slab[(x - left) % window_side], y) { verdicts.is_flagged(x, top + y) }
    }
  }
}

// Adds some copies of a slab side by side, from the column `left` on. Slabs have to come from left
// to right, and any that has nothing flagged may be left out. `lowest_in` is asked for the lowest
// score in some of its rows.
pub inline fn Flagged.add_slab(
  edit self,
  edit last: LastSlab,
  left: Size,
  slab: Slab,
  copies: Size,
  lowest_in: fn(u64) -> F32,
) {
  proved require copies >= 1, last.is_of(@groups)
  proved require left + copies * window_side <= max_position, @band.top <= max_position
  proved require every k in 0..window_side { rows.are_above(slab[k], image.max_band_rows) }

  claim @band == old @band and last.is_of(@groups) and @groups.keep(old @groups)
  claim every x in left..left + copies * window_side {
    every y in 0..64 {
      if has_bit(slab[(x - left) % window_side], y) { @groups.covers(x, @band.top + y) }
    }
  }

  claim every verdicts: Verdicts {
    if (old @groups).are_tight(verdicts) and are_flagged(slab, left, copies, @band.top, verdicts) {
      @groups.are_tight(verdicts)
    }
  }

  onward = from_each_column_on(slab)
  if onward[0] == 0 { return }

  var touching: u64 = 0
  for k in 0..window_side { touching |= last.reaches[k] & reach(slab[k]) }
  if last.right != left { touching = 0 }

  earlier = last.pieces
  earlier_count = last.piece_count
  last_left = left + (copies - 1) * window_side
  last.right = last_left + window_side
  last.piece_count = 0
  for k in 0..window_side { last.reaches[k] = reach(onward[k]) }

  prove onward[0] < 1 << image.max_band_rows by { rows.are_below_a_power(onward[0]) }
  proof all_runs(onward[0])
  var covered = rows.spread_down(onward[0])
  while covered != 0 {
    decreases max_pieces - last.piece_count

    // What's left is whole runs, and starts at least 9 rows down for each piece so far.
    invariant are_runs(covered, onward[0], last.piece_count)
    invariant @band == old @band and last.is_of(@groups) and @groups.keep(old @groups)
    invariant every x in left..left + copies * window_side {
      every y in 0..64 {
        if has_bit(slab[(x - left) % window_side], y) and not has_bit(covered, y) {
          @groups.covers(x, @band.top + y)
        }
      }
    }

    run = rows.first_run(covered)
    proof next_run(covered, onward[0], last.piece_count)
    covered ^= run
    flagged_rows = onward[0] & run

    // A piece touches its copy in the next slab, and no other piece there.
    piece = bounds(slab, flagged_rows, left, copies, @band.top, lowest_in(flagged_rows))
    piece_reach = run | run <<% 1
    group = attach(edit @groups, piece, touching & piece_reach, earlier[..earlier_count])
    last.pieces[last.piece_count] = Piece { reach: piece_reach, group }
    last.piece_count += 1
    @add_cells(Cell { left, last_left, flags: 0, group }, slab, flagged_rows)
  }
}

// Adds a piece to the groups of the earlier pieces that reach these rows, or else starts a group.
inline fn attach(edit forest: Groups, piece: Group, touching: u64, earlier: [Piece]) -> Size {
  proved require every other in earlier { other.group < forest.size() }

  claim result < forest.size() and forest.have_added(old forest, piece)

  var found: Size? = none
  for other in earlier {
    invariant if found is some(joined) {
      joined < forest.size() and forest.have_added(old forest, piece)
    } else {
      identical(forest, old forest)
    }

    if touching & other.reach == 0 { continue }
    if found is some(joined) {
      forest.join(joined, other.group)
    } else {
      found = forest.grow(other.group, piece)
    }
  }

  found else forest.add(piece)
}

// Remembers what a piece has at the band's top and bottom edges.
inline fn Flagged.add_cells(edit self, blank: Cell, slab: Slab, flagged_rows: u64) {
  proved require blank.group < @groups.size()

  claim @band == old @band and identical(@groups, old @groups)

  if flagged_rows & 0xff != 0 { @top_edge.push(Cell { ..blank, flags: cell(slab, 0) }) }

  // Only the last band can be shorter than 8 rows, and nothing is below that one.
  edge = @band.rows - window_side
  if edge >= 0 and flagged_rows >> edge != 0 {
    @bottom_edge.push(Cell { ..blank, flags: cell(slab, edge) })
  }
}

// Gives each column the flags of those to its right as well.
inline fn from_each_column_on(slab: Slab) -> Slab {
  claim result[0] == slab[0] | slab[1] | slab[2] | slab[3] | slab[4] | slab[5] | slab[6] | slab[7]
  claim every y in 0..64 {
    has_bit(result[0], y) == any k in 0..window_side { has_bit(slab[k], y) }
  }

  with_column(with_column(with_column(slab, 1), 2), 4)
}

inline fn with_column(slab: Slab, step: Int) -> Slab {
  require 0 < step < window_side

  claim every k in 0..window_side {
    result[k] == slab[k] | (if k + step < window_side { slab[k + step] } else { 0 })
  }

  var joined: Slab = [0; window_side]
  for k in 0..window_side {
    joined[k] = slab[k] | (if k + step < window_side { slab[k + step] } else { 0 })
  }

  joined
}

// The group of the windows in these rows, each of which has one, in all the copies of a slab.
inline fn bounds(
  slab: Slab,
  flagged_rows: u64,
  left: Size,
  copies: Size,
  top: Size,
  lowest_score: F32,
) -> Group {
  proved require flagged_rows != 0,
    copies >= 1,
    left + copies * window_side <= max_position,
    top <= max_position
  proved require every y in 0..64 {
    if has_bit(flagged_rows, y) {
      any k in 0..window_side { has_bit(slab[k], y) }
    }
  }

  claim every x in left..left + copies * window_side {
    every y in 0..64 {
      if has_bit(slab[(x - left) % window_side], y) and has_bit(flagged_rows, y) {
        result.covers(x, top + y)
      }
    }
  }

  claim every verdicts: Verdicts {
    if are_flagged(slab, left, copies, top, verdicts) { result.is_tight(verdicts) }
  } by {
    piece_is_tight(result, slab, flagged_rows, left, copies, top, verdicts)
  }

  first_row = rows.first(flagged_rows)
  columns = columns_with(slab, flagged_rows)
  first_columns = columns_with(slab, rows.only(first_row))
  proof ends_of(columns)
  proof ends_of(first_columns)
  piece = Group {
    left: left + columns.trailing_zeros(),
    top: top + first_row,
    right: left + (copies - 1) * window_side + columns.bit_width() - 1,
    bottom: top + rows.last(flagged_rows),
    first: left + first_columns.trailing_zeros(),
    lowest_score,
  }

  prove is_around(piece, slab, flagged_rows, left, copies, top)
  piece
}

// Returns a bit for each column that's flagged in any of these rows.
inline fn columns_with(slab: Slab, set: u64) -> u32 {
  claim every k in 0..32 {
    has_bit32(result, k)
      == (k < window_side and any y in 0..64 { has_bit(slab[k], y) and has_bit(set, y) })
  }

  var columns: u32 = 0
  for k in 0..window_side {
    invariant every i in 0..32 { has_bit32(columns, i) == (i < k and slab[i] & set != 0) }

    columns |= if slab[k] & set != 0 { u32(1) << k } else { 0 }
  }

  columns
}

// The flags of the slab's 8 rows from `top` down.
inline fn cell(slab: Slab, top: rows.Row) -> u64 {
  var bytes = [u8(0); window_side]
  for k in 0..window_side { bytes[k] = u8.wrap(slab[k] >> top) }
  bytes.load_le64(0)
}

// Collects the bands' flagged windows.
pub type Regions {
  pub readonly groups: Groups = Groups.new(),
  bottom: Int = 0,
  bottom_edge: List<Cell> = [],
}
  claim every each in @bottom_edge { each.group < @groups.size() }

pub fn Regions.new() -> Regions {
  claim every verdicts: Verdicts { result.groups.are_tight(verdicts) }

  Regions {}
}

// Adds a band. They have to come from the top, and any that has nothing flagged may be left out.
pub fn Regions.add_band(edit self, take flagged: Flagged) {
  claim @groups.keep(old @groups) and @groups.keep(flagged.groups)
  claim every verdicts: Verdicts {
    if (old @groups).are_tight(verdicts) and flagged.groups.are_tight(verdicts) {
      @groups.are_tight(verdicts)
    }
  }

  offset = @groups.append(flagged.groups)
  if flagged.band.top == @bottom {
    join_edges(edit @groups, @bottom_edge, flagged.top_edge, offset)
  }

  @bottom = flagged.band.top + flagged.band.rows
  @bottom_edge = take flagged.bottom_edge
  for edit above in @bottom_edge { above.group += offset }
}

// Joins the groups that touch across the seam between two bands. The lower band's indexes have had
// `offset` added.
fn join_edges(edit forest: Groups, upper: [Cell], lower: [Cell], offset: Size) {
  proved require every each in upper { each.group < forest.size() }
  proved require every each in lower { each.group + offset < forest.size() }

  claim forest.are_regrouped(old forest)

  var start = 0
  for below in lower {
    while start < upper.size and upper[start].last_left < below.left - window_side { start += 1 }

    for above in upper[start..] {
      if above.left > below.last_left + window_side { break }
      if above.touches(below) { forest.join(above.group, below.group + offset) }
    }
  }
}

// Whether any flagged window touches one in a cell that's just below this one, or diagonally below.
inline fn Cell.touches(self, below: Cell) -> Bool {
  // A window reaches the rows of the cell below as far as its own row in this one. The same goes
  // for the columns of a cell to the right, and the reverse for one to the left.
  var reached = @flags
  reached |= (reached >> 1) & 0x7f7f_7f7f_7f7f_7f7f
  reached |= (reached >> 2) & 0x3f3f_3f3f_3f3f_3f3f
  reached |= (reached >> 4) & 0x0f0f_0f0f_0f0f_0f0f
  if below.last_left >= @left {
    for step in [8, 16, 32] { reached |= reached >> step }
  }

  if below.left <= @last_left {
    for step in [8, 16, 32] { reached |= reached <<% step }
  }

  reached & below.flags != 0
}
