// Sets of a band's rows, with a bit for each row.

import ./image

pub type Row = Int where 0 <= it < 64

// Whether every row in the set comes before this one.
pub spec fn are_above(set: u64, end: Int) -> Bool {
  every y in 0..64 {
    if has_bit(set, y) { y < end }
  }
}

pub proof fn are_below_a_power(set: u64) {
  require are_above(set, image.max_band_rows)

  claim set < 1 << image.max_band_rows
}

pub inline fn only(row: Row) -> u64 {
  claim every y in 0..64 { has_bit(result, y) == (y == row) }

  u64(1) << row
}

// The rows from the top down to `last`.
pub inline fn through(last: Row) -> u64 {
  claim every y in 0..64 { has_bit(result, y) == (y <= last) }

  u64.max_value() >> (63 - last)
}

// The rows from `top` down to the one before `end`.
pub inline fn between(top: Row, end: Row) -> u64 {
  require top <= end

  claim every y in 0..64 { has_bit(result, y) == (top <= y < end) }

  only(end) -% only(top)
}

// The rows from the first in the set to the last, with no gaps.
pub inline fn span(set: u64) -> u64 {
  require set != 0

  claim result != 0
  claim every y in 0..64 { has_bit(result, y) == (first(set) <= y <= last(set)) }
  claim first(result) == first(set) and last(result) == last(set)

  through(last(set)) & (set | (0 -% set))
}

pub inline fn first(set: u64) -> Row {
  require set != 0

  claim has_bit(set, result) and every y in 0..64 {
    if y < result { not has_bit(set, y) }
  }

  set.trailing_zeros()
}

// The set's first row, or `end` if it has none before that.
pub inline fn first_or(set: u64, end: Row) -> Row {
  claim result <= end and (result == end or has_bit(set, result))
  claim every y in 0..64 {
    if y < result { not has_bit(set, y) }
  }

  first(set | only(end))
}

pub inline fn without_first(set: u64) -> u64 {
  require set != 0

  claim every y in 0..64 { has_bit(result, y) == (has_bit(set, y) and y != first(set)) }
  claim result < set

  set & (set - 1)
}

pub inline fn last(set: u64) -> Row {
  require set != 0

  claim has_bit(set, result) and are_above(set, result + 1)

  63 - set.leading_zeros()
}

// Adds the 7 rows above each one. From rows of pixels, that gives the rows of windows that hold
// them.
pub inline fn spread_up(set: u64) -> u64 {
  claim every y in 0..64 {
    has_bit(result, y) == any j in 0..8 { has_bit(set, y + j) }
  }

  twos = set | set >> 1
  fours = twos | twos >> 2
  fours | fours >> 4
}

// Adds the 7 rows below each one. From rows of windows, that gives the rows of their pixels.
pub inline fn spread_down(set: u64) -> u64 {
  claim every y in 0..64 {
    has_bit(result, y) == any j in 0..8 { has_bit(set, y - j) }
  }

  twos = set | set <<% 1
  fours = twos | twos <<% 2
  fours | fours <<% 4
}

// The set's first row, and those that follow it without a gap.
pub inline fn first_run(set: u64) -> u64 { set & ~(set +% (set & (0 -% set))) }

// Visits the rows in a set, from the top.
pub inline fn each_in(set: u64, visit: fn(Row)) {
  var rest = set
  while rest != 0 {
    visit(first(rest))
    rest &= rest - 1
  }
}
