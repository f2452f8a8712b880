// The model's words for one strip, which the claims on the package's helpers use.

part of model

// A band's pixels span at most 64 rows, one for each bit of a u64. Its last row of windows starts 7
// rows above the last of those.
const max_strip_rows = 64 - 7

// A strip's 16 windows start in neighboring columns, and the last reaches 7 columns further.
pub const strip_columns = 16 + 7

// Where a strip is: some rows of 16 windows, whose first is at left, top. Its lanes and its columns
// of pixels count from the left, and its rows from the top.
pub spec data Place { pair: Pair, left: Int, top: Int, rows: Int }

pub spec fn Pair.place(self, band: Band, left: Int) -> Place {
  Place { pair: self, left, top: band.top, rows: band.rows }
}

// Whether the strip's first column of windows is inside the images, and fits in a band.
pub spec fn Place.is_valid(self) -> Bool {
  @pair.is_same_size()
    and 1 <= @rows <= max_strip_rows
    and @pair.has_window(@left, @top)
    and @pair.has_window(@left, @top + @rows - 1)
}

// A lane that's past the images' right edge has no windows.
pub spec fn Place.has_lane(self, k: Int) -> Bool {
  0 <= k < 16 and @pair.has_window(@left + k, @top)
}

// Whether any lane adds up this column.
pub spec fn Place.has_column(self, x: Int) -> Bool {
  0 <= x < strip_columns and @left + x < max(@pair.before.width, 8)
}

// Whether row y of the strip's pixels is the same before and after.
pub spec fn Place.is_unchanged(self, y: Int) -> Bool {
  opaque

  every x in 0..strip_columns { not @pair.is_changed(@left + x, @top + y) }
}

// Whether two rows of the strip's pixels are copies of each other, both before and after.
pub spec fn Place.are_alike(self, y: Int, other_y: Int) -> Bool {
  opaque

  every x in 0..strip_columns {
    if @has_column(x) {
      @pair.is_like(@left + x, @top + y, @left + x, @top + other_y)
    }
  }
}

// Whether the windows in row y hold no changed pixel.
pub spec fn Place.has_no_changes(self, y: Int) -> Bool {
  every j in 0..8 { @is_unchanged(y + j) }
}

// Whether the windows in row y hold the same pixels as those above them.
pub spec fn Place.repeats(self, y: Int) -> Bool {
  every j in 0..8 { @are_alike(y + j - 1, y + j) }
}

// Whether row y has the same pixels here as in another strip.
pub spec fn Place.is_like(self, other: Place, y: Int) -> Bool {
  opaque

  every x in 0..strip_columns {
    @pair.is_like(@left + x, @top + y, other.left + x, other.top + y)
  }
}

pub spec fn Place.window_score(self, k: Int, y: Int) -> F32 {
  @pair.window_score(@left + k, @top + y)
}

pub spec fn Place.window_totals(self, k: Int, y: Int) -> Totals {
  @pair.window_totals(@left + k, @top + y)
}

pub spec fn Place.has_new_shade(self, k: Int, y: Int) -> Bool {
  @pair.has_new_shade(@left + k, @top + y)
}
