// Chooses a slant from a calculation's dependencies.
//
// With a slant of s, each row lags s columns behind the row above it, so the cell at (row, column)
// is computed at step column + s * row. The cells of one step make a wave.

// Where a cell's neighbor lies, counted from that cell. Up and left are negative.
pub data Offset { rows: i32, columns: i32 }

// A wave has about width / slant cells, so a steeper slant would leave few to compute together.
pub const max_slant = 16

pub type Slant = Int where 0 <= it <= max_slant

// How many steps before a cell this neighbor of it is computed.
pub fn Offset.lag(self, slant: Slant) -> Int { -Int(@columns) - slant * Int(@rows) }

// Whether it's too long to join two cells of a band or a table of this size.
internal fn Offset.is_distant(self, height: Size, width: Size) -> Bool {
  Int(@rows).abs() >= height or Int(@columns).abs() >= width
}

// Returns the smallest slant that puts every neighbor in an earlier wave, if there is one.
pub fn smallest_for(offsets: [Offset]) -> Slant? {
  claim if result is some(slant) {
    is_valid(slant, offsets) and every smaller in 0..slant { not is_valid(smaller, offsets) }
  } else {
    every slant in 0..=max_slant { not is_valid(slant, offsets) }
  }

  for slant in 0..max_slant + 1 {
    if offsets.all(offset => offset.lag(slant) > 0) { return slant }
  }

  none
}

pub spec fn step_of(row: Int, column: Int, slant: Int) -> Int { column + slant * row }

// Whether all the neighbors of the cell at (0, 0) come before it. proved.stet shows that the same
// then holds for every cell.
pub spec fn is_valid(slant: Int, offsets: [Offset]) -> Bool {
  every offset in offsets {
    step_of(offset.rows, offset.columns, slant) < step_of(0, 0, slant)
  }
}

// The column of a row's cell at this step.
pub spec fn column_at(row: Int, step: Int, slant: Int) -> Int {
  opaque

  claim result == step - slant * row

  step - slant * row
}
