// The part of a table that a caller wants computed: a run of columns in each row. Neither end of a
// run is ever left of where it is in the row above.
import ./patch { Coordinate, Side, Span, span }
import ./slant { Offset, Slant }

// One row's columns, from start up to, but not including, end.
pub data Columns { start: Int, end: Int }

pub type BadCorridor = wrong_row_count | bad_row(Size) | lowest_above_highest

BadCorridor is Shown {
  fn text(self) -> Text {
    match self {
      :wrong_row_count => "the corridor doesn't have one range for each of the table's rows"
      :bad_row(row) => "row {row}'s range is reversed, leaves the table or moves left"
      :lowest_above_highest => "the corridor's lowest diagonal is above its highest"
    }
  }
}

// Diagonals are kept as the columns that row 0 would have if the table had no sides, so that they
// take no memory for each row.
type Outline = by_rows(List<Span>) | by_diagonals(Span)

pub type Corridor {
  pub readonly height: Size,
  pub readonly width: Size,
  // From the first row that has a cell to the last.
  internal readonly rows: Span,
  outline: Outline,
}

// Takes a range for each row. It needs 0 <= start <= end <= width, and neither end may be less than
// in the row above.
pub fn Corridor.by_rows(height: Size, width: Size, ranges: [Columns]) -> Corridor
    fails BadCorridor {
  if ranges.size != height { fail :wrong_row_count }

  var runs = List<Span>(), rows = span(0, 0), above = span(0, 0)
  runs.reserve_exact(height)
  for row, range in ranges {
    if not (above.start <= range.start <= range.end and above.end <= range.end <= width) {
      fail :bad_row(row)
    }

    above = span(range.start, range.end)
    runs.push(above)
    if not above.is_empty() {
      rows = span(if rows.is_empty() { row } else { rows.start }, row + 1)
    }
  }

  Corridor { height, width, rows, outline: :by_rows(runs) }
}

// The table's cells with lowest <= column - row <= highest.
pub fn Corridor.by_diagonals(height: Size, width: Size, lowest: Int, highest: Int) -> Corridor
    fails BadCorridor {
  if lowest > highest { fail :lowest_above_highest }

  // The diagonals that these leave out miss the table.
  run = span(lowest.clamp(-height, width), highest.clamp(-height - 1, width - 1) + 1)
  (top, bottom) = (max(1 - run.end, 0), min(width - run.start, height))
  rows = if width > 0 and top < bottom { span(top, bottom) } else { span(0, 0) }
  Corridor { height, width, rows, outline: :by_diagonals(run) }
}

// The columns of one of the table's rows.
internal inline fn Corridor.columns_in(self, row: Coordinate) -> Span {
  match @outline {
    :by_rows(runs) => runs[row]
    :by_diagonals(run) => span((row + run.start).clamp(0, @width), (row + run.end).clamp(0, @width))
  }
}

// Whether this is one of the corridor's cells.
pub fn Corridor.has(self, row: Int, column: Int) -> Bool {
  @rows.has(row) and @columns_in(row).has(column)
}

// The steps at which a row's cells are computed. Neither end is ever before the row above's.
internal inline fn Corridor.steps_in(self, row: Coordinate, slant: Slant) -> Span {
  @columns_in(row).moved_by(slant * row)
}

// The rows that have a cell at this step. The rows before them have ended and those after them
// haven't begun, even if there are none. The search goes on from the rows of an earlier step.
internal inline fn Corridor.rows_at(self, step: Int, slant: Slant, earlier: Span) -> Span {
  var start = earlier.start, end = earlier.end
  while end < @rows.end and @steps_in(end, slant).start <= step { end += 1 }
  while start < end and @steps_in(start, slant).end <= step { start += 1 }
  span(start, end)
}

// Where a search by rows_at starts.
internal fn Corridor.before_first_row(self) -> Span { span(@rows.start, @rows.start) }

// The most rows from one that hasn't ended to the last that begins in the next few steps.
internal fn Corridor.most_rows_in(self, steps: Side, slant: Slant) -> Size {
  var most: Size = 0, reached = @before_first_row()
  for row in @rows.start..@rows.end {
    reached = @rows_at(@steps_in(row, slant).end + steps - 1, slant, reached)
    most = max(most, reached.end - row)
  }

  most
}

// Whether any of the corridor's cells has its neighbor at this offset in the corridor too.
internal fn Corridor.is_joined_by(self, offset: Offset) -> Bool {
  for row in max(@rows.start, @rows.start - offset.rows)..min(@rows.end, @rows.end - offset.rows) {
    neighbors = @columns_in(row).moved_by(offset.columns)
    if not neighbors.overlap(@columns_in(row + offset.rows)).is_empty() { return true }
  }

  false
}
