// The part of a table that a caller wants computed: a run of columns in each row. Neither end of a
// run is ever left of where it is in the row above.
part proofs/corridor

import ./patch { Coordinate, Patch, Side, Span, span }
import ./slant { Offset, Slant, column_at, step_of }

// One row's columns, from start up to, but not including, end.
pub data Columns { start: Int, end: Int }

pub type BadCorridor = wrong_row_count | bad_row(Size) | lowest_above_highest

BadCorridor is Shown {
  fn text(self) -> Text {
    match self {
      :wrong_row_count => "the corridor doesn't have one range for each of the table's rows"
      :bad_row(row) => "row {row}'s range is reversed, leaves the table or moves left"
      :lowest_above_highest => "the corridor's lowest diagonal is above its highest"
    }
  }
}

// Diagonals are kept as the columns that row 0 would have if the table had no sides, so that they
// take no memory for each row.
type Outline = by_rows(List<Span>) | by_diagonals(Span)

pub type Corridor {
  pub readonly height: Size,
  pub readonly width: Size,
  // From the first row that has a cell to the last.
  internal readonly rows: Span,
  outline: Outline,
}
  claim 0 <= @rows.start <= @rows.end <= @height
  claim @outline.is_sound(@height, @width, @rows)

// Whether this is one of the corridor's cells.
internal spec fn Corridor.contains(self, row: Int, column: Int) -> Bool {
  0 <= row < @height and @start_of(row) <= column < @end_of(row)
}

// Whether a row's range may follow those above it.
spec fn is_good_row(ranges: [Columns], row: Int, width: Int) -> Bool {
  require 0 <= row < ranges.size

  Columns { start, end } = ranges[row]
  0 <= start <= end <= width
    and (row == 0 or (ranges[row - 1].start <= start and ranges[row - 1].end <= end))
}

// Takes a range for each row. It needs 0 <= start <= end <= width, and neither end may be less than
// in the row above.
pub fn Corridor.by_rows(height: Size, width: Size, ranges: [Columns]) -> Corridor
    fails BadCorridor {
  claim (fails :wrong_row_count) == (ranges.size != height) and not (fails :lowest_above_highest)
  claim succeeds
    == (ranges.size == height and every row in 0..height { is_good_row(ranges, row, width) })
  claim if fails :bad_row(bad) {
    bad < ranges.size
      and not is_good_row(ranges, bad, width)
      and every row in 0..bad { is_good_row(ranges, row, width) }
  }

  claim if succeeds {
    result.height == height and result.width == width and every row, range in ranges {
      every column: Int {
        result.contains(row, column) == (range.start <= column < range.end)
      }
    }
  }

  if ranges.size != height { fail :wrong_row_count }

  var runs = List<Span>(), rows = span(0, 0), above = span(0, 0)
  runs.reserve_exact(height)
  for row, range in ranges {
    invariant runs.size == row and 0 <= rows.start <= rows.end <= row
    invariant every done in 0..row {
      is_good_row(ranges, done, width)
        and runs[done].start == ranges[done].start
        and runs[done].end == ranges[done].end
    }

    invariant identical(above, runs.last() else span(0, 0))

    if not (above.start <= range.start <= range.end and above.end <= range.end <= width) {
      fail :bad_row(row)
    }

    above = span(range.start, range.end)
    runs.push(above)
    if not above.is_empty() {
      rows = span(if rows.is_empty() { row } else { rows.start }, row + 1)
    }
  }

  Corridor { height, width, rows, outline: :by_rows(runs) }
}

// The table's cells with lowest <= column - row <= highest.
pub fn Corridor.by_diagonals(height: Size, width: Size, lowest: Int, highest: Int) -> Corridor
    fails BadCorridor {
  claim if lowest > highest { fails :lowest_above_highest } else { succeeds }
  claim if succeeds {
    result.height == height and result.width == width and every row in 0..height {
      every column: Int {
        result.contains(row, column) == (0 <= column < width and lowest <= column - row <= highest)
      }
    }
  }

  if lowest > highest { fail :lowest_above_highest }

  // The diagonals that these leave out miss the table.
  run = span(lowest.clamp(-height, width), highest.clamp(-height - 1, width - 1) + 1)
  (top, bottom) = (max(1 - run.end, 0), min(width - run.start, height))
  rows = if width > 0 and top < bottom { span(top, bottom) } else { span(0, 0) }
  Corridor { height, width, rows, outline: :by_diagonals(run) }
}

// The columns of one of the table's rows.
internal inline fn Corridor.columns_in(self, row: Coordinate) -> Span {
  claim result.start == @start_of(row) and result.end == @end_of(row)

  match @outline {
    :by_rows(runs) => runs[row]
    :by_diagonals(run) => span((row + run.start).clamp(0, @width), (row + run.end).clamp(0, @width))
  }
}

// Whether this is one of the corridor's cells.
pub fn Corridor.has(self, row: Int, column: Int) -> Bool {
  claim result == @contains(row, column)

  @rows.has(row) and @columns_in(row).has(column)
}

// The steps at which a row's cells are computed. Neither end is ever before the row above's.
internal inline fn Corridor.steps_in(self, row: Coordinate, slant: Slant) -> Span {
  claim result.start == @first_step(row, slant) and result.end == @end_step(row, slant)

  @columns_in(row).moved_by(slant * row)
}

// The rows that have a cell at this step. The rows before them have ended and those after them
// haven't begun, even if there are none. The search goes on from the rows of an earlier step.
internal inline fn Corridor.rows_at(self, step: Int, slant: Slant, earlier: Span) -> Span {
  proved require @has_passed(earlier, step, slant)
  claim @is_front(result, step, slant) and earlier.start <= result.start
  claim every row: Int {
    result.has(row) == @contains(row, column_at(row, step, slant))
  }

  var start = earlier.start, end = earlier.end
  while end < @rows.end and @steps_in(end, slant).start <= step { end += 1 }
  while start < end and @steps_in(start, slant).end <= step { start += 1 }
  span(start, end)
}

// Where a search by rows_at starts.
internal fn Corridor.before_first_row(self) -> Span { span(@rows.start, @rows.start) }

// The most rows from one that hasn't ended to the last that begins in the next few steps.
internal fn Corridor.most_rows_in(self, steps: Side, slant: Slant) -> Size {
  claim every row in @rows.start..@rows.end {
    every later in row..@rows.end {
      if @first_step(later, slant) < @end_step(row, slant) + steps { later - row < result }
    }
  }

  var most: Size = 0, reached = @before_first_row()
  for row in @rows.start..@rows.end {
    invariant row == @rows.end or @has_passed(reached, @end_step(row, slant) + steps - 1, slant)

    reached = @rows_at(@steps_in(row, slant).end + steps - 1, slant, reached)
    most = max(most, reached.end - row)
  }

  most
}

// Whether any of the corridor's cells has its neighbor at this offset in the corridor too.
internal fn Corridor.is_joined_by(self, offset: Offset) -> Bool {
  claim result or @is_never_joined_by(offset)

  for row in max(@rows.start, @rows.start - offset.rows)..min(@rows.end, @rows.end - offset.rows) {
    neighbors = @columns_in(row).moved_by(offset.columns)
    if not neighbors.overlap(@columns_in(row + offset.rows)).is_empty() { return true }
  }

  false
}
