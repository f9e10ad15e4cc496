// A corridor's shape, and why the cells of one step are in consecutive rows.
part of corridor

spec fn Outline.start_of(self, row: Int, width: Int) -> Int {
  opaque
  match self {
    :by_rows(runs) => if runs.get(row) is some(run) { run.start } else { 0 }
    :by_diagonals(run) => min(max(row + run.start, 0), width)
  }
}

spec fn Outline.end_of(self, row: Int, width: Int) -> Int {
  opaque
  match self {
    :by_rows(runs) => if runs.get(row) is some(run) { run.end } else { 0 }
    :by_diagonals(run) => min(max(row + run.end, 0), width)
  }
}

// Whether each row is in the table and in order, and `rows` goes from the first that has a cell to
// the last.
spec fn Outline.is_sound(self, height: Int, width: Int, rows: Span) -> Bool {
  opaque
  (every row in 0..height {
    (start, end) = (@start_of(row, width), @end_of(row, width))
    0 <= start <= end <= width
      and (rows.start <= row < rows.end or start == end)
      and (rows.is_empty() or (row != rows.start and row != rows.end - 1) or start < end)
  })
    and every row in 0..height {
      every above in 0..row {
        @start_of(above, width) <= @start_of(row, width)
          and @end_of(above, width) <= @end_of(row, width)
      }
    }
}

internal spec fn Corridor.start_of(self, row: Int) -> Int { @outline.start_of(row, @width) }

internal spec fn Corridor.end_of(self, row: Int) -> Int { @outline.end_of(row, @width) }

internal proof fn row_is_sound(corridor: Corridor, row: Int) {
  spec (start, end) = (corridor.start_of(row), corridor.end_of(row))

  require 0 <= row < corridor.height

  claim 0 <= start <= end <= corridor.width
  claim corridor.rows.has(row) or start == end
  claim corridor.rows.is_empty()
    or (row != corridor.rows.start and row != corridor.rows.end - 1)
    or start < end
}

internal spec fn Corridor.first_step(self, row: Int, slant: Int) -> Int {
  opaque

  claim result == @start_of(row) + slant * row

  @start_of(row) + slant * row
}

internal spec fn Corridor.end_step(self, row: Int, slant: Int) -> Int {
  opaque

  claim result == @end_of(row) + slant * row

  @end_of(row) + slant * row
}

// Whether the rows before a span's start have ended by this step, and those before its end have
// begun.
internal spec fn Corridor.has_passed(self, rows: Span, step: Int, slant: Int) -> Bool {
  @rows.start <= rows.start <= rows.end <= @rows.end
    and (every row in @rows.start..rows.start { @end_step(row, slant) <= step })
    and every row in @rows.start..rows.end { @first_step(row, slant) <= step }
}

// The same, if no others have.
internal spec fn Corridor.is_front(self, rows: Span, step: Int, slant: Int) -> Bool {
  @has_passed(rows, step, slant)
    and (every row in rows.start..@rows.end { step < @end_step(row, slant) })
    and every row in rows.end..@rows.end { step < @first_step(row, slant) }
}

internal spec fn Corridor.is_never_joined_by(self, offset: Offset) -> Bool {
  every row in 0..@height {
    every column in 0..@width {
      not (@contains(row, column) and @contains(row + offset.rows, column + offset.columns))
    }
  }
}

// Whether `size` rows from `first` on are just those that have a cell at this step.
internal spec fn Corridor.has_wave(self, step: Int, slant: Int, first: Int, size: Int) -> Bool {
  0 <= first <= first + size <= @height and every row in 0..@height {
    (first <= row < first + size) == @contains(row, column_at(row, step, slant))
  }
}

// Whether no cell is computed from one step up to another.
internal spec fn Corridor.has_gap(self, start: Int, end: Int, slant: Int) -> Bool {
  every row in 0..@height {
    every column in @start_of(row)..@end_of(row) {
      not (start <= step_of(row, column, slant) < end)
    }
  }
}

// Whether every cell is computed before this step.
internal spec fn Corridor.ends_by(self, step: Int, slant: Int) -> Bool {
  every row in 0..@height {
    every column in @start_of(row)..@end_of(row) { step_of(row, column, slant) < step }
  }
}

// Whether a tile whose first row is `top` is in the corridor's rows, and has all of its cells in
// the tile's steps.
internal spec fn Corridor.is_covered_by(self, tile: Patch, top: Int) -> Bool {
  tile.lanes.start == 0
    and @rows.start <= top < top + tile.lanes.end <= @rows.end
    and tile.columns.start == 0
    and tile.columns.end == @width
    and tile.steps.start <= tile.steps.end
    and every row in 0..@height {
      every column in @start_of(row)..@end_of(row) {
        if tile.steps.start
            <= step_of(row, column, tile.slant) - tile.slant * top
            < tile.steps.end {
          top <= row < top + tile.lanes.end
        }
      }
    }
}
