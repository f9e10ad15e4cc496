// Where a corridor's cells are in their list, and why storing one spoils no other.
part of corridor_cells

// Where a cell is among the corridor's.
spec fn index_of(origins: [Int], corridor: Corridor, row: Int, column: Int) -> Int {
  opaque
  (origins.get(row - corridor.rows.start) else 0) + column
}

// How many cells the rows above this one take.
spec fn count_above(origins: [Int], corridor: Corridor, row: Int) -> Int {
  if row <= corridor.rows.start {
    0
  } else {
    index_of(origins, corridor, row - 1, corridor.end_of(row - 1))
  }
}

// Whether each row before `end` starts where the one above it ends, and so overlaps no other.
spec fn are_packed(origins: [Int], corridor: Corridor, end: Int) -> Bool {
  opaque
  origins.size == end - corridor.rows.start and every row in corridor.rows.start..end {
    start = index_of(origins, corridor, row, corridor.start_of(row))
    0 <= start == count_above(origins, corridor, row) and every above in corridor.rows.start..row {
      index_of(origins, corridor, above, corridor.end_of(above)) <= start
    }
  }
}

// Whether a list has the cells before some steps, and those in them that are above `end_row`.
spec fn has_cells<T>(
  cells: [T],
  origins: [Int],
  corridor: Corridor,
  ledger: Ledger<T>,
  steps: (Int, Int),
  slant: Int,
  end_row: Int,
) -> Bool {
  every row in 0..corridor.height {
    every column in corridor.start_of(row)..corridor.end_of(row) {
      if step_of(row, column, slant) < (if row < end_row { steps.1 } else { steps.0 }) {
        ledger.is_at(cells, index_of(origins, corridor, row, column), row, column)
      }
    }
  }
}

// Whether these have the values that were computed before this step.
internal spec fn CorridorCells.are_at(self, ledger: Ledger<T>, step: Int, slant: Int) -> Bool {
  identical(ledger.corridor, some(@corridor))
    and @cells.size <= @count()
    and has_cells(@cells, @origins, @corridor, ledger, (step, step), slant, 0)
}

internal spec fn CorridorCells.is_new_for(self, corridor: Corridor) -> Bool {
  identical(@corridor, corridor) and @cells.is_empty() and @count() >= 0
}

proof fn row_has_room(origins: [Int], corridor: Corridor, row: Int) {
  require are_packed(origins, corridor, corridor.rows.end), corridor.rows.has(row)
  claim index_of(origins, corridor, row, corridor.end_of(row))
    <= count_above(origins, corridor, corridor.rows.end)
}

proof fn places_differ(
  origins: [Int],
  corridor: Corridor,
  row: Int,
  column: Int,
  other_row: Int,
  other_column: Int,
) {
  require are_packed(origins, corridor, corridor.rows.end)
  require corridor.contains(row, column), corridor.contains(other_row, other_column)
  claim if index_of(origins, corridor, row, column)
      == index_of(origins, corridor, other_row, other_column) {
    row == other_row and column == other_column
  }
}

proof fn run_is_stored<T>(
  before: [T],
  cells: [T],
  origins: [Int],
  corridor: Corridor,
  ledger: Ledger<T>,
  steps: (Int, Int),
  slant: Int,
  row: Int,
  columns: Span,
) {
  spec at = index_of(origins, corridor, row, columns.start)

  require are_packed(origins, corridor, corridor.rows.end), corridor.rows.has(row)
  require every column: Int {
    columns.has(column)
      == (corridor.contains(row, column) and steps.0 <= step_of(row, column, slant) < steps.1)
  }

  require has_cells(before, origins, corridor, ledger, steps, slant, row)
  require differ_only_in(before, cells, at, columns.end - columns.start)
  require every column in columns.start..columns.end {
    ledger.is_at(cells, index_of(origins, corridor, row, column), row, column)
  }

  claim has_cells(cells, origins, corridor, ledger, steps, slant, row + 1)

  prove every other in 0..corridor.height {
    every column in corridor.start_of(other)..corridor.end_of(other) {
      into = index_of(origins, corridor, other, column) - at
      if 0 <= into < columns.end - columns.start { other == row and columns.has(column) }
    }
  } by {
    same_place = columns.start + index_of(origins, corridor, other, column) - at
    places_differ(origins, corridor, row, same_place, other, column)
  }
}

internal proof fn all_are_stored<T>(
  all: CorridorCells<T>,
  corridor: Corridor,
  ledger: Ledger<T>,
  step: Int,
  slant: Int,
) {
  require identical(ledger.corridor, some(corridor)), not corridor.rows.is_empty()
  require all.are_at(ledger, step, slant), corridor.ends_by(step, slant)
  claim all.are_in(ledger)
}
