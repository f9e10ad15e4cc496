// All of a corridor's cells, and how its sweep gets them from its tiles.
part proofs/corridor_cells

import ./corridor { Corridor }
import ./ledger { Ledger }
import ./patch { Patch, Position, Span }
import ./proofs/move { grid }
import ./slant { column_at, step_of }
import ./staged
import ./transpose { Rows }
import ./wave { differ_only_in }

pub type CorridorCells<T> {
  // The corridor's rows, one after another.
  pub readonly cells: List<T>,
  corridor: Corridor,
  // For each of the corridor's rows, where in the cells its column 0 would be.
  origins: List<Int>,
}
  claim are_packed(@origins, @corridor, @corridor.rows.end)

internal spec fn CorridorCells.count(self) -> Int {
  count_above(@origins, @corridor, @corridor.rows.end)
}

// What `get` returns.
internal spec fn CorridorCells.cell_at(self, row: Int, column: Int) -> T? {
  if not @corridor.contains(row, column) { return none }
  @cells.get(index_of(@origins, @corridor, row, column))
}

// Whether these are just the values that were computed, and each is found by its row and column.
internal spec fn CorridorCells.are_in(self, ledger: Ledger<T>) -> Bool {
  identical(ledger.corridor, some(@corridor))
    and @cells.size == @count()
    and every row in 0..@corridor.height {
      every column in @corridor.start_of(row)..@corridor.end_of(row) {
        @cell_at(row, column) is some(cell) and ledger.says(row, column, cell)
      }
    }
}

// Has room for a corridor's cells, but none of them yet.
internal fn CorridorCells.new(corridor: Corridor) -> CorridorCells<T> {
  claim result.is_new_for(corridor)

  var origins = List<Int>(), count: Size = 0
  origins.reserve_exact(corridor.rows.size())
  for row in corridor.rows.start..corridor.rows.end {
    invariant are_packed(origins, corridor, row) and count == count_above(origins, corridor, row)

    columns = corridor.columns_in(row)
    origins.push(count - columns.start)
    count += columns.size()
  }

  var cells = List<T>()
  cells.reserve_exact(count)
  CorridorCells { cells, corridor, origins }
}

// Returns the cell at this row and column of the table, or none if it isn't in the corridor.
pub fn CorridorCells.get<T: Plain>(self, row: Int, column: Int) -> T? {
  claim identical(result, @cell_at(row, column))

  if not @corridor.has(row, column) { return none }
  @cells[@origins[row - @corridor.rows.start] + column]
}

// Stores the corridor's cells in a finished tile, whose first row is `top`. The one at a lane and a
// step is at place.index(lane, step) in the rows.
internal fn CorridorCells.store<T: Plain>(
  edit self,
  rows: [T],
  place: Rows,
  tile: Patch,
  top: Position,
  ledger: ProofOnly<Ledger<T>>,
) {
  spec start = tile.steps.start + tile.slant * top
  spec end = tile.steps.end + tile.slant * top
  proved require ledger.is_for_corridor(ledger.offsets, @corridor)
    and @corridor.is_covered_by(tile, top)
  proved require staged.rows_have(rows, place, ledger, tile, top)
    and @are_at(ledger, start, tile.slant)
  claim @are_at(ledger, end, tile.slant)

  // Rows that are made just before they're stored stay in the cache.
  last = top + tile.lanes.end - 1
  proof row_has_room(@origins, @corridor, last)
  @cells.grow_to(@origins[last - @corridor.rows.start] + @corridor.columns_in(last).end, rows[0])
  for lane in 0..tile.lanes.end {
    invariant @cells.size <= @count()
    invariant has_cells(@cells, @origins, @corridor, ledger, (start, end), tile.slant, top + lane)

    columns = @corridor.columns_in(top + lane).overlap(tile.columns_in(lane))
    spec before = @cells
    if not columns.is_empty() {
      from = place.index(lane, columns.start + tile.slant * lane)
      to = @origins[top + lane - @corridor.rows.start] + columns.start
      @cells[to..][..columns.size()].copy_from(rows[from..][..columns.size()])
      prove every column in columns.start..columns.end {
        ledger.is_at(@cells, index_of(@origins, @corridor, top + lane, column), top + lane, column)
      } by {
        step = step_of(lane, column, tile.slant)
        prove ledger.is_at_if_inside(
          rows,
          grid(place).at(lane, step),
          top + lane,
          column_at(lane, step, tile.slant),
        )
      }
    }

    proof run_is_stored(
      before,
      @cells,
      @origins,
      @corridor,
      ledger,
      (start, end),
      tile.slant,
      top + lane,
      columns,
    )
  }
}
