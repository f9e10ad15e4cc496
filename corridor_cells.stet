// All of a corridor's cells, and how its sweep gets them from its waves.
part proofs/corridor_cells

import ./corridor as corridors { Corridor }
import ./ledger { Ledger }
import ./slant { column_at, step_of }
import ./wave { Place, differ_only_in }

pub type CorridorCells<T> {
  // The corridor's rows, one after another.
  pub readonly cells: List<T>,
  corridor: Corridor,
  // For each of the corridor's rows, where in the cells its column 0 would be.
  origins: List<Int>,
}
  claim are_packed(@origins, @corridor, @corridor.rows.end)

internal spec fn CorridorCells.count(self) -> Int {
  count_above(@origins, @corridor, @corridor.rows.end)
}

// What `get` returns.
internal spec fn CorridorCells.cell_at(self, row: Int, column: Int) -> T? {
  if not @corridor.contains(row, column) { return none }
  @cells.get(index_of(@origins, @corridor, row, column))
}

// Whether these are just the values that were computed, and each is found by its row and column.
internal spec fn CorridorCells.are_in(self, ledger: Ledger<T>) -> Bool {
  identical(ledger.corridor, some(@corridor))
    and @cells.size == @count()
    and every row in 0..@corridor.height {
      every column in @corridor.start_of(row)..@corridor.end_of(row) {
        @cell_at(row, column) is some(cell) and ledger.says(row, column, cell)
      }
    }
}

// Has room for a corridor's cells, but none of them yet.
internal fn CorridorCells.new(corridor: Corridor) -> CorridorCells<T> {
  claim result.is_new_for(corridor)

  var origins = List<Int>(), count: Size = 0
  origins.reserve_exact(corridor.rows.size())
  for row in corridor.rows.start..corridor.rows.end {
    invariant are_packed(origins, corridor, row) and count == count_above(origins, corridor, row)

    proof corridors.row_is_sound(corridor, row)
    columns = corridor.columns_in(row)
    origins.push(count - columns.start)
    count += columns.size()
  }

  var cells = List<T>()
  cells.reserve_exact(count)
  CorridorCells { cells, corridor, origins }
}

// Returns the cell at this row and column of the table, or none if it isn't in the corridor.
pub fn CorridorCells.get<T: Plain>(self, row: Int, column: Int) -> T? {
  claim identical(result, @cell_at(row, column))

  if not @corridor.has(row, column) { return none }
  @cells[@origins[row - @corridor.rows.start] + column]
}

internal inline fn CorridorCells.store<T: Plain>(
  edit self,
  place: Place,
  wave: [T],
  ledger: ProofOnly<Ledger<T>>,
) {
  spec step = place.step + place.slant * place.top
  proved require ledger.has_wave(place, wave) and @are_at(ledger, step, place.slant)
  claim @are_at(ledger, step + 1, place.slant)

  (row, last) = (place.top + place.lane, wave.size - 1)
  origins = @origins[row - @corridor.rows.start..][..wave.size]

  proof corridors.row_is_sound(@corridor, row + last)
  proof row_has_room(@origins, @corridor, row + last)

  // Rows that are made just before they're stored stay in the cache.
  @cells.grow_to(origins[last] + @corridor.columns_in(row + last).end, wave[0])
  edit cells = @cells[..]
  var column = place.step - place.slant * place.lane
  for k, cell in wave {
    invariant column == column_at(row + k, step, place.slant)
    invariant has_cells(cells, @origins, @corridor, ledger, step, place.slant, row + k)

    spec before = cells
    cells[origins[k] + column] = cell
    proof cell_is_stored(before, cells, @origins, @corridor, ledger, place.slant, row + k, column)
    column -= place.slant
  }
}
