// All of a corridor's cells, and how its sweep gets them from its waves.
import ./corridor { Corridor }
import ./wave { Place }

pub type CorridorCells<T> {
  // The corridor's rows, one after another.
  pub readonly cells: List<T>,
  corridor: Corridor,
  // For each of the corridor's rows, where in the cells its column 0 would be.
  origins: List<Int>,
}

// Has room for a corridor's cells, but none of them yet.
internal fn CorridorCells.new(corridor: Corridor) -> CorridorCells<T> {
  var origins = List<Int>(), count: Size = 0
  origins.reserve_exact(corridor.rows.size())
  for row in corridor.rows.start..corridor.rows.end {
    columns = corridor.columns_in(row)
    origins.push(count - columns.start)
    count += columns.size()
  }

  var cells = List<T>()
  cells.reserve_exact(count)
  CorridorCells { cells, corridor, origins }
}

// Returns the cell at this row and column of the table, or none if it isn't in the corridor.
pub fn CorridorCells.get<T: Plain>(self, row: Int, column: Int) -> T? {
  if not @corridor.has(row, column) { return none }
  @cells[@origins[row - @corridor.rows.start] + column]
}

internal inline fn CorridorCells.store<T: Plain>(edit self, place: Place, wave: [T]) {
  (row, last) = (place.top + place.lane, wave.size - 1)
  origins = @origins[row - @corridor.rows.start..][..wave.size]

  // Rows that are made just before they're stored stay in the cache.
  @cells.grow_to(origins[last] + @corridor.columns_in(row + last).end, wave[0])
  edit cells = @cells[..]
  var column = place.step - place.slant * place.lane
  for k, cell in wave {
    cells[origins[k] + column] = cell
    column -= place.slant
  }
}
