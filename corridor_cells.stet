// All of a corridor's cells, and how its sweep gets them from its waves.
import ./corridor { Corridor }
import ./wave { Place }

pub type CorridorCells<T> {
  // The corridor's rows, one after another.
  pub readonly cells: List<T>,
  corridor: Corridor,
  // For each of the corridor's rows, where in the cells its column 0 would be.
  origins: List<Int>,
}

// Makes room for a corridor's cells. `fill` returns a list of the size that it's given.
internal fn CorridorCells.new(corridor: Corridor, fill: fn(Size) -> List<T>) -> CorridorCells<T> {
  var origins = List<Int>(), count: Size = 0
  origins.reserve_exact(corridor.rows.size())
  for row in corridor.rows.start..corridor.rows.end {
    columns = corridor.columns_in(row)
    origins.push(count - columns.start)
    count += columns.size()
  }

  CorridorCells { cells: fill(count), corridor, origins }
}

// Returns the cell at this row and column of the table, or none if it isn't in the corridor.
pub fn CorridorCells.get<T: Plain>(self, row: Int, column: Int) -> T? {
  if not @corridor.has(row, column) { return none }
  @cells[@origins[row - @corridor.rows.start] + column]
}

internal inline fn CorridorCells.store<T: Plain>(edit self, place: Place, wave: [T]) {
  origins = @origins[place.top + place.lane - @corridor.rows.start..][..wave.size]
  edit cells = @cells[..]
  var column = place.step - place.slant * place.lane
  for k, cell in wave {
    cells[origins[k] + column] = cell
    column -= place.slant
  }
}
