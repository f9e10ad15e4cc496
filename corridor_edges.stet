// A corridor's edges, and how its sweep gets them from its waves.
import ./corridor { Corridor }
import ./patch { Span }
import ./wave { Place }

// Consecutive cells of a row or a column, and the column or row of the first. If there are none,
// start is 0.
pub data Edge<T> { start: Size, cells: List<T> }

// A corridor's cells in the table's last row, and those in its last column.
pub data CorridorEdges<T> { bottom: Edge<T>, right: Edge<T> }

internal fn empty<T>() -> CorridorEdges<T> {
  CorridorEdges { bottom: Edge { start: 0, cells: [] }, right: Edge { start: 0, cells: [] } }
}

// Makes room for the edges of a corridor that has cells.
internal fn blank_for<T: Plain>(corridor: Corridor, blank: T) -> CorridorEdges<T> {
  // With no slant, a wave is a column.
  last_column = corridor.rows_at(corridor.width - 1, 0, corridor.before_first_row())
  last_row = corridor.columns_in(corridor.height - 1)
  CorridorEdges { bottom: blank_edge(last_row, blank), right: blank_edge(last_column, blank) }
}

fn blank_edge<T: Plain>(run: Span, blank: T) -> Edge<T> {
  Edge { start: if run.is_empty() { 0 } else { run.start }, cells: List.filled(run.size(), blank) }
}

// Stores a wave's cells that are on an edge. Its last cell is its lowest, and its first ones are
// furthest right.
internal inline fn CorridorEdges.store<T: Plain>(
  edit self,
  corridor: Corridor,
  place: Place,
  wave: [T],
) {
  (row, column) = (place.top + place.lane, place.step - place.slant * place.lane)
  last = wave.size - 1
  if row + last == corridor.height - 1 {
    @bottom.cells[column - place.slant * last - @bottom.start] = wave[last]
  }

  if column == corridor.width - 1 {
    count = if place.slant == 0 { wave.size } else { 1 }
    @right.cells[row - @right.start..][..count].copy_from(wave[..count])
  }
}
