// A corridor's edges, and how its sweep gets them from its waves.
part proofs/corridor_edges

import ./corridor { Corridor }
import ./ledger { Ledger }
import ./patch { Span }
import ./slant { step_of }
import ./wave { Place }

// Consecutive cells of a row or a column, and the column or row of the first. If there are none,
// start is 0.
pub data Edge<T> { start: Size, cells: List<T> }

// A corridor's cells in the table's last row, and those in its last column.
pub data CorridorEdges<T> { bottom: Edge<T>, right: Edge<T> }

spec fn Edge.has(self, at: Int) -> Bool { @start <= at < @start + @cells.size }

// Whether the edges have a place for just the corridor's cells in the last row and column.
internal spec fn CorridorEdges.suit(self, corridor: Corridor) -> Bool {
  (every column: Int {
    @bottom.has(column) == corridor.contains(corridor.height - 1, column)
  })
    and every row: Int {
      @right.has(row) == corridor.contains(row, corridor.width - 1)
    }
}

// Whether these are the values that were computed for those cells.
internal spec fn CorridorEdges.are_in(self, ledger: Ledger<T>) -> Bool {
  ledger.corridor is some(corridor)
    and @suit(corridor)
    and (every k, cell in @bottom.cells { ledger.says(ledger.height - 1, @bottom.start + k, cell) })
    and every k, cell in @right.cells { ledger.says(@right.start + k, ledger.width - 1, cell) }
}

internal fn empty<T>() -> CorridorEdges<T> {
  CorridorEdges { bottom: Edge { start: 0, cells: [] }, right: Edge { start: 0, cells: [] } }
}

// Makes room for the edges of a corridor that has cells.
internal fn blank_for<T: Plain>(corridor: Corridor, blank: T) -> CorridorEdges<T> {
  proved require not corridor.rows.is_empty()
  claim result.suit(corridor)

  // With no slant, a wave is a column.
  last_column = corridor.rows_at(corridor.width - 1, 0, corridor.before_first_row())
  last_row = corridor.columns_in(corridor.height - 1)
  CorridorEdges { bottom: blank_edge(last_row, blank), right: blank_edge(last_column, blank) }
}

fn blank_edge<T: Plain>(run: Span, blank: T) -> Edge<T> {
  Edge { start: if run.is_empty() { 0 } else { run.start }, cells: List.filled(run.size(), blank) }
}

// Stores a wave's cells that are on an edge. Its last cell is its lowest, and its first ones are
// furthest right.
internal inline fn CorridorEdges.store<T: Plain>(
  edit self,
  corridor: Corridor,
  place: Place,
  wave: [T],
  ledger: ProofOnly<Ledger<T>>,
) {
  spec step = place.step + place.slant * place.top
  proved require identical(ledger.corridor, some(corridor)) and ledger.has_wave(place, wave)
  proved require @are_at(ledger, step, place.slant)
  claim @are_at(ledger, step + 1, place.slant)

  proof wave_meets_edges(corridor, place, wave.size)
  (row, column) = (place.top + place.lane, place.step - place.slant * place.lane)
  last = wave.size - 1
  if row + last == corridor.height - 1 {
    @bottom.cells[column - place.slant * last - @bottom.start] = wave[last]
  }

  if column == corridor.width - 1 {
    count = if place.slant == 0 { wave.size } else { 1 }
    @right.cells[row - @right.start..][..count].copy_from(wave[..count])
  }
}
