// What a corridor's edges hold during its sweep.
part of corridor_edges

// Whether these have the values that were computed before this step.
internal spec fn CorridorEdges.are_at(self, ledger: Ledger<T>, step: Int, slant: Int) -> Bool {
  (last_row, last_column) = (ledger.height - 1, ledger.width - 1)
  ledger.corridor is some(corridor)
    and @suit(corridor)
    and (every k, cell in @bottom.cells {
      column = @bottom.start + k
      step_of(last_row, column, slant) >= step or ledger.says(last_row, column, cell)
    })
    and every k, cell in @right.cells {
      row = @right.start + k
      step_of(row, last_column, slant) >= step or ledger.says(row, last_column, cell)
    }
}

internal proof fn both_are_stored<T>(
  both: CorridorEdges<T>,
  corridor: Corridor,
  ledger: Ledger<T>,
  step: Int,
  slant: Int,
) {
  require ledger.is_for_corridor(ledger.offsets, corridor)
  require both.are_at(ledger, step, slant), corridor.ends_by(step, slant)
  claim both.are_in(ledger)

  prove every k, _ in both.bottom.cells {
    corridor.contains(ledger.height - 1, both.bottom.start + k)
  }

  prove every k, _ in both.right.cells { corridor.contains(both.right.start + k, ledger.width - 1) }
}

internal proof fn gap_has_no_edges<T>(
  both: CorridorEdges<T>,
  corridor: Corridor,
  ledger: Ledger<T>,
  start: Int,
  end: Int,
  slant: Int,
) {
  require ledger.is_for_corridor(ledger.offsets, corridor)
  require both.are_at(ledger, start, slant), corridor.has_gap(start, end, slant)
  claim both.are_at(ledger, end, slant)

  prove every k, _ in both.bottom.cells {
    corridor.contains(ledger.height - 1, both.bottom.start + k)
  }
}

// A wave's only cell in the last row is its last. Those in the last column are its first, or with
// no slant all of them.
proof fn wave_meets_edges(corridor: Corridor, place: Place, size: Int) {
  spec step = place.step + place.slant * place.top
  spec (last_row, last_column) = (corridor.height - 1, corridor.width - 1)

  require size > 0, corridor.has_wave(step, place.slant, place.row(0), size)

  claim every column: Int {
    if corridor.contains(last_row, column) and step_of(last_row, column, place.slant) == step {
      place.row(size - 1) == last_row and place.column(size - 1) == column
    }
  }

  claim every row: Int {
    if corridor.contains(row, last_column) and step_of(row, last_column, place.slant) == step {
      place.column(0) == last_column
        and 0 <= row - place.row(0) < if place.slant == 0 { size } else { 1 }
    }
  }
}
