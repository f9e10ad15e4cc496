// How far a sweep has got through a band, and why its next wave is safe. It's only for proofs.
import ./ledger { Ledger }
import ./patch { Patch }
import ./slant { is_valid, step_of }
import ./wave { Place }

// Whether a patch has all the lanes and columns of a band that starts at row `top`, and some of its
// steps. If cells read lower rows, it has to be the last band.
internal spec fn is_tile<T>(ledger: Ledger<T>, tile: Patch, top: Int) -> Bool {
  tile.lanes.start == 0
    and 0 <= top < top + tile.lanes.end <= ledger.height
    and tile.columns.start == 0
    and 0 < tile.columns.end == ledger.width
    and 0 <= tile.steps.start < tile.steps.end <= steps_in(tile)
    and is_valid(tile.slant, ledger.offsets)
    and (top + tile.lanes.end == ledger.height
      or every offset in ledger.offsets { offset.rows <= 0 })
}

// How many steps the whole of a tile's band takes.
internal spec fn steps_in(tile: Patch) -> Int {
  tile.columns.end + tile.slant * (tile.lanes.end - 1)
}

// Whether the cells that have been computed are just those above a band, and those in its waves
// before this step.
internal spec fn is_at_step<T>(
  ledger: Ledger<T>,
  top: Int,
  lanes: Int,
  slant: Int,
  step: Int,
) -> Bool {
  every row in 0..ledger.height {
    every column in 0..ledger.width {
      ledger.is_computed(row, column)
        == (row < top or (row < top + lanes and step_of(row - top, column, slant) < step))
    }
  }
}

// Whether `size` lanes from `first` on are just those that have a cell at this step.
internal spec fn are_lanes_at(tile: Patch, step: Int, first: Int, size: Int) -> Bool {
  0 <= first <= first + size <= tile.lanes.end and every lane in 0..tile.lanes.end {
    (first <= lane < first + size) == (0 <= step - tile.slant * lane < tile.columns.end)
  }
}

internal proof fn wave_is_ready<T>(ledger: Ledger<T>, tile: Patch, place: Place, size: Int) {
  require is_tile(ledger, tile, place.top), place.slant == tile.slant
  require is_at_step(ledger, place.top, tile.lanes.end, tile.slant, place.step)
  require are_lanes_at(tile, place.step, place.lane, size)
  claim every k in 0..size { ledger.is_ready(place.row(k), place.column(k)) }
}
