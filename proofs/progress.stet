// How far a sweep has got through a band, and why its next wave is safe. It's only for proofs.
import ../ledger { Ledger }
import ../patch { Patch }
import ./move { Grid, grid }
import ../skewed
import ../slant { is_valid, step_of }
import ../transpose { Rows }
import ../wave { Place }

// Whether a patch has all the lanes and columns of a band that starts at row `top`, and some of its
// steps. If cells read lower rows, it has to be the last band.
pub spec fn is_tile<T>(ledger: Ledger<T>, tile: Patch, top: Int) -> Bool {
  ledger.corridor is none
    and tile.lanes.start == 0
    and 0 <= top < top + tile.lanes.end <= ledger.height
    and tile.columns.start == 0
    and 0 < tile.columns.end == ledger.width
    and 0 <= tile.steps.start < tile.steps.end <= steps_in(tile)
    and is_valid(tile.slant, ledger.offsets)
    and (top + tile.lanes.end == ledger.height
      or every offset in ledger.offsets { offset.rows <= 0 })
}

// How many steps the whole of a tile's band takes.
pub spec fn steps_in(tile: Patch) -> Int { tile.columns.end + tile.slant * (tile.lanes.end - 1) }

// Whether a cell is above a band, or in one of its waves before this step.
pub spec fn is_before(row: Int, column: Int, top: Int, lanes: Int, slant: Int, step: Int) -> Bool {
  row < top or (row < top + lanes and step_of(row - top, column, slant) < step)
}

// Whether those are just the cells that have been computed.
pub spec fn is_at_step<T>(ledger: Ledger<T>, band: Patch, top: Int, step: Int) -> Bool {
  (lanes, slant) = (band.lanes.end, band.slant)
  every row in 0..ledger.height {
    every column in 0..ledger.width {
      ledger.is_computed(row, column) == is_before(row, column, top, lanes, slant, step)
    }
  }
}

// Whether `size` lanes from `first` on are just those that have a cell at this step.
pub spec fn are_lanes_at(tile: Patch, step: Int, first: Int, size: Int) -> Bool {
  0 <= first <= first + size <= tile.lanes.end and every lane in 0..tile.lanes.end {
    (first <= lane < first + size) == (0 <= step - tile.slant * lane < tile.columns.end)
  }
}

pub proof fn wave_is_ready<T>(ledger: Ledger<T>, tile: Patch, place: Place, size: Int) {
  require is_tile(ledger, tile, place.top), place.slant == tile.slant
  require is_at_step(ledger, tile, place.top, place.step)
  require are_lanes_at(tile, place.step, place.lane, size)
  claim every k in 0..size { ledger.is_ready(place.row(k), place.column(k)) }
}

// Whether a buffer of waves has the values that were computed for a tile.
pub spec fn waves_have<T>(
  cells: [T],
  waves: Rows,
  ledger: Ledger<T>,
  tile: Patch,
  top: Int,
) -> Bool {
  opaque
  every lane in tile.lanes.start..tile.lanes.end {
    every column in tile.columns.start..tile.columns.end {
      at = grid(waves).at(step_of(lane, column, tile.slant), lane)
      if tile.has(lane, column) { ledger.is_at(cells, at, top + lane, column) }
    }
  }
}

// Whether ordinary rows have the values in a part of a band that were computed before this step.
pub spec fn rows_have<T>(
  rows: [T],
  place: Grid,
  ledger: Ledger<T>,
  part: Patch,
  top: Int,
  step: Int,
) -> Bool {
  every lane in part.lanes.start..part.lanes.end {
    every column in part.columns.start..part.columns.end {
      if step_of(lane, column, part.slant) < step {
        ledger.is_at(rows, place.at(lane, column), top + lane, column)
      }
    }
  }
}

// Storing part of a tile adds its cells to those of the tiles before it.
pub proof fn store_adds_tile<T>(
  ledger: Ledger<T>,
  top: Int,
  part: Patch,
  cells: [T],
  waves: Rows,
  before: [T],
  rows: [T],
  place: Rows,
) {
  require waves_have(cells, waves, ledger, part, top)
  require rows_have(before, grid(place), ledger, part, top, part.steps.start)
  require skewed.is_stored(part, cells, waves, before, rows, place)
  claim rows_have(rows, grid(place), ledger, part, top, part.steps.end)
}

// Whether a list starts with this many rows of the table.
pub spec fn has_rows<T>(cells: [T], ledger: Ledger<T>, count: Int) -> Bool {
  every row in 0..count {
    every column in 0..ledger.width {
      ledger.is_at(cells, Grid { start: 0, stride: ledger.width }.at(row, column), row, column)
    }
  }
}

// Storing a band's cells leaves the rows above it alone.
pub proof fn store_keeps_rows<T>(ledger: Ledger<T>, top: Int, before: [T], cells: [T]) {
  require has_rows(before, ledger, top), before.size <= cells.size
  require every at in 0..min(top * ledger.width, before.size) { identical(cells[at], before[at]) }
  claim has_rows(cells, ledger, top)
}

pub proof fn band_adds_rows<T>(ledger: Ledger<T>, top: Int, band: Patch, cells: [T]) {
  spec place = Grid { start: top * ledger.width, stride: ledger.width }

  require band.lanes.start == 0, band.columns.start == 0, band.columns.end == ledger.width
  require has_rows(cells, ledger, top)
  require rows_have(cells, place, ledger, band, top, steps_in(band))

  claim has_rows(cells, ledger, top + band.lanes.end)
}

pub proof fn all_rows_make_table<T>(ledger: Ledger<T>, cells: [T]) {
  require has_rows(cells, ledger, ledger.height), cells.size == ledger.height * ledger.width
  claim ledger.is_table(cells)
}
