// One tile of a corridor, on its way from waves to ordinary rows.
//
// A corridor's rows aren't evenly spaced in its result, as a transpose needs them to be. So a tile
// is transposed here first, and then each row's part is copied.
import ./ledger { Ledger }
import ./patch { Patch, Position, Side, span }
import ./proofs/move { grid }
import ./skewed
import ./slant { column_at }
import ./transpose { Rows }
import ./wave { Place }

internal type Staged<T> { waves: List<T>, pitch: Size, internal readonly rows: List<T> }

internal fn Staged.new<T: Plain>(lanes: Side, tile_steps: Size, blank: T) -> Staged<T> {
  claim result.has_room_for(lanes)

  pitch = skewed.pitch_for(lanes)
  Staged {
    waves: List.filled(tile_steps * pitch, blank),
    pitch,
    rows: List.filled(lanes * tile_steps, blank),
  }
}

internal spec fn Staged.has_room_for(self, lanes: Int) -> Bool { lanes <= @pitch }

// The waves are counted from the tile's first, since a far step times the pitch may not fit an Int.
inline fn Staged.layout(self) -> Rows { Rows { start: 0, stride: @pitch } }

// Whether the waves have the corridor's cells in a tile, before this step of it.
internal spec fn Staged.is_at(self, ledger: Ledger<T>, tile: Patch, top: Int, end: Int) -> Bool {
  every step in tile.steps.start..end {
    every lane in 0..tile.lanes.end {
      ledger.is_at_if_inside(
        @waves,
        grid(@layout()).at(step - tile.steps.start, lane),
        top + lane,
        column_at(lane, step, tile.slant),
      )
    }
  }
}

// Whether rows that have an item for each of a tile's steps have the corridor's cells in it.
internal spec fn rows_have<T>(
  rows: [T],
  place: Rows,
  ledger: Ledger<T>,
  tile: Patch,
  top: Int,
) -> Bool {
  every lane in 0..tile.lanes.end {
    every step in tile.steps.start..tile.steps.end {
      ledger.is_at_if_inside(
        rows,
        grid(place).at(lane, step),
        top + lane,
        column_at(lane, step, tile.slant),
      )
    }
  }
}

internal inline fn Staged.add<T: Plain>(
  edit self,
  tile: Patch,
  place: Place,
  wave: [T],
  ledger: ProofOnly<Ledger<T>>,
) {
  proved require ledger.has_wave(place, wave) and @is_at(ledger, tile, place.top, place.step)
  proved require place.slant == tile.slant and place.lane >= 0 and @has_room_for(tile.lanes.end)
  claim @pitch == old @pitch and @is_at(ledger, tile, place.top, place.step + 1)

  at = @layout().index(place.step - tile.steps.start, place.lane)
  @waves[at..][..wave.size].copy_from(wave)
}

// Transposes a finished tile, and returns where each lane's steps are in the rows.
internal fn Staged.transpose<T: Plain>(
  edit self,
  tile: Patch,
  top: Position,
  ledger: ProofOnly<Ledger<T>>,
) -> Rows {
  proved require tile.lanes.start == 0
    and tile.steps.start <= tile.steps.end
    and @is_at(ledger, tile, top, tile.steps.end)
  claim @pitch == old @pitch and rows_have(@rows, result, ledger, tile, top)

  steps = span(0, tile.steps.size())
  block = Patch { slant: 0, lanes: tile.lanes, columns: steps, steps }
  place = Rows { start: 0, stride: steps.end }
  skewed.store(block, @waves, @layout(), edit @rows, place)
  in_rows = place.from(0, -tile.steps.start)
  prove every lane in 0..tile.lanes.end {
    every step in tile.steps.start..tile.steps.end {
      from = grid(@layout()).at(step - tile.steps.start, lane)
      skewed.is_copy(@rows, grid(in_rows).at(lane, step), @waves, from)
    }
  } by {
    across = step - tile.steps.start
    prove skewed.is_cell_stored(block, @waves, @layout(), old @rows, @rows, place, lane, across)
  }

  in_rows
}
