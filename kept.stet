// The finished rows that are kept, in ordinary order: all of them for a full table, and otherwise
// just those that a later band may read.
part proofs/kept

import ./ledger { Ledger }
import ./patch { Patch, Position, Side, span }
import ./proofs/move { Grid }
import ./proofs/progress
import ./skewed
import ./slant { Offset }
import ./transpose { Rows }

// Each band leaves out its first `skipped` rows. There's room for `bands` bands, and after that a
// band takes the place of the oldest.
pub data KeptRows<T> { cells: List<T>, width: Side, band_rows: Side, skipped: Size, bands: Side }

pub fn all<T: Plain>(height: Side, width: Side, band_rows: Side, blank: T) -> KeptRows<T> {
  claim result.width == width and result.band_rows == band_rows
  claim result.keeps_all(height) and result.cells.size == height * width

  cells = List.filled(height * width, blank)
  KeptRows { cells, width, band_rows, skipped: 0, bands: height.ceil_div(band_rows) }
}

// Keeps at least the `count` rows above the current band.
pub fn latest<T: Plain>(
  count: Position,
  height: Side,
  width: Side,
  band_rows: Side,
  blank: T,
) -> KeptRows<T> {
  claim result.width == width and result.band_rows == band_rows
  claim result.keeps(count) and result.skipped <= band_rows

  cells = List.filled(rows_for(count, height, band_rows) * width, blank)
  skipped = band_rows - min(count, band_rows)
  KeptRows { cells, width, band_rows, skipped, bands: bands_for(count, band_rows) }
}

// How many rows `latest` has room for. No row's place is further in than it would be in the whole
// table.
internal fn rows_for(count: Position, height: Side, band_rows: Side) -> Size {
  min(bands_for(count, band_rows) * min(count, band_rows), height)
}

// The current band needs room of its own, since it stores rows while it still reads older ones.
fn bands_for(count: Position, band_rows: Side) -> Side { count.ceil_div(band_rows) + 1 }

// Where the cell in this row's column 0 goes, if the row is kept.
fn KeptRows.start_of(self, row: Position) -> Int {
  claim result == @place(row, 0)

  place = row / @band_rows % @bands
  (place * (@band_rows - @skipped) + row % @band_rows - @skipped) * @width
}

internal fn KeptRows.row(self, row: Position, ledger: ProofOnly<Ledger<T>>) -> [T] {
  claim result.size == @width
  claim if @has_row(ledger, row) {
    every column, cell in result { ledger.says(row, column, cell) }
  }

  @cells[@start_of(row)..][..@width]
}

fn KeptRows.part_of(self, tile: Patch) -> Patch {
  tile.within(span(@skipped, @band_rows), tile.columns)
}

// Stores a finished tile of the band whose first row is `top`.
internal fn KeptRows.store<T: Plain>(
  edit self,
  cells: [T],
  waves: Rows,
  tile: Patch,
  top: Position,
  ledger: ProofOnly<Ledger<T>>,
) {
  proved require @has_room_for(ledger, tile, top) and @is_at(ledger, tile, top, tile.steps.start)
  proved require progress.waves_have(cells, waves, ledger, tile, top)
  claim @is_like(old self) and @is_at(ledger, tile, top, tile.steps.end)

  (part, place) = (@part_of(tile), Rows { start: @start_of(top), stride: @width })
  skewed.store(part, cells, waves, edit @cells, place)
  proof store_keeps_bands(old self, self, ledger, top)
}
