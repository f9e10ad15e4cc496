// Where the kept rows are, and why a band never takes the place of a row that's still to be read.
part of kept

internal spec fn KeptRows.place(self, row: Int, column: Int) -> Int {
  start_of_row(@band_rows, @skipped, @bands, @width, row) + column
}

// KeptRows.start_of, with exact arithmetic.
spec fn start_of_row(band_rows: Int, skipped: Int, bands: Int, width: Int, row: Int) -> Int {
  opaque
  if band_rows <= 0 or bands <= 0 { return 0 }
  (row / band_rows % bands * (band_rows - skipped) + row % band_rows - skipped) * width
}

internal spec fn KeptRows.is_like(self, other: KeptRows<T>) -> Bool {
  identical(self, KeptRows { ..other, cells: @cells }) and @cells.size == other.cells.size
}

internal spec fn KeptRows.keeps_all(self, height: Int) -> Bool {
  @skipped == 0 and @bands * @band_rows >= height
}

// Whether there's room for this many rows above a band.
internal spec fn KeptRows.keeps(self, count: Int) -> Bool {
  count <= (@bands - 1) * @band_rows and min(count, @band_rows) <= @band_rows - @skipped
}

// Whether every cell's neighbor at an offset is outside a table of this size.
spec fn is_beyond(offset: Offset, height: Int, width: Int) -> Bool {
  Int(offset.rows).abs() >= height or Int(offset.columns).abs() >= width
}

// Whether there's room for every row above a band that its cells may read.
internal spec fn KeptRows.suits(self, ledger: Ledger<T>, band_rows: Int) -> Bool {
  @width == ledger.width
    and @band_rows == band_rows
    and @skipped <= band_rows
    and (@keeps_all(ledger.height) or ledger.height <= band_rows or every offset in ledger.offsets {
      is_beyond(offset, ledger.height, ledger.width) or @keeps(-Int(offset.rows))
    })
}

internal spec fn KeptRows.has_row(self, ledger: Ledger<T>, row: Int) -> Bool {
  start = @place(row, 0)
  every column in 0..@width {
    ledger.is_at(@cells, Grid { start, stride: 0 }.at(0, column), row, column)
  }
}

// Whether these have the rows in a range, apart from those that each band leaves out.
internal spec fn KeptRows.has_rows(self, ledger: Ledger<T>, start: Int, end: Int) -> Bool {
  every row in max(start, 0)..end { row % @band_rows < @skipped or @has_row(ledger, row) }
}

// Whether these have every row above a band that one of its cells reads.
internal spec fn KeptRows.has_neighbors(self, ledger: Ledger<T>, top: Int) -> Bool {
  @width == ledger.width and every offset in ledger.offsets {
    is_beyond(offset, ledger.height, ledger.width)
      or every row in max(top + offset.rows, 0)..top { @has_row(ledger, row) }
  }
}

// Whether these have the bands before one, and that band's cells before this step.
internal spec fn KeptRows.is_at(self, ledger: Ledger<T>, band: Patch, top: Int, step: Int) -> Bool {
  part = @part_of(band)
  place = Grid { start: @place(top, 0), stride: @width }
  @has_rows(ledger, top - (@bands - 1) * @band_rows, top)
    and progress.rows_have(@cells, place, ledger, part, top, step)
}

internal spec fn KeptRows.has_room_for(self, ledger: Ledger<T>, band: Patch, top: Int) -> Bool {
  @suits(ledger, @band_rows)
    and progress.is_tile(ledger, band, top)
    and top % @band_rows == 0
    and band.lanes.end <= @band_rows
}

internal proof fn neighbors_are_kept<T>(
  rows: KeptRows<T>,
  ledger: Ledger<T>,
  band: Patch,
  top: Int,
) {
  require rows.has_room_for(ledger, band, top),
    rows.has_rows(ledger, top - (rows.bands - 1) * rows.band_rows, top)
  claim rows.has_neighbors(ledger, top)
}

proof fn band_is_in_order<T>(rows: KeptRows<T>, top: Int, lane: Int) {
  require top >= 0, top % rows.band_rows == 0, 0 <= lane < rows.band_rows
  claim (top + lane) % rows.band_rows == lane
    and rows.place(top + lane, 0) == rows.place(top, 0) + lane * rows.width
}

// A row of one of the last few bands is clear of the current band's.
proof fn bands_are_apart<T>(rows: KeptRows<T>, top: Int, row: Int) {
  spec start = rows.place(top, 0)

  require top % rows.band_rows == 0, max(top - (rows.bands - 1) * rows.band_rows, 0) <= row < top
  require rows.skipped <= row % rows.band_rows

  claim rows.place(row, rows.width) <= start + rows.skipped * rows.width
    or rows.place(row, 0) >= start + rows.band_rows * rows.width

  (band, current, per_band) =
    (row / rows.band_rows, top / rows.band_rows, rows.band_rows - rows.skipped)
  quotient_bound(row, rows.band_rows, current)
  scaling_keeps_order(band / rows.bands, current / rows.bands, rows.bands)
  prove band % rows.bands != current % rows.bands
  scaling_keeps_order(band % rows.bands, current % rows.bands, per_band)
  slot = band % rows.bands * per_band + row % rows.band_rows - rows.skipped
  scaling_keeps_order(slot, current % rows.bands * per_band + per_band, rows.width)
}

proof fn store_keeps_bands<T>(before: KeptRows<T>, rows: KeptRows<T>, ledger: Ledger<T>, top: Int) {
  spec oldest = top - (rows.bands - 1) * rows.band_rows
  spec start = rows.place(top, 0)

  require rows.is_like(before), top % rows.band_rows == 0, before.has_rows(ledger, oldest, top)
  require every at in 0..rows.cells.size {
    start + rows.skipped * rows.width <= at < start + rows.band_rows * rows.width
      or identical(rows.cells[at], before.cells[at])
  }

  claim every row in max(oldest, 0)..top {
    row % rows.band_rows < rows.skipped or rows.has_row(ledger, row)
  } by {
    bands_are_apart(rows, top, row)
  }
}

internal proof fn band_is_kept<T>(rows: KeptRows<T>, ledger: Ledger<T>, band: Patch, top: Int) {
  require rows.has_room_for(ledger, band, top),
    rows.is_at(ledger, band, top, progress.steps_in(band))
  claim rows.has_rows(ledger, top - (rows.bands - 1) * rows.band_rows, top + band.lanes.end)

  prove every row in top..top + band.lanes.end {
    row % rows.band_rows < rows.skipped or rows.has_row(ledger, row)
  } by {
    band_is_in_order(rows, top, row - top)
  }
}

internal proof fn all_rows_make_table<T>(rows: KeptRows<T>, ledger: Ledger<T>) {
  require rows.keeps_all(ledger.height),
    rows.width == ledger.width,
    rows.has_rows(ledger, 0, ledger.height)
  require rows.cells.size == ledger.height * ledger.width
  claim ledger.is_table(rows.cells)
}
