// The moves between ordinary rows and a buffer in which each wave's cells lie side by side.
//
// Skewing shifts each row along by its lag, and then transposes. The shift is part of each vector's
// load or store: a block's rows are taken `stride - slant` items apart, and not `stride`.
import ./patch { Patch, span }
import ./transpose { Rows, side }

// Copies a tile from waves to ordinary rows. The cell at (lane, column) goes from
// waves.index(step, lane) to place.index(lane, column).
pub fn store<T: Plain>(tile: Patch, cells: [T], waves: Rows, edit rows: [T], place: Rows) {
  each_block(tile, block => {
    if block.is_square(side) {
      prefetch_ahead(rows, shifted(place, block), tile)
      transpose.block(cells, waves_of(waves, block), edit rows, shifted(place, block))
      return
    }

    block.each_run((lane, columns) => {
      var at = waves.index(columns.start + tile.slant * lane, lane)
      for edit item in rows[place.index(lane, columns.start)..place.index(lane, columns.end)] {
        item = cells[at]
        at += waves.stride
      }
    })
  })
}

// The reverse of store.
pub fn load<T: Plain>(tile: Patch, rows: [T], place: Rows, edit cells: [T], waves: Rows) {
  each_block(tile, block => {
    if block.is_square(side) {
      prefetch_ahead(rows, shifted(place, block), tile)
      transpose.block(rows, shifted(place, block), edit cells, waves_of(waves, block))
      return
    }

    block.each_run((lane, columns) => {
      var at = waves.index(columns.start + tile.slant * lane, lane)
      for item in rows[place.index(lane, columns.start)..place.index(lane, columns.end)] {
        cells[at] = item
        at += waves.stride
      }
    })
  })
}

// Cuts a tile into blocks of up to `side` lanes and steps. Those at the table's edges are ragged.
inline fn each_block(tile: Patch, visit: fn(Patch)) {
  lanes = tile.busy_lanes()
  for lane in lanes.start..lanes.end by side {
    strip = tile.within(span(lane, lane + side), tile.columns)
    for step in tile.steps.start..tile.steps.end by side {
      visit(strip.during(span(step, step + side)))
    }
  }
}

inline fn waves_of(waves: Rows, block: Patch) -> Rows {
  Rows { start: waves.index(block.steps.start, block.lanes.start), stride: waves.stride }
}

// Where a block's lanes are among ordinary rows.
inline fn shifted(place: Rows, block: Patch) -> Rows {
  stride = place.stride - block.slant
  Rows { start: place.start + block.lanes.start * stride + block.steps.start, stride }
}

// A band reads more rows at once than the processor's own prefetcher follows, so each block asks
// for the one that's in its place in the next tile.
inline fn prefetch_ahead<T>(rows: [T], block: Rows, tile: Patch) {
  start = block.start + tile.steps.end - tile.steps.start + side - 1
  for i in 0..side { rows.prefetch(start + i * block.stride) }
}
