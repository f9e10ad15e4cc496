// A buffer in which each wave's cells lie side by side, and the moves between it and ordinary rows.
//
// Skewing shifts each row along by its lag, and then transposes. The shift is part of each vector's
// load or store: a block's rows are taken `stride - slant` items apart, and not `stride`.
import ./patch { Patch, span }
import ./transpose { Rows, side }

// The buffer holds consecutive waves, `pitch` items apart, starting with the one at first_step.
// Lane 0 is `margin` items into its wave.
pub data Skewed<T> { cells: List<T>, pitch: Size, margin: Size, first_step: Int }

pub inline fn Skewed.index(self, lane: Int, step: Int) -> Int {
  (step - @first_step) * @pitch + @margin + lane
}

// Copies a tile to ordinary rows, where the cell at (lane, column) goes to
// place.start + lane * place.stride + column.
pub fn Skewed.store<T: Plain>(self, tile: Patch, edit rows: [T], place: Rows) {
  each_block(tile, block => {
    if block.is_square(side) {
      prefetch_ahead(rows, shifted(place, block), tile)
      transpose.block(@cells, @waves_of(block), edit rows, shifted(place, block))
      return
    }

    block.each_run((lane, columns) => {
      var at = @index(lane, columns.start + tile.slant * lane)
      start = place.start + lane * place.stride
      for edit item in rows[start + columns.start..start + columns.end] {
        item = @cells[at]
        at += @pitch
      }
    })
  })
}

// The reverse of store.
pub fn Skewed.load<T: Plain>(edit self, tile: Patch, rows: [T], place: Rows) {
  each_block(tile, block => {
    if block.is_square(side) {
      prefetch_ahead(rows, shifted(place, block), tile)
      transpose.block(rows, shifted(place, block), edit @cells, @waves_of(block))
      return
    }

    block.each_run((lane, columns) => {
      var at = @index(lane, columns.start + tile.slant * lane)
      start = place.start + lane * place.stride
      for item in rows[start + columns.start..start + columns.end] {
        @cells[at] = item
        at += @pitch
      }
    })
  })
}

// Cuts a tile into blocks of up to `side` lanes and steps. Those at the table's edges are ragged.
inline fn each_block(tile: Patch, visit: fn(Patch)) {
  lanes = tile.busy_lanes()
  for lane in lanes.start..lanes.end by side {
    strip = tile.within(span(lane, lane + side), tile.columns)
    for step in tile.steps.start..tile.steps.end by side {
      visit(strip.during(span(step, step + side)))
    }
  }
}

inline fn Skewed.waves_of(self, block: Patch) -> Rows {
  Rows { start: @index(block.lanes.start, block.steps.start), stride: @pitch }
}

// Where a block's lanes are among ordinary rows.
inline fn shifted(place: Rows, block: Patch) -> Rows {
  stride = place.stride - block.slant
  Rows { start: place.start + block.lanes.start * stride + block.steps.start, stride }
}

// A band reads more rows at once than the processor's own prefetcher follows, so each block asks
// for the one that's in its place in the next tile.
inline fn prefetch_ahead<T>(rows: [T], block: Rows, tile: Patch) {
  start = block.start + tile.steps.end - tile.steps.start + side - 1
  for i in 0..side { rows.prefetch(start + i * block.stride) }
}
