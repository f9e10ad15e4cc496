// The moves between ordinary rows and a buffer in which each wave's cells lie side by side.
//
// Skewing shifts each row along by its lag, and then transposes. The shift is part of each vector's
// load or store: a block's rows are taken `stride - slant` items apart, and not `stride`.
import cpu/simd512
import ./patch { Patch, Side }
import ./transpose { Rows, Strip, side }

// How far apart to put waves of this many lanes. Each then starts on a cache line, if its items
// take two bytes or more. The spare lanes keep a block's waves from competing for one cache set.
pub fn pitch_for(lanes: Side) -> Size { lanes.round_up(spare_lanes) + spare_lanes }

pub const spare_lanes = 32

// Copies a tile from waves to ordinary rows. The cell at (lane, column) goes from
// waves.index(step, lane) to place.index(lane, column).
pub simd fn store<T: Plain>(tile: Patch, cells: [T], waves: Rows, edit rows: [T], place: Rows) {
  simd512.enable()
  if not has_blocks(tile) { return store_singly(tile, cells, waves, edit rows, place) }

  each_block(tile, waves, place, (lane, step, from, to) => {
    // The tile's columns, counted from the block's first cell.
    columns = tile.columns.moved_by(tile.slant * lane - step)
    if not from.fit_in(cells.size) or not to.fit_in(rows.size) {
      store_singly(tile.block_at(lane, step, side), cells, waves, edit rows, place)
    } else if columns.start <= -tile.slant * (side - 1) and columns.end >= side {
      prefetch_block(rows, to, along_rows)
      transpose.block(cells, from, edit rows, to)
    } else {
      start = max(columns.start, -tile.slant * side)
      width = min(columns.end, side) - start
      strip = Strip { start: i16(start), width: u16(width), slant: u16(tile.slant) }
      transpose.part_of_block(cells, from, edit rows, to, strip)
    }
  })
}

// The reverse of store. It may also write to the places in the tile's lanes and steps that have no
// cell.
pub simd fn load<T: Plain>(tile: Patch, rows: [T], place: Rows, edit cells: [T], waves: Rows) {
  simd512.enable()
  if not has_blocks(tile) { return load_singly(tile, rows, place, edit cells, waves) }

  // Short rows end too soon to look ahead in, so it's the rows two blocks down that are fetched.
  ahead = if 0 <= place.stride <= 2 * along_rows { 2 * side * place.stride } else { along_rows }
  each_block(tile, waves, place, (lane, step, to, from) => {
    if from.fit_in(rows.size) {
      prefetch_block(rows, from, ahead)
      transpose.block(rows, from, edit cells, to)
    } else {
      load_singly(tile.block_at(lane, step, side), rows, place, edit cells, waves)
    }
  })
}

// Whether a block fits in the tile, and would have enough cells to be worth a transpose.
inline fn has_blocks(tile: Patch) -> Bool {
  tile.lanes.size() >= side and tile.steps.size() >= side and tile.columns.size() >= side / 2
}

// Covers a tile's cells with square blocks, the last of which overlap others so as to stay in its
// lanes and steps. Visits each one's first lane and step, and where it is in the waves and the
// rows.
//
// It goes along `side` rows at a time, which is few enough for the processor's prefetcher to
// follow.
inline fn each_block(tile: Patch, waves: Rows, place: Rows, visit: fn(Int, Int, Rows, Rows)) {
  busy = tile.busy_lanes()
  shifted = Rows { start: place.start, stride: place.stride - tile.slant }
  for next_lane in max(busy.start - busy.start % side, tile.lanes.start)..busy.end by side {
    lane = min(next_lane, tile.lanes.end - side)
    first_step = max(tile.steps.start, tile.columns.start + tile.slant * lane)
    end_step = min(tile.steps.end, tile.columns.end + tile.slant * (lane + side - 1))
    (in_waves, in_rows) = (waves.from(0, lane), shifted.from(lane, 0))
    for next_step in first_step..end_step by side {
      step = min(next_step, tile.steps.end - side)
      visit(lane, step, in_waves.from(step, 0), in_rows.from(0, step))
    }
  }
}

// How many items further along its rows a block asks for.
const along_rows = 96

inline fn prefetch_block<T>(rows: [T], block: Rows, ahead: Size) {
  require block.fit_in(rows.size)

  for i in 0..side { rows.prefetch(block.start + i * block.stride + ahead) }
}

fn store_singly<T: Plain>(tile: Patch, cells: [T], waves: Rows, edit rows: [T], place: Rows) {
  tile.each_run((lane, columns) => {
    var at = waves.index(columns.start + tile.slant * lane, lane)
    for edit item in rows[place.index(lane, columns.start)..place.index(lane, columns.end)] {
      item = cells[at]
      at += waves.stride
    }
  })
}

fn load_singly<T: Plain>(tile: Patch, rows: [T], place: Rows, edit cells: [T], waves: Rows) {
  tile.each_run((lane, columns) => {
    var at = waves.index(columns.start + tile.slant * lane, lane)
    for item in rows[place.index(lane, columns.start)..place.index(lane, columns.end)] {
      cells[at] = item
      at += waves.stride
    }
  })
}
