// The moves between ordinary rows and a buffer in which each wave's cells lie side by side.
//
// Skewing shifts each row along by its lag, and then transposes. The shift is part of each vector's
// load or store: a block's rows are taken `stride - slant` items apart, and not `stride`.
part proofs/skewed

import cpu/simd512
import ./patch { Coordinate, Patch, Side, Span }
import ./proofs/move { Grid, Move, Region, grid, is_piece, is_put, rectangle }
import ./slant { Slant, step_of }
import ./transpose { Rows, Strip, block_move, side, whole_block }

// How far apart to put waves of this many lanes. Each then starts on a cache line, if its items
// take two bytes or more. The spare lanes keep a block's waves from competing for one cache set.
pub fn pitch_for(lanes: Side) -> Size { lanes.round_up(spare_lanes) + spare_lanes }

pub const spare_lanes = 32

// Copies a tile from waves to ordinary rows. The cell at (lane, column) goes from
// waves.index(step, lane) to place.index(lane, column).
internal simd fn store<T: Plain>(
  tile: Patch,
  cells: [T],
  waves: Rows,
  edit rows: [T],
  place: Rows,
) {
  claim if are_apart(tile.lanes, tile.columns, place) {
    is_stored(tile, cells, waves, old rows, rows, place)
  }

  simd512.enable()
  if has_blocks(tile) {
    copy_blocks(:to_rows, tile, cells, edit rows, waves, place)
  } else {
    store_singly(tile, cells, waves, edit rows, place)
  }

  proof if are_apart(tile.lanes, tile.columns, place) {
    transfer_stores(tile, cells, waves, old rows, rows, place)
  }
}

// The reverse of store. It may also write to the places in the tile's lanes and steps that have no
// cell.
internal simd fn load<T: Plain>(tile: Patch, rows: [T], place: Rows, edit cells: [T], waves: Rows) {
  claim if are_apart(tile.steps, tile.lanes, waves) {
    is_loaded(tile, rows, place, old cells, cells, waves)
  }

  simd512.enable()
  if has_blocks(tile) {
    copy_blocks(:to_waves, tile, rows, edit cells, waves, place)
  } else {
    load_singly(tile, rows, place, edit cells, waves)
  }

  proof if are_apart(tile.steps, tile.lanes, waves) {
    transfer_loads(tile, rows, place, old cells, cells, waves)
  }
}

// Whether a block fits in the tile, and would have enough cells to be worth a transpose.
inline fn has_blocks(tile: Patch) -> Bool {
  tile.lanes.size() >= side and tile.steps.size() >= side and tile.columns.size() >= side / 2
}

type Direction = to_rows | to_waves

// Covers a tile's cells with square blocks, the last of which overlap others so as to stay in its
// lanes and steps.
//
// It goes along `side` rows at a time, which is few enough for the processor's prefetcher to
// follow.
inline fn copy_blocks<T: Plain>(
  direction: Direction,
  tile: Patch,
  source: [T],
  edit target: [T],
  waves: Rows,
  place: Rows,
) {
  spec transfer = transfer_of(direction, tile, source, waves, place)
  proved require has_blocks(tile)
  claim transfer.is_at(old target, target, tile.lanes.end)

  busy = tile.busy_lanes()
  first_lane = max(busy.start - busy.start.floor_mod(side), tile.lanes.start)
  for next_lane in first_lane..busy.end by side {
    lane = min(next_lane, tile.lanes.end - side)
    first_step = max(tile.steps.start, tile.columns.start + tile.slant * lane)
    end_step = min(tile.steps.end, tile.columns.end + tile.slant * (lane + side - 1))
    for next_step in first_step..end_step by side {
      invariant transfer.is_at(old target, target, next_lane)
      invariant transfer.covers(target, (lane, lane + side), (tile.steps.start, next_step))

      step = min(next_step, tile.steps.end - side)
      match direction {
        :to_rows => store_block(tile, lane, step, source, waves, edit target, place)
        :to_waves => load_block(tile, lane, step, source, place, edit target, waves)
      }
    }
  }
}

// Where the block that starts at this lane and step is in the rows.
inline fn shifted(place: Rows, slant: Slant, lane: Int, step: Int) -> Rows {
  Rows { start: place.start, stride: place.stride - slant }.from(lane, step)
}

// Stores the tile's cells in the block that starts at this lane and step.
inline fn store_block<T: Plain>(
  tile: Patch,
  lane: Coordinate,
  step: Coordinate,
  cells: [T],
  waves: Rows,
  edit rows: [T],
  place: Rows,
) {
  spec transfer = transfer_of(:to_rows, tile, cells, waves, place)
  proved require is_block(tile, lane, step) and has_blocks(tile)
  claim transfer.has_block(old rows, rows, lane, step)

  (from, to) = (waves.from(step, lane), shifted(place, tile.slant, lane, step))

  // The tile's columns, counted from the block's first cell.
  first_column = step - tile.slant * lane
  (start, end) = (tile.columns.start - first_column, tile.columns.end - first_column)
  if not from.fit_in(cells.size) or not to.fit_in(rows.size) {
    part = tile.block_at(lane, step, side)
    store_singly(part, cells, waves, edit rows, place)
    spec piece = transfer_of(:to_rows, part, cells, waves, place).move
    proof is_piece(transfer.move, piece, 0, 0, old rows, rows)
  } else if start <= -tile.slant * (side - 1) and end >= side {
    prefetch_block(rows, to, along_rows)
    transpose.block(cells, from, edit rows, to)
    spec piece = block_move(cells, from, to, whole_block())
    proof is_piece(transfer.move, piece, lane, step, old rows, rows)
  } else {
    near_start = max(start, -tile.slant * side)
    width = min(end, side) - near_start
    strip = Strip { start: i16(near_start), width: u16(width), slant: u16(tile.slant) }
    transpose.part_of_block(cells, from, edit rows, to, strip)
    spec piece = block_move(cells, from, to, strip.region())
    proof is_piece(transfer.move, piece, lane, step, old rows, rows)
  }
}

inline fn load_block<T: Plain>(
  tile: Patch,
  lane: Coordinate,
  step: Coordinate,
  rows: [T],
  place: Rows,
  edit cells: [T],
  waves: Rows,
) {
  spec transfer = transfer_of(:to_waves, tile, rows, waves, place)
  proved require is_block(tile, lane, step)
  claim transfer.has_block(old cells, cells, lane, step)

  (from, to) = (shifted(place, tile.slant, lane, step), waves.from(step, lane))
  if from.fit_in(rows.size) {
    // Short rows end too soon to look ahead in, so it's the rows two blocks down that are fetched.
    ahead = if 0 <= place.stride <= 2 * along_rows { 2 * side * place.stride } else { along_rows }
    prefetch_block(rows, from, ahead)
    transpose.block(rows, from, edit cells, to)
    spec piece = block_move(rows, from, to, whole_block())
    proof is_piece(transfer.move, piece, step, lane, old cells, cells)
  } else {
    part = tile.block_at(lane, step, side)
    load_singly(part, rows, place, edit cells, waves)
    spec piece = transfer_of(:to_waves, part, rows, waves, place).move
    proof is_piece(transfer.move, piece, 0, 0, old cells, cells)
  }
}

// How many items further along its rows a block asks for.
const along_rows = 96

inline fn prefetch_block<T>(rows: [T], block: Rows, ahead: Size) {
  require block.fit_in(rows.size)

  for i in 0..side { rows.prefetch(block.start + i * block.stride + ahead) }
}

fn store_singly<T: Plain>(tile: Patch, cells: [T], waves: Rows, edit rows: [T], place: Rows) {
  spec transfer = transfer_of(:to_rows, tile, cells, waves, place)
  claim transfer.is_at(old rows, rows, tile.lanes.end)

  lanes = tile.busy_lanes()
  for lane in lanes.start..lanes.end {
    invariant transfer.is_at(old rows, rows, lane)

    columns = tile.columns_in(lane)
    (first_step, start) = (columns.start + tile.slant * lane, place.index(lane, columns.start))
    var at = waves.index(first_step, lane)
    for k, edit item in rows[start..place.index(lane, columns.end)] {
      invariant transfer.is_at(old rows, rows, lane) and at == grid(waves).at(first_step + k, lane)
      invariant transfer.covers(rows, (lane, lane + 1), (tile.steps.start, first_step + k))

      item = cells[at]
      proof is_put(transfer.move, lane, first_step + k)
      at += waves.stride
    }
  }
}

fn load_singly<T: Plain>(tile: Patch, rows: [T], place: Rows, edit cells: [T], waves: Rows) {
  spec transfer = transfer_of(:to_waves, tile, rows, waves, place)
  claim transfer.is_at(old cells, cells, tile.lanes.end)

  lanes = tile.busy_lanes()
  for lane in lanes.start..lanes.end {
    columns = tile.columns_in(lane)
    (first_step, start) = (columns.start + tile.slant * lane, place.index(lane, columns.start))
    var at = waves.index(first_step, lane)
    for k, item in rows[start..place.index(lane, columns.end)] {
      invariant transfer.is_at(old cells, cells, lane)
        and at == grid(waves).at(first_step + k, lane)
      invariant transfer.covers(cells, (lane, lane + 1), (tile.steps.start, first_step + k))

      cells[at] = item
      proof is_put(transfer.move, first_step + k, lane)
      at += waves.stride
    }
  }
}
