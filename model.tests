// A plain version to compare with, written from SPEC.md. It knows nothing of slants or tiles.
import ./slant { Offset }

// Every cell's value depends on its position and on all of its neighbors, in order, so a single
// wrong neighbor changes the result.
pub fn mix(value: u32, part: u32) -> u32 { (value.rotate_left(7) ^ part) *% 0x9e37_79b1 }

pub fn seed(row: Int, column: Int) -> u32 { mix(mix(1, u32.wrap(row)), u32.wrap(column)) }

pub fn outside(row: Int, column: Int) -> u32 { ~seed(row, column) }

// Loops over the rows, and computes each cell whose neighbors are known. One pass is enough unless
// cells read lower rows.
pub fn plain_table(offsets: [Offset], height: Size, width: Size) -> List<u32> {
  var cells = List<u32?>.filled(height * width, none)
  while cells.any(cell => cell is none) {
    for row in 0..height {
      for column in 0..width {
        if cells[row * width + column] is not none { continue }
        cells[row * width + column] = plain_cell(offsets, cells, height, width, row, column)
      }
    }
  }

  cells.filter_map(cell => cell)
}

fn plain_cell(
  offsets: [Offset],
  cells: [u32?],
  height: Size,
  width: Size,
  row: Int,
  column: Int,
) -> u32? {
  var value = seed(row, column)
  for offset in offsets {
    (r, c) = (row + offset.rows, column + offset.columns)
    is_inside = 0 <= r < height and 0 <= c < width
    value = mix(value, if is_inside { try cells[r * width + c] } else { outside(r, c) })
  }

  value
}

// The bottom and right edges at a chosen cell, picked out of the whole table.
pub fn plain_edges_at(
  table: [u32],
  width: Size,
  row: Size,
  column: Size,
) -> (List<u32>, List<u32>) {
  (
    List.filled_by(column + 1, c => table[row * width + c]),
    List.filled_by(row + 1, r => table[r * width + column]),
  )
}

// Whether a cell is in the corridor that has these columns for each row, each end not included.
pub fn is_in(ranges: [(Int, Int)], row: Int, column: Int) -> Bool {
  ranges.get(row) is some((start, end)) and start <= column < end
}

// The same loop over a corridor, as its ticket words it. The table that it returns has none for
// every other cell.
pub fn plain_corridor(offsets: [Offset], ranges: [(Int, Int)], width: Size) -> List<u32?> {
  var cells = List<u32?>.filled(ranges.size * width, none)
  var missing = ranges.sum(((start, end)) => end - start)
  while missing > 0 {
    for row, (start, end) in ranges {
      for column in start..end {
        if cells[row * width + column] is not none { continue }
        cell = plain_corridor_cell(offsets, cells, ranges, width, row, column) else continue
        cells[row * width + column] = cell
        missing -= 1
      }
    }
  }

  cells
}

fn plain_corridor_cell(
  offsets: [Offset],
  cells: [u32?],
  ranges: [(Int, Int)],
  width: Size,
  row: Int,
  column: Int,
) -> u32? {
  var value = seed(row, column)
  for offset in offsets {
    (r, c) = (row + offset.rows, column + offset.columns)
    value = mix(value, if is_in(ranges, r, c) { try cells[r * width + c] } else { outside(r, c) })
  }

  value
}
