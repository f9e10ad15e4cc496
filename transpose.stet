// Transposes square blocks in vector registers.
import cpu/simd512

// Sixteen bytes fill the narrowest vector, so this suits cells of every size.
pub const side = 16

// Where some evenly spaced rows are in a slice.
pub data Rows { start: Int, stride: Int }

pub inline fn Rows.index(self, row: Int, item: Int) -> Int { @start + row * @stride + item }

// The part of the rows from this row and item on.
pub inline fn Rows.from(self, row: Int, item: Int) -> Rows {
  Rows { start: @index(row, item), stride: @stride }
}

// Whether a block with these rows lies inside a slice. The stride may be negative.
pub inline fn Rows.fit_in(self, size: Size) -> Bool {
  0 <= @start <= size - side and 0 <= @start + (side - 1) * @stride <= size - side
}

// Sets item k of the target's row i to item i of the source's row k. The caller has to be `simd`.
pub inline fn block<T: Plain>(source: [T], from: Rows, edit target: [T], to: Rows) {
  require from.fit_in(source.size), to.fit_in(target.size)

  rows = read_block(source, from)
  for i in 0..side {
    edit row = target[to.start + i * to.stride..][..side]
    for k in 0..side { row[k] = rows[k][i] }
  }
}

// A slanted strip across a block. In row i it has `width` items, from start + slant * i on.
pub data Strip { start: i16, width: u16, slant: u16 }

// Transposes one block, but leaves the target's items outside a strip as they are.
pub simd fn part_of_block<T: Plain>(
  source: [T],
  from: Rows,
  edit target: [T],
  to: Rows,
  strip: Strip,
) {
  require from.fit_in(source.size), to.fit_in(target.size)

  simd512.enable()
  rows = read_block(source, from)

  // Each item's distance into the strip. One that's before it wraps around to a large number.
  var depths = [u16(0); side]
  for k in 0..side { depths[k] = u16(k) -% u16.wrap(strip.start) }
  for i in 0..side {
    edit row = target[to.start + i * to.stride..][..side]
    var items = [rows[0][i]; side]
    for k in 0..side { items[k] = rows[k][i] }
    for k in 0..side {
      row[k] = if depths[k] < strip.width { items[k] } else { row[k] }
    }

    for k in 0..side { depths[k] = depths[k] -% strip.slant }
  }
}

inline fn read_block<T: Plain>(source: [T], from: Rows) -> [[T; side]; side] {
  require from.fit_in(source.size)

  var rows = [[source[from.start]; side]; side]
  for i in 0..side {
    row = source[from.start + i * from.stride..][..side]
    for k in 0..side { rows[i][k] = row[k] }
  }

  rows
}
