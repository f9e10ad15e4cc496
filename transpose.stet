// Transposes a square block in vector registers.

// Sixteen bytes fill the narrowest vector, so this suits cells of every size.
pub const side = 16

// Where some evenly spaced rows are in a slice.
pub data Rows { start: Int, stride: Int }

pub inline fn Rows.index(self, row: Int, item: Int) -> Int { @start + row * @stride + item }

// Whether a block with these rows lies inside a slice. The stride may be negative.
inline fn Rows.fit_in(self, size: Size) -> Bool {
  0 <= @start <= size - side and 0 <= @start + (side - 1) * @stride <= size - side
}

// Sets item k of the target's row i to item i of the source's row k.
pub simd fn block<T: Plain>(source: [T], from: Rows, edit target: [T], to: Rows) {
  require from.fit_in(source.size), to.fit_in(target.size)

  var rows = [[source[from.start]; side]; side]
  for i in 0..side {
    row = source[from.start + i * from.stride..][..side]
    for k in 0..side { rows[i][k] = row[k] }
  }

  for i in 0..side {
    edit row = target[to.start + i * to.stride..][..side]
    for k in 0..side { row[k] = rows[k][i] }
  }
}
