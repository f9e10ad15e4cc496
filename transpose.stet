// Transposes a square block in vector registers.

// Sixteen bytes fill the narrowest vector, so this suits cells of every size.
pub const side = 16

// Where some evenly spaced rows are in a slice.
pub data Rows { start: Int, stride: Int }

// Sets item k of the target's row i to item i of the source's row k.
pub simd fn block<T: Plain>(source: [T], from: Rows, edit target: [T], to: Rows) {
  var rows = [[source[from.start]; side]; side]
  for i in 0..side {
    row = source[from.start + i * from.stride..][..side]
    for k in 0..side { rows[i][k] = row[k] }
  }

  for i in 0..side {
    edit row = target[to.start + i * to.stride..][..side]
    for k in 0..side { row[k] = rows[k][i] }
  }
}
