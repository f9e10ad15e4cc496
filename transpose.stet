// Transposes square blocks in vector registers.
import cpu/simd512
import ./proofs/move { Move, Region, grid, is_put, rectangle }

// Sixteen bytes fill the narrowest vector, so this suits cells of every size.
pub const side = 16

// Where some evenly spaced rows are in a slice.
pub data Rows { start: Int, stride: Int }

pub inline fn Rows.index(self, row: Int, item: Int) -> Int { @start + row * @stride + item }

// The part of the rows from this row and item on.
pub inline fn Rows.from(self, row: Int, item: Int) -> Rows {
  Rows { start: @index(row, item), stride: @stride }
}

// Whether a block with these rows lies inside a slice. The stride may be negative.
pub inline fn Rows.fit_in(self, size: Size) -> Bool {
  0 <= @start <= size - side and 0 <= @start + (side - 1) * @stride <= size - side
}

internal spec fn whole_block() -> Region { rectangle((0, side), (0, side)) }

internal spec fn block_move<T>(source: [T], from: Rows, to: Rows, region: Region) -> Move<T> {
  Move { source, from: grid(from), to: grid(to), region }
}

// Sets item k of the target's row i to item i of the source's row k. The caller has to be `simd`.
pub inline fn block<T: Plain>(source: [T], from: Rows, edit target: [T], to: Rows) {
  require from.fit_in(source.size), to.fit_in(target.size)
  spec move = block_move(source, from, to, whole_block())
  claim move.is_made(old target, target)

  rows = read_block(source, from)
  for i in 0..side {
    invariant move.explains(old target, target) and move.has_set_rows(target, i)

    prove every k in 0..side { move.puts(to.start + i * to.stride + k, rows[k][i]) } by {
      is_put(move, i, k)
    }

    edit row = target[to.start + i * to.stride..][..side]
    for k in 0..side { row[k] = rows[k][i] }
  }
}

// A slanted strip across a block. In row i it has `width` items, from start + slant * i on.
pub data Strip { start: i16, width: u16, slant: u16 }

internal spec fn Strip.region(self) -> Region {
  Region { ..whole_block(), strip: (Int(@start), Int(@start) + Int(@width)), slant: Int(@slant) }
}

// Transposes one block, but leaves the target's items outside a strip as they are.
internal simd fn part_of_block<T: Plain>(
  source: [T],
  from: Rows,
  edit target: [T],
  to: Rows,
  strip: Strip,
) {
  require from.fit_in(source.size), to.fit_in(target.size)
  proved require strip.slant <= 16 and -256 <= strip.start <= 256 and strip.width <= 512
  spec move = block_move(source, from, to, strip.region())
  claim move.is_made(old target, target)

  simd512.enable()
  rows = read_block(source, from)

  // Each item's distance into the strip. One that's before it wraps around to a large number.
  var depths = [u16(0); side]
  for k in 0..side { depths[k] = u16(k) -% u16.wrap(strip.start) }
  for i in 0..side {
    invariant move.explains(old target, target) and move.has_set_rows(target, i)
    invariant every k in 0..side {
      depths[k] == (k - Int(strip.start) - Int(strip.slant) * i).floor_mod(1 << 16)
    }

    prove every k in 0..side { (depths[k] < strip.width) == move.region.has(i, k) }
    prove every k in 0..side {
      if move.region.has(i, k) { move.puts(to.start + i * to.stride + k, rows[k][i]) }
    } by {
      if move.region.has(i, k) { is_put(move, i, k) }
    }

    edit row = target[to.start + i * to.stride..][..side]
    var items = [rows[0][i]; side]
    for k in 0..side { items[k] = rows[k][i] }
    for k in 0..side {
      row[k] = if depths[k] < strip.width { items[k] } else { row[k] }
    }

    for k in 0..side { depths[k] = depths[k] -% strip.slant }
  }
}

inline fn read_block<T: Plain>(source: [T], from: Rows) -> [[T; side]; side] {
  require from.fit_in(source.size)
  claim every i in 0..side {
    every k in 0..side {
      0 <= grid(from).at(i, k) < source.size
        and identical(result[i][k], source[grid(from).at(i, k)])
    }
  }

  var rows = [[source[from.start]; side]; side]
  for i in 0..side {
    row = source[from.start + i * from.stride..][..side]
    for k in 0..side { rows[i][k] = row[k] }
  }

  rows
}
