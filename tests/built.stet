// Checks what only an optimized build shows: the real vector instructions, for each size of cell,
// and a table that's far too large to hold.
import diagonal { Corridor, Input, Offset, Plan, Wave, left, up, up_left, up_right }
import random
import ../demo/plain
import ../demo/recipes

data Mismatch { what: Text }

// Edges are cut differently if there's no grid, so each shape is tried with and without one.
fn check<T: Plain + Equal>(
  offsets: [Offset],
  height: Size,
  width: Size,
  pack: pure fn(Int) -> T,
  unpack: pure fn(T) -> Int,
) {
  var rng = random.new(3)
  per_row = List.filled_by(height, _ => pack(rng.below(1 << 40)))
  per_column = List.filled_by(width, _ => pack(rng.below(1 << 40)))
  grid = List.filled_by(height * width, _ => pack(rng.below(1 << 40)))
  inputs = [Input.per_row(per_row), :per_column(per_column), :grid(grid)]
  for count in [2, 3] {
    check_inputs(offsets, height, width, inputs[..count], pack, unpack)
  }

  // This corridor ends in the table's last cell.
  last = width - height
  check_corridor(
    offsets,
    Corridor.by_diagonals(height, width, last - 70, last + 90),
    inputs,
    pack,
    unpack,
  )
}

// Cells are stored as a T, and mixed as Ints.
fn check_inputs<T: Plain + Equal>(
  offsets: [Offset],
  height: Size,
  width: Size,
  inputs: [Input<T>],
  pack: pure fn(Int) -> T,
  unpack: pure fn(T) -> Int,
) {
  expected = plain_table(offsets, height, width, (_, _) => true, inputs, pack, unpack)
  plan = Plan(offsets)
  table = plan.table<T, T>(
    height,
    width,
    inputs,
    (r, c) => pack(r * 7 + c),
    (wave, edit out) => mix(wave, edit out, inputs.size, offsets.size, pack, unpack),
  )

  edges = plan.edges<T, T>(
    height,
    width,
    inputs,
    (r, c) => pack(r * 7 + c),
    (wave, edit out) => mix(wave, edit out, inputs.size, offsets.size, pack, unpack),
  )

  right = List.filled_by(height, row => expected[row * width + width - 1])
  if table != expected or edges.bottom != expected.last_items(width) or edges.right != right {
    fail Mismatch { what: "{height} by {width} at slant {plan.slant}, with {inputs.size} inputs" }
  }

  (last_row, last_column) = (height * 3 / 4, width * 2 / 3)
  chosen = plan.edges_at<T, T>(
    height,
    width,
    last_row,
    last_column,
    inputs,
    (r, c) => pack(r * 7 + c),
    (wave, edit out) => mix(wave, edit out, inputs.size, offsets.size, pack, unpack),
  )

  if chosen.bottom != expected[last_row * width..][..last_column + 1]
      or chosen.right != List.filled_by(last_row + 1, row => expected[row * width + last_column]) {
    fail Mismatch { what: "a chosen cell of {height} by {width} at slant {plan.slant}" }
  }
}

fn check_corridor<T: Plain + Equal>(
  offsets: [Offset],
  corridor: Corridor,
  inputs: [Input<T>],
  pack: pure fn(Int) -> T,
  unpack: pure fn(T) -> Int,
) {
  (height, width) = (corridor.height, corridor.width)
  table = plain_table(offsets, height, width, (r, c) => corridor.has(r, c), inputs, pack, unpack)
  var cells = List<T>(), bottom = List<T>(), right = List<T>()
  for at, cell in table {
    if not corridor.has(at / width, at % width) { continue }
    cells.push(cell)
    if at / width == height - 1 { bottom.push(cell) }
    if at % width == width - 1 { right.push(cell) }
  }

  plan = Plan(offsets)
  computed = plan.corridor_cells<T, T>(
    corridor,
    inputs,
    (r, c) => pack(r * 7 + c),
    (wave, edit out) => mix(wave, edit out, inputs.size, offsets.size, pack, unpack),
  )

  edges = plan.corridor_edges<T, T>(
    corridor,
    inputs,
    (r, c) => pack(r * 7 + c),
    (wave, edit out) => mix(wave, edit out, inputs.size, offsets.size, pack, unpack),
  )

  if computed.cells != cells or edges.bottom.cells != bottom or edges.right.cells != right {
    fail Mismatch { what: "a corridor of {height} by {width} at slant {plan.slant}" }
  }
}

// A cell that isn't wanted gets its outside value.
fn plain_table<T: Plain>(
  offsets: [Offset],
  height: Size,
  width: Size,
  is_wanted: fn(Int, Int) -> Bool,
  inputs: [Input<T>],
  pack: pure fn(Int) -> T,
  unpack: pure fn(T) -> Int,
) -> List<T> {
  var table = List<T>()
  for row in 0..height {
    for column in 0..width {
      var value = 0
      for input in inputs {
        item = match input {
          :grid(items) => items[row * width + column]
          :per_row(items) => items[row]
          :per_column(items) => items[column]
        }

        value = value *% 31 +% unpack(item)
      }

      for offset in offsets {
        (r, c) = (row + offset.rows, column + offset.columns)
        neighbor = if r >= 0 and 0 <= c < width { table[r * width + c] } else { pack(r * 7 + c) }
        value = value *% 31 +% unpack(neighbor)
      }

      table.push(pack(if is_wanted(row, column) { value } else { row * 7 + column }))
    }
  }

  table
}

inline fn mix<T: Plain>(
  wave: Wave<T, T>,
  edit out: [T],
  inputs: Size,
  neighbors: Size,
  pack: pure fn(Int) -> T,
  unpack: pure fn(T) -> Int,
) {
  out.copy_from(wave.input(0))
  for number in 1..inputs + neighbors {
    part = if number < inputs { wave.input(number) } else { wave.neighbor(number - inputs) }
    for k in 0..out.size { out[k] = pack(unpack(out[k]) *% 31 +% unpack(part[k])) }
  }
}

data Pair { low: u8, high: u16 }

fn pair_of(n: Int) -> Pair { Pair { low: u8.wrap(n), high: u16.wrap(n >> 8) } }

// An input per column is laid out in one way at slant 0, another at 1, and a third above that.
const stencils: List<List<Offset>> = [
  // The fast path, at slants 0, 1, 2, 3 and 16.
  [left, up_left],
  [up, left, up_left],
  [left, up_right, up],
  [left, Offset { rows: -1, columns: 2 }],
  [left, Offset { rows: -1, columns: 15 }],
  // The general path, at slants 0, 1, 2 and 16.
  [left, Offset { rows: -2, columns: -1 }],
  [up, left, Offset { rows: -2, columns: -2 }],
  [left, Offset { rows: -2, columns: 3 }],
  [left, Offset { rows: -1, columns: 15 }, Offset { rows: -3, columns: -20 }],
]

const shapes: List<(Size, Size)> = [
  (16, 16),
  (777, 1031),
  (1024, 1024),
  (1600, 300),
  (5000, 40),
  (100_000, 3),
  (3, 100_000),
]

fn main() {
  for offsets in stencils {
    for (height, width) in shapes {
      check(offsets, height, width, n => u8.wrap(n), cell => Int(cell))
      check(offsets, height, width, n => i16.wrap(n), cell => Int(cell))
      check(offsets, height, width, n => u32.wrap(n), cell => Int(cell))
      check(offsets, height, width, n => n, cell => cell)
      check(offsets, height, width, pair_of, cell => Int(cell.high) * 256 + cell.low)
    }
  }

  // This table is large enough for several cores to make its memory.
  check([left, up_right, up], 2900, 2901, n => i16.wrap(n), cell => Int(cell))

  // The whole table would take 40 GB. Each byte that the first text never has costs one edit.
  var rng = random.new(5)
  text = List.filled_by(100_000, _ => u8(rng.below(4)))
  changed = List.filled_by(text.size, at => if at % 100 == 0 { 9 } else { text[at] })
  if recipes.edit_distance(text, changed) != 1000 { fail Mismatch { what: "the long texts" } }

  (a, b) = (text[..3500], changed[700..4000])
  if recipes.local_alignment(a, b) != plain.local_alignment(a, b) {
    fail Mismatch { what: "the alignment" }
  }
}
