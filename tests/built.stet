// Checks what only an optimized build shows: the real vector instructions, for each size of cell,
// and a table that's far too large to hold.
import diagonal { Offset, Plan, Wave, left, up, up_left, up_right }
import random
import ../demo/plain
import ../demo/recipes

data Mismatch { what: Text }

// Cells are stored as a T, and mixed as Ints.
fn check<T: Plain + Equal>(
  offsets: [Offset],
  height: Size,
  width: Size,
  pack: pure fn(Int) -> T,
  unpack: pure fn(T) -> Int,
) {
  var rng = random.new(3)
  grid = List.filled_by(height * width, _ => pack(rng.below(1 << 40)))

  var expected = copy grid
  for row in 0..height {
    for column in 0..width {
      var value = unpack(grid[row * width + column])
      for offset in offsets {
        (r, c) = (row + offset.rows, column + offset.columns)
        neighbor = if r >= 0 and 0 <= c < width { expected[r * width + c] } else { pack(r * 7 + c) }
        value = value *% 31 +% unpack(neighbor)
      }

      expected[row * width + column] = pack(value)
    }
  }

  plan = Plan(offsets)
  table = plan.table<T, T>(
    height,
    width,
    [:grid(grid)],
    (r, c) => pack(r * 7 + c),
    (wave, edit out) => mix(wave, edit out, offsets.size, pack, unpack),
  )

  edges = plan.edges<T, T>(
    height,
    width,
    [:grid(grid)],
    (r, c) => pack(r * 7 + c),
    (wave, edit out) => mix(wave, edit out, offsets.size, pack, unpack),
  )

  right = List.filled_by(height, row => expected[row * width + width - 1])
  if table != expected or edges.bottom != expected.last_items(width) or edges.right != right {
    fail Mismatch { what: "{height} by {width} at slant {plan.slant}" }
  }
}

inline fn mix<T: Plain>(
  wave: Wave<T, T>,
  edit out: [T],
  neighbors: Size,
  pack: pure fn(Int) -> T,
  unpack: pure fn(T) -> Int,
) {
  out.copy_from(wave.input(0))
  for number in 0..neighbors {
    neighbor = wave.neighbor(number)
    for k in 0..out.size { out[k] = pack(unpack(out[k]) *% 31 +% unpack(neighbor[k])) }
  }
}

data Pair { low: u8, high: u16 }

fn pair_of(n: Int) -> Pair { Pair { low: u8.wrap(n), high: u16.wrap(n >> 8) } }

const stencils: List<List<Offset>> = [
  [left, up_left],
  [up, left, up_left],
  [left, up_right, up],
  [left, Offset { rows: -1, columns: 15 }, Offset { rows: -3, columns: -20 }],
]

const shapes: List<(Size, Size)> = [
  (16, 16),
  (777, 1031),
  (1024, 1024),
  (5000, 40),
  (100_000, 3),
  (3, 100_000),
]

fn main() {
  for offsets in stencils {
    for (height, width) in shapes {
      check(offsets, height, width, n => u8.wrap(n), cell => Int(cell))
      check(offsets, height, width, n => i16.wrap(n), cell => Int(cell))
      check(offsets, height, width, n => u32.wrap(n), cell => Int(cell))
      check(offsets, height, width, n => n, cell => cell)
      check(offsets, height, width, pair_of, cell => Int(cell.high) * 256 + cell.low)
    }
  }

  // This table is large enough for several cores to make its memory.
  check([left, up_right, up], 2900, 2901, n => i16.wrap(n), cell => Int(cell))

  // The whole table would take 40 GB. Each byte that the first text never has costs one edit.
  var rng = random.new(5)
  text = List.filled_by(100_000, _ => u8(rng.below(4)))
  changed = List.filled_by(text.size, at => if at % 100 == 0 { 9 } else { text[at] })
  if recipes.edit_distance(text, changed) != 1000 { fail Mismatch { what: "the long texts" } }

  (a, b) = (text[..3500], changed[700..4000])
  if recipes.local_alignment(a, b) != plain.local_alignment(a, b) {
    fail Mismatch { what: "the alignment" }
  }
}
