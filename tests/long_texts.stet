// Checks a corridor of 201 diagonals through a table of a million by a million, in a real build.
import diagonal { Corridor, Plan, left, up, up_left }

data Mismatch { what: Text }

const size = 1_000_000

fn main() {
  a = List.filled(size, u8('a'))
  b = List.filled_by(size, at => if at % 1000 == 0 { u8('b') } else { u8('a') })
  start = Clock.monotonic()
  var count = 0
  edges = Plan([up, left, up_left]).corridor_edges<i32, u8>(
    Corridor.by_diagonals(size, size, -100, 100),
    [:per_row(a), :per_column(b)],
    (row, column) => if row < 0 or column < 0 { i32(max(row, column) + 1) } else { 1_000_000 },
    (wave, edit out) => {
      count += out.size
      (above, before, corner) = (wave.neighbor(0), wave.neighbor(1), wave.neighbor(2))
      (from, to) = (wave.input(0), wave.input(1))
      for k in 0..out.size {
        replaced = corner[k] + if from[k] == to[k] { 0 } else { 1 }
        out[k] = min(min(above[k], before[k]) + 1, replaced)
      }
    },
  )

  if Clock.monotonic() - start >= 10s { fail Mismatch { what: "the time" } }
  if count != 200_989_900 { fail Mismatch { what: "the count of cells, {count}" } }
  for edge in [edges.bottom, edges.right] {
    if edge.start != 999_899 or edge.cells.size != 101 or edge.cells.last() != 1000 {
      fail Mismatch { what: "the edge from {edge.start}, {edge.cells}" }
    }
  }
}
