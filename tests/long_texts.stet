// Checks corridors through a table of a million by a million, in a real build. Any work that grew
// with the whole table would take minutes.
import diagonal { Columns, Corridor, Offset, Plan, left, up, up_left }

data Mismatch { what: Text }

const size = 1_000_000

// Edit distance over 201 diagonals.
fn check_texts() {
  a = List.filled(size, u8('a'))
  b = List.filled_by(size, at => if at % 1000 == 0 { u8('b') } else { u8('a') })
  start = Clock.monotonic()
  var count = 0
  edges = Plan([up, left, up_left]).corridor_edges<i32, u8>(
    Corridor.by_diagonals(size, size, -100, 100),
    [:per_row(a), :per_column(b)],
    (row, column) => if row < 0 or column < 0 { i32(max(row, column) + 1) } else { 1_000_000 },
    (wave, edit out) => {
      count += out.size
      (above, before, corner) = (wave.neighbor(0), wave.neighbor(1), wave.neighbor(2))
      (from, to) = (wave.input(0), wave.input(1))
      for k in 0..out.size {
        replaced = corner[k] + if from[k] == to[k] { 0 } else { 1 }
        out[k] = min(min(above[k], before[k]) + 1, replaced)
      }
    },
  )

  if Clock.monotonic() - start >= 10s { fail Mismatch { what: "the time" } }
  if count != 200_989_900 { fail Mismatch { what: "the count of cells, {count}" } }
  for edge in [edges.bottom, edges.right] {
    if edge.start != 999_899 or edge.cells.size != 101 or edge.cells.last() != 1000 {
      fail Mismatch { what: "the edge from {edge.start}, {edge.cells}" }
    }
  }
}

// Each cell counts those before it in its row, so the corridor's last one has that row's size.
fn check_shape(name: Str, range_of: fn(Int) -> (Int, Int)) {
  ranges = List.filled_by(size, range_of).map(((start, end)) => Columns { start, end })
  corridor = Corridor.by_rows(size, size, ranges)
  count = ranges.sum(range => range.end - range.start)
  letters = List.filled(size, u8(0))
  start = Clock.monotonic()
  for other in [up_left, up, Offset { rows: 1, columns: -1 }, Offset { rows: -1, columns: 15 }] {
    computed = Plan([left, other]).corridor_cells<i32, u8>(
      corridor,
      [:per_row(letters), :per_column(letters)],
      (_, _) => 0,
      (wave, edit out) => for k, before in wave.neighbor(0) { out[k] = before + 1 },
    )

    last = ranges[size - 1]
    if computed.cells.size != count
        or computed.get(size - 1, last.end - 1) != i32(last.end - last.start) {
      fail Mismatch { what: "the cells of {name}" }
    }
  }

  if Clock.monotonic() - start >= 10s { fail Mismatch { what: "the time for {name}" } }
}

fn check_far_columns() {
  width = 10_000_000_000_000
  ranges = List.filled(size, Columns { start: width - 2, end: width })
  computed = Plan([left]).corridor_cells<i32, u8>(
    Corridor.by_rows(size, width, ranges),
    [],
    (_, _) => 0,
    (wave, edit out) => for k, before in wave.neighbor(0) { out[k] = before + 1 },
  )

  if computed.cells != List.filled_by(2 * size, at => i32(1 + at % 2)) {
    fail Mismatch { what: "the cells of the last two columns" }
  }
}

fn main() {
  check_texts()
  check_far_columns()
  check_shape("a column and then a row", row => (0, if row < size - 1 { 1 } else { size }))
  check_shape("a row and then a column", row => (if row == 0 { 0 } else { size - 1 }, size))
  check_shape("a few far-apart rows", row => (row - Int(row % 1000 == 999), row))
  check_shape("empty rows and then a full one", row => (0, if row < size - 1 { 0 } else { size }))
}
