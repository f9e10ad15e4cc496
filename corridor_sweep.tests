// Short tiles let small corridors have many.
import ./corridor { Columns }
import ./corridor_edges { Edge }
import ./ledger as ledgers
import ./model { is_in }
import ./slant { Offset, Slant }
import ./sweep { TileSide, Tiling, usual_tiling }

// A job, and its corridor as the model takes it.
data Case { job: Job, ranges: [(Int, Int)] }

// Gives the model's value, and checks that one of the corridor's cells needs it.
fn Case.outside(self, row: Int, column: Int) -> u32 {
  expect not is_in(@ranges, row, column)
  expect (@job.offsets.is_empty() and (row, column) == (-1, -1))
    or @job.offsets.any(offset => is_in(@ranges, row - offset.rows, column - offset.columns))
  model.outside(row, column)
}

// Checks that a wave's cells are the corridor's, are new, and have their inputs and their
// neighbors. Then it computes them.
fn Case.calculate(
  self,
  inputs: [Input<u16>],
  wave: Wave<u32, u16>,
  edit out: [u32],
  edit is_done: [Bool],
) {
  expect out.size == wave.size and wave.size > 0
  for k in 0..wave.size {
    (row, column) = (wave.row(k), wave.column(k))
    expect is_in(@ranges, row, column) and not is_done[row * @job.width + column]
    for number, given in inputs {
      expect wave.input(number)[k] == match given {
        :grid(items) => items[row * @job.width + column]
        :per_row(items) => items[row]
        :per_column(items) => items[column]
      }
    }

    out[k] = model.seed(row, column)
    for number, offset in @job.offsets {
      (r, c) = (row + offset.rows, column + offset.columns)
      if is_in(@ranges, r, c) { expect is_done[r * @job.width + c] }
      out[k] = model.mix(out[k], wave.neighbor(number)[k])
    }
  }

  for k in 0..wave.size { is_done[wave.row(k) * @job.width + wave.column(k)] = true }
}

// The edge that a whole row or column of the model's table has.
fn edge_of(line: [u32?]) -> Edge<u32> {
  Edge {
    start: line.find_where(cell => cell is not none) else 0,
    cells: line.filter_map(cell => cell),
  }
}

// Runs a corridor both ways. It has to have the cells in `ranges`.
fn check(offsets: [Offset], corridor: Corridor, ranges: [(Int, Int)], corridor_steps: TileSide) {
  expect corridor.rows.is_empty() == ranges.all(((start, end)) => start == end)
  if corridor.rows.is_empty() { return }

  (height, width) = (corridor.height, corridor.width)
  chosen = slant.smallest_for(offsets) else panic("the test's offsets should have a slant")
  tiling = Tiling { ..usual_tiling, corridor_steps }
  case = Case { job: Job { offsets, slant: chosen, height, width, tiling }, ranges }
  expected = model.plain_corridor(offsets, ranges, width)
  grid = List.filled_by(height * width, at => u16.wrap(model.seed(at, 0)))
  per_row = List.filled_by(height, row => u16.wrap(model.seed(row, 1)))
  per_column = List.filled_by(width, column => u16.wrap(model.seed(column, 2)))
  inputs = [Input.per_row(per_row), :per_column(per_column), :grid(grid)]

  var is_done = List.filled(height * width, false)
  var ledger = ledgers.start_in<u32>(offsets, corridor)
  computed = cells<u32, u16>(
    case.job,
    corridor,
    inputs,
    (row, column) => case.outside(row, column),
    (wave, edit out) => case.calculate(inputs, wave, edit out, edit is_done),
    edit ledger,
  )

  expect is_done == expected.map(cell => cell is not none)
  expect computed.cells == expected.filter_map(cell => cell)
  for at, cell in expected { expect computed.get(at / width, at % width) == cell }

  is_done.fill(false)
  ledger = ledgers.start_in<u32>(offsets, corridor)
  CorridorEdges { bottom, right } = edges<u32, u16>(
    case.job,
    corridor,
    inputs,
    (row, column) => case.outside(row, column),
    (wave, edit out) => case.calculate(inputs, wave, edit out, edit is_done),
    edit ledger,
  )

  expect is_done == expected.map(cell => cell is not none)
  expect bottom == edge_of(expected.last_items(width))
  expect right == edge_of(List.filled_by(height, row => expected[row * width + width - 1]))
}

fn check_rows(offsets: [Offset], ranges: [(Int, Int)], width: Size, tile_steps: TileSide) {
  columns = ranges.map(((start, end)) => Columns { start, end })
  check(offsets, Corridor.by_rows(ranges.size, width, columns), ranges, tile_steps)
}

fn check_diagonals(
  offsets: [Offset],
  shape: (Size, Size),
  diagonals: (Int, Int),
  tile_steps: TileSide,
) {
  ((height, width), (lowest, highest)) = (shape, diagonals)
  ranges = List.filled_by(height, row => {
    columns = List.filled_by(width, column => column)
    (
      columns.count(column => column - row < lowest),
      columns.count(column => column - row <= highest),
    )
  })

  check(offsets, Corridor.by_diagonals(height, width, lowest, highest), ranges, tile_steps)
}

fn at(rows: i32, columns: i32) -> Offset { Offset { rows, columns } }

const stencils: List<List<Offset>> = [
  [],
  [at(0, -1), at(-1, -1), at(1, -1)],
  [at(-1, 0), at(0, -1), at(-1, -1)],
  [at(0, -1), at(-1, 1), at(-1, 0), at(-1, -1)],
  [at(-1, 0), at(1, -2)],
  [at(-2, 2), at(0, -3), at(-1, 2)],
  [at(-1, 15), at(0, -1)],
]

// Every corridor that has these rows and then `more` others.
fn corridors_after(ranges: [(Int, Int)], more: Size, width: Size) -> List<List<(Int, Int)>> {
  if more == 0 { return [ranges] }
  (least_start, least_end) = ranges.last() else (0, 0)
  var all = List<List<(Int, Int)>>()
  for end in least_end..=width {
    for start in least_start..=end {
      all.append(corridors_after(ranges + [(start, end)], more - 1, width))
    }
  }

  all
}

test "every small corridor is computed in a safe order, and equals a plain loop's" {
  (offsets, tile_steps) = (stencils[each(0..7)], each(1, 3))
  (height, width) = each((1, 1), (3, 4), (4, 3))
  for ranges in corridors_after([], height, width) {
    check_rows(offsets, ranges, width, tile_steps)
  }
}

test "so are diagonals with whole blocks of inputs to transpose" {
  (offsets, shape) = (stencils[each(0..7)], each((70, 60), (33, 280)))
  check_diagonals(offsets, shape, each((-20, 25), (-500, 500), (-60, -3), (0, 0)), 32)
}

type RowOffset = Int where -6 <= it <= 2
type Lag = Int where 1 <= it <= 9
type Neighbors = List<(RowOffset, Lag)> where it.size <= 5
type Small = Int where 1 <= it <= 40
type Column = Int where 0 <= it <= 40
type Ranges = List<(Column, Column)> where it.size <= 40
type Diagonal = Int where -42 <= it <= 42

// The offsets are made from their lags, so that some slant always suits them.
fn offsets_of(neighbors: Neighbors, steepest: Slant) -> List<Offset> {
  neighbors.map(((rows, lag)) => at(i32(rows), i32(-lag - steepest * rows)))
}

// Sorting the starts and the ends apart makes any ranges a corridor. Shortening them makes gaps.
test "so is a corridor with any stencil, rows and tiles" (
  steepest: Slant,
  neighbors: Neighbors,
  drawn: Ranges,
  longest: Small,
  tile_steps: Small,
) {
  starts = drawn.map(((a, b)) => min(a, b)).sorted()
  ends = drawn.map(((a, b)) => min(max(a, b), min(a, b) + longest)).sorted()
  ranges = List.filled_by(drawn.size, row => (starts[row], ends[row]))
  check_rows(offsets_of(neighbors, steepest), ranges, 40, tile_steps)
}

test "so is one with any stencil, shape, diagonals and tiles" (
  steepest: Slant,
  neighbors: Neighbors,
  shape: (Small, Small),
  a: Diagonal,
  b: Diagonal,
  tile_steps: Small,
) {
  check_diagonals(offsets_of(neighbors, steepest), shape, (min(a, b), max(a, b)), tile_steps)
}

test "offsets may reach far along a corridor, across it, or out of the table" {
  (low, high) = (i32.min_value(), i32.max_value())
  far = each(at(-40, -38), at(0, -30), at(20, -21), at(low, 0), at(low, high), at(high / 2, low))
  check_diagonals([at(0, -1), far, at(-1, 0)], (60, 61), each((-3, 3), (-25, 25)), 32)
}

test "with no slant, a wave may start or end far from the one before it" {
  ranges = List.filled_by(60, row => (row / 20, row / 15 + 2))
  rows = i32(each(-12, -5, -4, -1, 1, 4, 5, 12))
  check_rows([at(0, -1), at(rows, -1), at(-rows, -2)], ranges, 5, each(1, 32))
}
