// A corridor's results mustn't depend on how far it is from the table's corner. The model can't
// reach far, so a corridor that's been moved is compared with the same one at the corner.
import diagonal { Columns, Corridor, Offset, Plan, Slant, Wave }

// How far down and to the right a corridor has been moved.
data Shift { rows: Size, columns: Size }

fn Shift.seed(self, row: Int, column: Int) -> u32 {
  u32.wrap(row - @rows) *% 0x9e37_79b1 +% u32.wrap(column - @columns)
}

fn Shift.mix(self, plan: Plan, wave: Wave<u32, u8>, edit out: [u32]) {
  for k in 0..out.size { out[k] = ~@seed(wave.row(k), wave.column(k)) }
  for number in 0..plan.offsets.size {
    for k, value in wave.neighbor(number) { out[k] = out[k].rotate_left(7) +% value }
  }
}

// The corridor's cells, its bottom edge and its right edge.
fn Shift.results(self, plan: Plan, corridor: Corridor) -> List<List<u32>> {
  computed = plan.corridor_cells<u32, u8>(
    corridor,
    [],
    (row, column) => @seed(row, column),
    (wave, edit out) => @mix(plan, wave, edit out),
  )

  edges = plan.corridor_edges<u32, u8>(
    corridor,
    [],
    (row, column) => @seed(row, column),
    (wave, edit out) => @mix(plan, wave, edit out),
  )

  [computed.cells, edges.bottom.cells, edges.right.cells]
}

const unmoved = Shift { rows: 0, columns: 0 }
const max_side = 1 << 48

type Near = Int where -2 <= it <= 2
type Lag = Int where 1 <= it <= 3
type Neighbors = List<(Near, Lag)> where it.size <= 2
type Bits = Int where 0 <= it <= 16
type Narrow = Int where 1 <= it <= 3
type Small = Int where 1 <= it <= 70
type Halvings = Int where 0 <= it <= 40

fn plan_of(neighbors: Neighbors, steepest: Slant) -> Plan {
  Plan(neighbors.map(((rows, lag)) => Offset {
    rows: i32(rows),
    columns: i32(-lag - steepest * rows),
  }))
}

fn last_columns(height: Size, width: Size, count: Size) -> Corridor {
  Corridor.by_rows(height, width, List.filled(height, Columns { start: width - count, end: width }))
}

test "a corridor of any height gives the same results however far to the right it is" (
  neighbors: Neighbors,
  steepest: Slant,
  bits: Bits,
  count: Narrow,
  halvings: Halvings,
) {
  (plan, height, width) = (plan_of(neighbors, steepest), 1 << bits, max_side >> halvings)
  moved = Shift { rows: 0, columns: width - count }
  expect moved.results(plan, last_columns(height, width, count))
    == unmoved.results(plan, last_columns(height, count, count))
}

test "so do diagonals, however far down" (
  neighbors: Neighbors,
  steepest: Slant,
  size: Small,
  halvings: Halvings,
) {
  (plan, height) = (plan_of(neighbors, steepest), max_side >> halvings)
  moved = Shift { rows: height - size, columns: 0 }
  expect moved.results(plan, Corridor.by_diagonals(height, size, -height, size - height))
    == unmoved.results(plan, Corridor.by_diagonals(size, size, -size, 0))
}
