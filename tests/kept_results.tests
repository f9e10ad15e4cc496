// A result may be kept for long, so its lists mustn't have much more room than their cells take.
// corridor_cells.tests has the fifth call, whose lists are private.
import diagonal { Corridor, Offset, Plan, Slant, Wave }
import sim

const spare_items = 16

// A list that has to allocate in order to grow to a size didn't have room for it.
pub fn expect_snug<T: Plain>(take items: List<T>, item: T) {
  var grown = take items
  more = grown.size + spare_items + 1
  expect sim.bytes_allocated(() => grown.grow_by(more, item)) > 0
}

fn outside(_row: Int, _column: Int) -> u8 { 1 }

fn calculate(_wave: Wave<u8, u8>, edit out: [u8]) { out.fill(2) }

type RowOffset = Int where -2 <= it <= 1
type Lag = Int where 1 <= it <= 20
type Neighbors = List<(RowOffset, Lag)> where it.size <= 3
type Short = Int where 1 <= it <= 20
type Long = Int where 1 <= it <= 2000
type Diagonal = Int where -2000 <= it <= 2000

test "a result holds at most twice its cells and a few more, with any offsets and shape" (
  neighbors: Neighbors,
  steepest: Slant,
  sides: (Short, Long),
  is_tall: Bool,
  cell: (Size, Size),
  diagonals: (Diagonal, Diagonal),
) {
  plan = Plan(neighbors.map(((rows, lag)) => Offset {
    rows: i32(rows),
    columns: i32(-lag - steepest * rows),
  }))

  (short, long) = (Int(sides.0), Int(sides.1))
  (height, width) = if is_tall { (long, short) } else { (short, long) }
  expect_snug(plan.table(height, width, [], outside, calculate), 0)

  whole = plan.edges(height, width, [], outside, calculate)
  expect_snug(take whole.bottom, 0)
  expect_snug(take whole.right, 0)

  chosen = plan.edges_at(height, width, cell.0 % height, cell.1 % width, [], outside, calculate)
  expect_snug(take chosen.bottom, 0)
  expect_snug(take chosen.right, 0)

  (a, b) = diagonals
  corridor = Corridor.by_diagonals(height, width, min(a, b), max(a, b))
  ends = plan.corridor_edges(corridor, [], outside, calculate)
  expect_snug(take ends.bottom.cells, 0)
  expect_snug(take ends.right.cells, 0)
}
