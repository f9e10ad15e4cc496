// Counts all that a corridor's call allocates, freed or not, which is at least its peak.
import diagonal { Corridor, Input, Offset, Plan, left, up, up_left, up_right }
import sim

fn at(rows: i32, columns: i32) -> Offset { Offset { rows, columns } }

// A cell and an input's item both take 8 bytes.
fn items_for_edges(plan: Plan, corridor: Corridor, inputs: [Input<Int>]) -> Int {
  bytes = sim.bytes_allocated(() => {
    _ = plan.corridor_edges<Int, Int>(corridor, inputs, (_, _) => 1, (_, edit out) => out.fill(2))
  })

  bytes / 8
}

fn items_for_cells(plan: Plan, corridor: Corridor, inputs: [Input<Int>]) -> Int {
  bytes = sim.bytes_allocated(() => {
    _ = plan.corridor_cells<Int, Int>(corridor, inputs, (_, _) => 1, (_, edit out) => out.fill(2))
  })

  bytes / 8
}

const short: List<List<Offset>> = [
  [left, at(1, -1)],
  [up, left, up_left],
  [left, up_right],
  [up, at(1, -2)],
  [left, at(-3, 40)],
]

const side = 10_000

test "a narrow corridor's edges take about one copy of a side, and its cells little more than theirs" {
  (plan, corridor) = (Plan(short[each(0..5)]), Corridor.by_diagonals(side, side, -20, 20))
  items = List.filled(side, 1)
  inputs = [Input.per_row(items), :per_column(items)]
  expect items_for_edges(plan, corridor, inputs) < side * 5 / 4

  // The cells are staged in two tiles of 32 steps. Each has at most 73 rows here, and some padding.
  expect items_for_cells(plan, corridor, inputs) < 41 * side + side * 9 / 4 + 2 * 32 * 100
}

test "a wide corridor's edges take memory for its sides, and not for its cells or its grid" {
  plan = Plan(short[each(0..5)])
  (height, width) = each((1000, 1000), (20_000, 3), (3, 20_000))
  corridor = Corridor.by_diagonals(height, width, Int.min_value(), Int.max_value())
  grid = List.filled(height * width, 1)
  expect items_for_edges(plan, corridor, [:grid(grid)]) < 40 * (height + width)
}

test "an offset that joins none of a corridor's cells keeps no waves" {
  corridor = Corridor.by_diagonals(side, side, -20, 20)
  far = each(at(0, -9000), at(-9000, 0), at(-50, 0), at(i32.min_value(), i32.min_value()))
  expect items_for_edges(Plan([up, left, far]), corridor, []) < 1000
}

type Length = Int where 1 <= it <= 300
type Diagonal = Int where -300 <= it <= 300
type Rows = Int where -300 <= it <= 2
type Neighbors = List<(Rows, Length)> where it.size <= 4

test "with any offsets, a corridor's edges take no more than its cells would" (
  neighbors: Neighbors,
  shape: (Length, Length),
  a: Diagonal,
  b: Diagonal,
) {
  plan = Plan(neighbors.map(((rows, back)) => at(i32(rows), i32(-back))))
  corridor = Corridor.by_diagonals(shape.0, shape.1, min(a, b), max(a, b))

  // A list has room for a few items, however short it is.
  edges = sim.bytes_allocated(() => { _ = (List.filled(shape.0, 1), List.filled(shape.1, 1)) }) / 8
  expect items_for_edges(plan, corridor, []) <= items_for_cells(plan, corridor, []) + edges
}

test "one that does join them keeps a wave for each step back, and no more for its rows" {
  corridor = Corridor.by_diagonals(side, side, -20, 20)
  plan = Plan([up, left, at(-1000, -1000)])

  // A wave has 21 cells, and takes about 40 items more.
  expect items_for_edges(plan, corridor, []) < 2000 * (21 + 45)
}
