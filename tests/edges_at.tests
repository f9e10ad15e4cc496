// Edges at a chosen cell, in small tables whose answers were worked out by hand.
import diagonal { Edges, Input, NoSuchCell, Offset, Plan, Wave, WrongInputSize, left, up, up_left }

const costs: List<Int> = [1, 3, 1, 2, 1, 5, 1, 4, 4, 2, 1, 1]

fn one_way_in(row: Int, column: Int) -> Int {
  if (row, column) == (-1, 0) { 0 } else { 1_000_000 }
}

fn add_cheaper(wave: Wave<Int, Int>, edit out: [Int]) {
  for k, cost in wave.input(0) {
    out[k] = cost + min(wave.neighbor(0)[k], wave.neighbor(1)[k])
  }
}

fn paths_to(row: Int, column: Int) -> Edges<Int> {
  Plan([up, left]).edges_at(3, 4, row, column, [:grid(costs)], one_way_in, add_cheaper)
}

test "the cheapest paths to a goal" {
  expect paths_to(1, 2) == Edges { bottom: [2, 7, 6], right: [5, 6] }
}

test "the last cell gives the table's edges" {
  expect paths_to(2, 3) == Edges { bottom: [6, 8, 7, 8], right: [7, 10, 8] }
  expect paths_to(2, 3) == Plan([up, left]).edges(3, 4, [:grid(costs)], one_way_in, add_cheaper)
}

test "a goal may be in the first row or column" {
  expect paths_to(0, 0) == Edges { bottom: [1], right: [1] }
  expect paths_to(0, 3) == Edges { bottom: [1, 4, 5, 7], right: [7] }
  expect paths_to(2, 0) == Edges { bottom: [6], right: [1, 2, 6] }
}

fn call_neither(height: Size, width: Size, row: Int, column: Int, inputs: [Input<Int>]) {
  _ = Plan([up, left]).edges_at<Int, Int>(
    height,
    width,
    row,
    column,
    inputs,
    (_, _) => panic("outside was called"),
    (_, edit _) => panic("calculate was called"),
  )
}

test "a cell that isn't in the table is refused, before either function is called" {
  (low, high) = (Int.min_value(), Int.max_value())
  (row, column) = each((3, 0), (0, 4), (-1, 0), (0, -1), (low, low), (high, 0), (0, high))
  expect call_neither(3, 4, row, column, [:grid(costs)]) fails NoSuchCell { row, column }
}

test "a table with no cells refuses every choice" {
  (height, width) = each((0, 4), (4, 0), (0, 0))
  expect call_neither(height, width, 0, 0, []) fails NoSuchCell { row: 0, column: 0 }
}

test "the inputs' sizes are checked first, against the whole table" {
  (row, column) = each((1, 2), (3, 0))
  expect call_neither(3, 4, row, column, [:grid(costs[..6])]) fails WrongInputSize {
    number: 0,
    size: 6,
  }
}

test "a refusal says which cell was chosen" {
  expect "{NoSuchCell { row: 3, column: -1 }}" == "the table has no cell at row 3, column -1"
}

test "the edit distance between the starts of two texts" {
  edges = Plan([up, left, up_left]).edges_at<Int, u8>(
    height: 6,
    width: 7,
    row: 3,
    column: 4,
    [:per_row("kitten".bytes), :per_column("sitting".bytes)],
    (row, column) => max(row, column) + 1,
    (wave, edit out) => for k in 0..out.size {
      replaced = wave.neighbor(2)[k] + Int(wave.input(0)[k] != wave.input(1)[k])
      out[k] = min(min(wave.neighbor(0)[k], wave.neighbor(1)[k]) + 1, replaced)
    },
  )

  expect edges == Edges { bottom: [4, 3, 2, 1, 2], right: [5, 4, 3, 2] }
}

test "offsets may be longer" {
  plan = Plan([Offset { rows: -2, columns: -1 }, Offset { rows: 0, columns: -2 }])
  edges = plan.edges_at<Int, u8>(
    height: 5,
    width: 6,
    row: 3,
    column: 3,
    [],
    (row, column) => 10 * row + column,
    (wave, edit out) => for k in 0..out.size {
      out[k] = 100 + wave.neighbor(0)[k] + wave.neighbor(1)[k]
    },
  )

  expect edges == Edges { bottom: [137, 226, 336, 514], right: [161, 191, 454, 514] }
}

fn cells_computed(offsets: [Offset], row: Int, column: Int) -> Int {
  var count = 0
  _ = Plan(offsets).edges_at<Int, u8>(
    300,
    400,
    row,
    column,
    [],
    (_, _) => 0,
    (_, edit out) => {
      count += out.size
      out.fill(0)
    },
  )

  count
}

test "lower rows and later columns are left out, unless an offset points that way" {
  (down, right) = (Offset { rows: 1, columns: -3 }, Offset { rows: -1, columns: 1 })
  other = each(up, Offset { rows: -2, columns: -1 })
  expect cells_computed([left, other], 9, 19) == 10 * 20
  expect cells_computed([left, other, right], 9, 19) == 10 * 400
  expect cells_computed([left, other, down], 9, 19) == 300 * 20
}

test "a cell near the start of a huge table takes no time or memory for the rest" {
  (other, side) = (each(up, Offset { rows: -2, columns: -1 }), 1 << 48)
  edges = Plan([left, other]).edges_at<Int, u8>(
    side,
    side,
    1,
    2,
    [],
    (_, _) => 0,
    (wave, edit out) => {
      for k, before in wave.neighbor(0) { out[k] = before + 1 }
    },
  )

  expect edges == Edges { bottom: [1, 2, 3], right: [3, 3] }
}
