// Small corridors whose answers were worked out by hand.
import diagonal {
  Columns, Corridor, CorridorEdges, Edge, Input, Offset, Plan, Wave, WrongInputSize, left, up,
  up_left, up_right,
}

fn add_neighbors(wave: Wave<Int, Int>, edit out: [Int]) {
  (first, second) = (wave.neighbor(0), wave.neighbor(1))
  for k in 0..out.size { out[k] = first[k] + second[k] }
}

fn one_way_in(row: Int, column: Int) -> Int { Int((row, column) == (-1, 0)) }

fn edge(start: Size, cells: [Int]) -> Edge<Int> { Edge { start, cells } }

test "counting the paths that stay near the diagonal" {
  (plan, corridor) = (Plan([up, left]), Corridor.by_diagonals(4, 4, -1, 1))
  paths = plan.corridor_cells(corridor, [], one_way_in, add_neighbors)
  expect paths.cells == [1, 1, 1, 2, 2, 2, 4, 4, 4, 8]
  expect paths.get(2, 1) == 2
  for (row, column) in [(0, 2), (-1, 0), (4, 4), (Int.min_value(), Int.max_value())] {
    expect paths.get(row, column) is none
  }

  expect plan.corridor_edges(corridor, [], one_way_in, add_neighbors)
    == CorridorEdges { bottom: edge(2, [4, 8]), right: edge(2, [4, 8]) }
}

fn edits_outside(row: Int, column: Int) -> Int {
  if row < 0 or column < 0 { max(row, column) + 1 } else { 1_000_000 }
}

fn count_edits(wave: Wave<Int, u8>, edit out: [Int]) {
  for k in 0..out.size {
    replaced = wave.neighbor(2)[k] + Int(wave.input(0)[k] != wave.input(1)[k])
    out[k] = min(min(wave.neighbor(0)[k], wave.neighbor(1)[k]) + 1, replaced)
  }
}

test "a wider corridor finds fewer edits, and one that covers the table gives the table" {
  plan = Plan([up, left, up_left])
  texts = [Input.per_row("abcdef".bytes), :per_column("cdefab".bytes)]
  for (reach, distance) in [(1, 6), (2, 4)] {
    corridor = Corridor.by_diagonals(6, 6, -reach, reach)
    expect plan.corridor_cells(corridor, texts, edits_outside, count_edits).get(5, 5) == distance
    expect plan.corridor_edges(corridor, texts, edits_outside, count_edits).right.cells.last()
      == distance
  }

  whole = Corridor.by_diagonals(6, 6, Int.min_value(), Int.max_value())
  expect plan.corridor_cells(whole, texts, edits_outside, count_edits).cells
    == plan.table(6, 6, texts, edits_outside, count_edits)
}

fn add_input_and_neighbors(wave: Wave<Int, Int>, edit out: [Int]) {
  add_neighbors(wave, edit out)
  for k, item in wave.input(0) { out[k] += item }
}

fn noted_outside(row: Int, column: Int, edit asked: Set<(Int, Int)>) -> Int {
  asked.add((row, column))
  10 * row + column
}

test "a corridor by rows may have a gap, and only its cells' neighbors are asked for" {
  plan = Plan([left, up_right])
  ranges = [(1, 3), (3, 3), (3, 5), (4, 6)].map(((start, end)) => Columns { start, end })
  corridor = Corridor.by_rows(4, 6, ranges)
  grid = List.filled_by(24, at => 100 * at)
  needed = Set.of([(-1, 2), (-1, 3), (0, 0), (1, 4), (1, 5), (2, 2), (2, 5), (2, 6), (3, 3)])

  var asked = Set<(Int, Int)>()
  sums = plan.corridor_cells(
    corridor,
    [:grid(grid)],
    (row, column) => noted_outside(row, column, edit asked),
    add_input_and_neighbors,
  )
  expect plan.slant == 2 and sums.cells == [92, 285, 1536, 3151, 2258, 4584] and asked == needed
  expect sums.get(1, 3) is none and sums.get(2, 3) == 1536

  asked.clear()
  edges = plan.corridor_edges(
    corridor,
    [:grid(grid)],
    (row, column) => noted_outside(row, column, edit asked),
    add_input_and_neighbors,
  )
  expect edges == CorridorEdges { bottom: edge(4, [2258, 4584]), right: edge(3, [4584]) }
  expect asked == needed
}

test "a corridor's cells may read a lower row" {
  plan = Plan([left, Offset { rows: 1, columns: -1 }])
  corridor = Corridor.by_diagonals(3, 4, -1, 1)
  expect plan.slant == 0
  expect plan.corridor_cells(corridor, [], (_, _) => 1, add_neighbors).cells
    == [2, 4, 2, 3, 5, 2, 3, 4]
  expect plan.corridor_edges(corridor, [], (_, _) => 1, add_neighbors)
    == CorridorEdges { bottom: edge(1, [2, 3, 4]), right: edge(2, [4]) }
}

test "a corridor may miss the table's corner" {
  (plan, corridor) = (Plan([up, left]), Corridor.by_diagonals(3, 3, 1, 2))
  expect plan.corridor_cells(corridor, [], (_, _) => 1, add_neighbors).cells == [2, 3, 4]
  expect plan.corridor_edges(corridor, [], (_, _) => 1, add_neighbors)
    == CorridorEdges { bottom: edge(0, []), right: edge(0, [3, 4]) }
}

fn never_asked(_row: Int, _column: Int) -> Int { panic("asked") }

fn never_called(_wave: Wave<Int, Int>, edit _out: [Int]) { panic("called") }

test "a corridor with no cells calls neither function, but its inputs are checked" {
  plan = Plan([up, left])
  corridor = each(
    Corridor.by_diagonals(3, 3, 5, 9),
    Corridor.by_diagonals(0, 3, -9, 9),
    Corridor.by_diagonals(1 << 56, 0, -9, 9),
    Corridor.by_rows(2, 3, [Columns { start: 0, end: 0 }, Columns { start: 3, end: 3 }]),
    Corridor.by_rows(0, 0, []),
  )

  computed = plan.corridor_cells(corridor, [], never_asked, never_called)
  expect computed.cells.is_empty() and computed.get(0, 0) is none
  expect plan.corridor_edges(corridor, [], never_asked, never_called)
    == CorridorEdges { bottom: edge(0, []), right: edge(0, []) }

  grid = List.filled(8, 0)
  expect plan.corridor_cells(
    corridor,
    [:grid(grid)],
    never_asked,
    never_called,
  ) fails WrongInputSize { number: 0, size: 8 }
  expect plan.corridor_edges(
    corridor,
    [:grid(grid)],
    never_asked,
    never_called,
  ) fails WrongInputSize { number: 0, size: 8 }
}

test "an input has the whole table's size, and not the corridor's" {
  (plan, corridor) = (Plan([up, left]), Corridor.by_diagonals(3, 3, 1, 2))
  items = [1, 2, 3]
  wrong = each(Input.grid(items), Input.per_row(items[1..]), Input.per_column(items[1..]))
  expect plan.corridor_cells(corridor, [wrong], never_asked, never_called) fails WrongInputSize {
    ..,
  }

  expect plan.corridor_edges(corridor, [wrong], never_asked, never_called) fails WrongInputSize {
    ..,
  }
}

test "a few cells in the corner of the largest table take no time" {
  side = 1 << 48
  corridor = Corridor.by_diagonals(side, side, Int.min_value(), 2 - side)
  plan = Plan([left, Offset { rows: -1, columns: 15 }])
  expect plan.corridor_cells(corridor, [], (_, _) => 1, add_neighbors).get(side - 1, 1) == 3
  expect plan.corridor_edges(corridor, [], (_, _) => 1, add_neighbors).bottom == edge(0, [2, 3])
}

test "a tall corridor may be the last column of the widest table" {
  (height, width) = (40_000, 1 << 48)
  ranges = List.filled(height, Columns { start: width - 1, end: width })
  computed = Plan([left]).corridor_cells<i32, u8>(
    Corridor.by_rows(height, width, ranges),
    [],
    (_, _) => 0,
    (wave, edit out) => for k, before in wave.neighbor(0) { out[k] = before + 1 },
  )

  expect computed.cells == List.filled(height, i32(1))
  expect computed.get(height - 1, width - 1) == 1
}
