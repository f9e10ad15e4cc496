import diagonal { Edges, Offset, Plan, Wave, WrongInputSize, left, up }
import sim

fn add_neighbors(wave: Wave<Int, u8>, edit out: [Int]) {
  (above, before) = (wave.neighbor(0), wave.neighbor(1))
  for k in 0..out.size { out[k] = above[k] +% before[k] }
}

test "the edges are the last row and the last column" {
  edges = Plan([up, left]).edges(3, 4, [], (_, _) => 1, add_neighbors)
  expect edges == Edges { bottom: [4, 10, 20, 35], right: [5, 15, 35] }
}

test "a table with no cells has empty edges" {
  (height, width) = each((0, 0), (0, 5), (5, 0))
  edges = Plan([up, left]).edges(height, width, [], (_, _) => 1, add_neighbors)
  expect edges.bottom.is_empty() and edges.right.is_empty()
}

test "an input of the wrong size is refused" {
  expect Plan([up, left])
    .edges(2, 3, [:per_column("ab".bytes)], (_, _) => 0, add_neighbors) fails WrongInputSize {
      number: 0,
      size: 2,
    }
}

test "the edges take a small part of the table's memory" {
  plan = Plan([up, left])
  bytes = sim.bytes_allocated(() => {
    expect plan.edges(2000, 2000, [], (_, _) => 1, add_neighbors).bottom.size == 2000
  })

  expect bytes < 2000 * 2000 * 8 / 50
}

test "a tall, narrow table that reads lower rows and far higher ones takes little memory" {
  plan = Plan([Offset { rows: -1000, columns: 0 }, Offset { rows: 1, columns: -2 }])
  bytes = sim.bytes_allocated(() => {
    expect plan.edges(5000, 3, [], (_, _) => 1, add_neighbors).right.size == 5000
  })

  expect bytes < 5000 * 3 * 8 * 2
}
