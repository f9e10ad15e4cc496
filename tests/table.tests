import diagonal { Input, Plan, Wave, WrongInputSize, left, up, up_left }

fn add_neighbors(wave: Wave<Int, u8>, edit out: [Int]) {
  (above, before) = (wave.neighbor(0), wave.neighbor(1))
  for k in 0..out.size { out[k] = above[k] + before[k] }
}

test "Pascal's triangle comes back in ordinary rows" {
  table = Plan([up, left]).table(3, 4, [], (_, _) => 1, add_neighbors)
  expect table == [2, 3, 4, 5, 3, 6, 10, 15, 4, 10, 20, 35]
}

test "an empty table calls nothing" {
  (height, width) = each((0, 0), (0, 5), (5, 0))
  table = Plan([up]).table<Int, u8>(
    height,
    width,
    [],
    (_, _) => panic("asked"),
    (_, edit _) => panic("called"),
  )
  expect table.is_empty()
}

data Stopped { row: Int }

test "a calculation's failure stops the table" {
  expect Plan([up, left]).table<Int, u8>(
    9,
    9,
    [],
    (_, _) => 0,
    (wave, edit out) => {
      if wave.size == 3 { fail Stopped { row: wave.row(2) } }
      out.fill(0)
    },
  ) fails Stopped { row: 2 }
}

test "a grid's running sums" {
  grid: List<u8> = [1, 2, 3, 4, 5, 6]
  sums = Plan([up, left, up_left]).table<Int, u8>(
    2,
    3,
    [:grid(grid)],
    (_, _) => 0,
    (wave, edit out) => {
      for k, item in wave.input(0) {
        out[k] = wave.neighbor(0)[k] + wave.neighbor(1)[k] - wave.neighbor(2)[k] + item
      }
    },
  )

  expect sums == [1, 3, 6, 5, 12, 21]
}

test "an input of the wrong size is refused" {
  five = "abcde".bytes
  wrong = each(Input.grid(five), Input.per_row(five), Input.per_column(five))
  expect Plan([up, left])
    .table(2, 3, [:per_row("ab".bytes), wrong], (_, _) => 0, add_neighbors) fails WrongInputSize {
      number: 1,
      size: 5,
    }
}

test "so is a grid for a table whose size would overflow" {
  side = 1 << 32
  expect Plan([up, left])
    .table(side, side, [:grid("".bytes)], (_, _) => 0, add_neighbors) fails WrongInputSize {
      number: 0,
      size: 0,
    }
}

// The cost of lining up two texts, where a gap costs 3 to open and 1 to extend.
data Costs { best: i32, in_gap_down: i32, in_gap_across: i32 }

const impossible: i32 = 1_000_000

fn gap_only(row: Int, column: Int) -> Costs {
  length = max(row, column) + 1
  best = if length == 0 { 0 } else { i32(2 + length) }
  Costs { best, in_gap_down: impossible, in_gap_across: impossible }
}

fn align(wave: Wave<Costs, u8>, edit out: [Costs]) {
  (above, before, corner) = (wave.neighbor(0), wave.neighbor(1), wave.neighbor(2))
  for k in 0..out.size {
    in_gap_down = min(above[k].best + 3, above[k].in_gap_down + 1)
    in_gap_across = min(before[k].best + 3, before[k].in_gap_across + 1)
    paired = corner[k].best + if wave.input(0)[k] == wave.input(1)[k] { 0 } else { 2 }
    out[k] = Costs {
      best: min(paired, min(in_gap_down, in_gap_across)),
      in_gap_down,
      in_gap_across,
    }
  }
}

test "a cell can be a record" {
  a = "a table is computed in slanted waves of cells".bytes
  b = "a table is computed in waves of cells".bytes
  inputs = [Input.per_row(a), :per_column(b)]
  table = Plan([up, left, up_left]).table(a.size, b.size, inputs, gap_only, align)
  expect table.last()?.best == 2 + "slanted ".size
}
