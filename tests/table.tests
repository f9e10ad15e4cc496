import diagonal { Plan, Wave, left, up }

fn add_neighbors(wave: Wave<Int>, edit out: [Int]) {
  (above, before) = (wave.neighbor(0), wave.neighbor(1))
  for k in 0..out.size { out[k] = above[k] + before[k] }
}

test "Pascal's triangle comes back in ordinary rows" {
  table = Plan([up, left]).table(3, 4, (_, _) => 1, add_neighbors)
  expect table == [2, 3, 4, 5, 3, 6, 10, 15, 4, 10, 20, 35]
}

test "an empty table calls nothing" {
  (height, width) = each((0, 0), (0, 5), (5, 0))
  table =
    Plan([up]).table<Int>(height, width, (_, _) => panic("asked"), (_, edit _) => panic("called"))
  expect table.is_empty()
}

data Stopped { row: Int }

test "a calculation's failure stops the table" {
  expect Plan([up, left]).table(
    9,
    9,
    (_, _) => 0,
    (wave, edit out) => {
      if wave.size == 3 { fail Stopped { row: wave.row(2) } }
      out.fill(0)
    },
  ) fails Stopped { row: 2 }
}
