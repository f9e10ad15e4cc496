type Move = Int where 0 <= it <= 4
type Moves = List<(Move, Move)> where it.size <= 8
type Near = Int where -5 <= it <= 5

// Each row's start and end move right by these amounts, unless that would reverse its range.
fn corridor_of(moves: Moves) -> Corridor {
  var ranges = List<Columns>(), start = 0, end = 0
  for (later_start, later_end) in moves {
    end += later_end
    start = min(start + later_start, end)
    ranges.push(Columns { start, end })
  }

  Corridor.by_rows(moves.size, end, ranges)
}

fn rows_between(start: Int, end: Int) -> List<Int> { List.filled_by(end - start, k => start + k) }

test "a step's rows are just those that a search of the corridor finds" (
  moves: Moves,
  slant: Slant,
) {
  corridor = corridor_of(moves)
  var rows = corridor.before_first_row()
  for step in 0..=corridor.width + slant * corridor.height {
    rows = corridor.rows_at(step, slant, rows)
    expect rows_between(rows.start, rows.end)
      == rows_between(0, corridor.height).filter(row => corridor.has(row, step - slant * row))
  }
}

test "an offset joins two cells just if a search finds such a pair" (
  moves: Moves,
  rows: Near,
  columns: Near,
) {
  corridor = corridor_of(moves)
  var is_found = false
  for row in 0..corridor.height {
    for column in 0..corridor.width {
      if corridor.has(row, column) and corridor.has(row + rows, column + columns) {
        is_found = true
      }
    }
  }

  expect corridor.is_joined_by(Offset { rows: i32(rows), columns: i32(columns) }) == is_found
}

test "a few steps cross few of a narrow corridor's rows" {
  corridor = Corridor.by_diagonals(1000, 1000, -10, 10)
  expect corridor.most_rows_in(steps: 32, slant: 1) == 27
  expect corridor.most_rows_in(steps: 32, slant: 0) == 53
}
