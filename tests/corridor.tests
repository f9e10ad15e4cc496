// Which cells a corridor has, and which corridors are refused.
import diagonal { Columns, Corridor }

fn by_rows(height: Size, width: Size, ranges: [(Int, Int)]) -> Corridor {
  Corridor.by_rows(height, width, ranges.map(((start, end)) => Columns { start, end }))
}

test "a bad range is refused, naming the first bad row" {
  expect by_rows(3, 4, [(1, 3), (0, 3), (2, 5)]) fails :bad_row(1)
  expect by_rows(3, 4, [(0, 3), (1, 4), (2, 3)]) fails :bad_row(2)
  expect by_rows(3, 4, [(0, 5), (0, 5), (0, 5)]) fails :bad_row(0)
  expect by_rows(3, 4, [(0, 2), (3, 2), (3, 4)]) fails :bad_row(1)
  expect by_rows(3, 4, [(-1, 2), (0, 2), (0, 2)]) fails :bad_row(0)
  expect by_rows(1, 4, [(Int.min_value(), Int.max_value())]) fails :bad_row(0)
}

test "an empty row has to be in order too" {
  expect by_rows(3, 4, [(1, 3), (0, 0), (2, 4)]) fails :bad_row(1)
  expect by_rows(3, 4, [(1, 3), (4, 4), (3, 4)]) fails :bad_row(2)
}

test "a wrong count of rows is refused, whatever the ranges are" {
  expect by_rows(3, 4, [(0, 2), (1, 3)]) fails :wrong_row_count
  expect by_rows(3, 4, [(0, 2), (1, 9)]) fails :wrong_row_count
  expect by_rows(0, 4, [(0, 0)]) fails :wrong_row_count
}

test "diagonals are refused if the lowest is above the highest, even where both miss the table" {
  (lowest, highest) = each((1, 0), (9, 8), (-8, -9), (Int.max_value(), Int.min_value()))
  expect Corridor.by_diagonals(3, 4, lowest, highest) fails :lowest_above_highest
}

test "rows may be empty anywhere, and needn't overlap" {
  ranges = [(0, 0), (0, 1), (2, 2), (3, 5), (6, 6)]
  corridor = by_rows(5, 6, ranges)
  for row in -1..=5 {
    for column in -1..=6 {
      expect corridor.has(row, column) == [(1, 0), (3, 3), (3, 4)].has((row, column))
    }
  }
}

const diagonals: List<Int> = [
  Int.min_value(),
  -5,
  -4,
  -3,
  -2,
  -1,
  0,
  1,
  2,
  3,
  4,
  5,
  Int.max_value(),
]

test "any two diagonals in order give the table's cells between them" {
  (height, width) = (each(0..5), each(0..5))
  for lowest in diagonals {
    for highest in diagonals.filter(diagonal => diagonal >= lowest) {
      corridor = Corridor.by_diagonals(height, width, lowest, highest)
      for row in -1..=height {
        for column in -1..=width {
          is_in_table = 0 <= row < height and 0 <= column < width
          expect corridor.has(row, column) == (is_in_table and lowest <= column - row <= highest)
        }
      }
    }
  }
}

test "the largest sides and diagonals don't overflow" {
  (side, low, high) = (1 << 56, Int.min_value(), Int.max_value())
  corridor = Corridor.by_diagonals(side, side, low, high)
  expect corridor.has(side - 1, 0) and corridor.has(0, side - 1)
  expect not corridor.has(high, low) and not corridor.has(0, high)
  expect not Corridor.by_diagonals(side, side, low, low).has(side - 1, 0)
  expect not Corridor.by_diagonals(side, side, high, high).has(0, side - 1)
}
