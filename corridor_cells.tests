import ./diagonal { Plan, left, up }
import ./tests/kept_results { expect_snug }

type Length = Int where 1 <= it <= 200
type Diagonal = Int where -200 <= it <= 200

test "a corridor's cells hold at most twice their own memory, and their rows' origins" (
  shape: (Length, Length),
  a: Diagonal,
  b: Diagonal,
) {
  corridor = Corridor.by_diagonals(shape.0, shape.1, min(a, b), max(a, b))
  CorridorCells { cells, origins, .. } =
    Plan([up, left]).corridor_cells<u8, u8>(corridor, [], (_, _) => 1, (_, edit out) => out.fill(2))

  expect origins.size <= cells.size
  expect_snug(cells, 0)
  expect_snug(origins, 0)
}
