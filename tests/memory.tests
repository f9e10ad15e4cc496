// Counts all that `edges` allocates, freed or not, which is at least its peak.
import diagonal { Input, Offset, Plan, Slant, left, up, up_right }
import sim

fn at(rows: i32, columns: i32) -> Offset { Offset { rows, columns } }

type Given = no_input | grid | row_and_column

// A cell and an input's item both take 8 bytes, so a copy of a grid counts as much as a table.
fn cells_allocated(offsets: [Offset], side: Size, given: Given) -> Int {
  items = List.filled(if given is :grid { side * side } else { side }, 1)
  inputs: List<Input<Int>> = match given {
    :no_input => []
    :grid => [:grid(items)]
    :row_and_column => [:per_row(items), :per_column(items)]
  }

  plan = Plan(offsets)
  bytes = sim.bytes_allocated(() => {
    edges = plan.edges<Int, Int>(side, side, inputs, (_, _) => 1, (_, edit out) => out.fill(2))
    expect edges.bottom.count(cell => cell == 2) == side
    expect edges.right.count(cell => cell == 2) == side
  })

  bytes / 8
}

const large = 2000

// Twice the side should take at most about twice the memory. Four times would mean that some buffer
// grows with the number of cells. Smaller tables can't show that, since their tiles are smaller.
fn expect_small_edges(offsets: [Offset], given: Given, part_of_table: Int) {
  allocated = cells_allocated(offsets, large, given)
  expect allocated < large * large / part_of_table
  expect cells_allocated(offsets, 2 * large, given) < allocated * 9 / 4
}

const near: List<List<Offset>> = [[left], [up, left], [left, up_right], [left, at(-1, 15)]]

test "on the fast path, a square table's edges take under 1/40 of its memory, with any inputs" {
  expect_small_edges(near[each(0..4)], each(Given.all), part_of_table: 40)
}

const far: List<List<Offset>> = [[left, at(-2, -1)], [up, left, at(-2, -2)], [left, at(-3, 40)]]

test "on the general path, they take under 1/20" {
  expect_small_edges(far[each(0..3)], each(Given.all), part_of_table: 20)
}

test "if cells read lower rows, so that the table is one band, they take under 1/18" {
  expect_small_edges([left, each(at(1, -1), at(1, -2))], each(Given.all), part_of_table: 18)
  expect_small_edges([up, at(1, -2)], :grid, part_of_table: 18)
}

// A band of the general path has 192 rows. A wave takes an item for each of those, and for each row
// that's read above them.
test "reach costs up to two waves a column, and three rows and 2 * slant waves a row" {
  (rows, columns) = each((0, 500), (100, 0), (193, 0), (500, 0), (100, 100))
  base: List<Offset> = [left, at(-2, 0), each(at(-1, -1), up, at(-1, 3))]
  offsets = base + [at(i32(-rows), i32(-columns))]
  waves = 2 * (columns + Plan(offsets).slant * rows)
  more = cells_allocated(offsets, large, :no_input) - cells_allocated(base, large, :no_input)

  // A tile's 384 waves get longer too.
  expect more <= 3 * rows * large + waves * (192 + max(rows, 2)) + 384 * rows
}

// An alignment with any cost for each length of gap reads all of a cell's row and column.
fn gaps_up_to(length: i32) -> List<Offset> {
  List.filled_by(length, n => at(0, -1 - i32(n))) + List.filled_by(length, n => at(-1 - i32(n), 0))
}

test "cells that read their whole row and column take a few tables' memory, and not hundreds" {
  expect cells_allocated(gaps_up_to(399), 400, :no_input) < 16 * 400 * 400
}

test "offsets that are too long for the table take a few waves each" {
  offsets = gaps_up_to(1000)
  expect cells_allocated(offsets, 100, :no_input) < offsets.size * 32 * 100
}

data Started {}

// The buffers are all made before the first wave, so a large table needn't be computed. A cell
// takes one byte.
fn buffers_for(plan: Plan, height: Size, width: Size) -> Int {
  sim.bytes_allocated(() => {
    expect plan.edges<u8, u8>(
      height,
      width,
      [],
      (_, _) => 1,
      (_, edit _) => fail Started {},
    ) fails Started {}
  })
}

// The farthest that any offset goes one way, of those that can stay in a side of this length.
fn reach(plan: Plan, side: Size, distance: fn(Offset) -> Int) -> Int {
  max(plan.offsets.map(distance).filter(length => length < side).max() else 0, 0)
}

// Six tiles of 192 by 384 cells.
const a_few_tiles = 6 * 192 * 384

type Step = Int where -3 <= it <= 1
type Count = Int where 1 <= it <= 400
type Lines = List<(Step, Step, Count)> where it.size <= 4
type Length = Int where 1 <= it <= 1000

// Each line of offsets leads away from the cell. Those that don't suit the slant are left out.
fn plan_of(lines: Lines, slant: Slant) -> Plan {
  offsets = lines.flat_map(((rows, columns, count)) => {
    List.filled_by(count, n => at(i32(rows * (n + 1)), i32(columns * (n + 1))))
  })

  Plan(offsets.filter(offset => offset.columns + slant * offset.rows < 0))
}

test "with any offsets, the costs of their reach and their number add up, and never multiply" (
  lines: Lines,
  slant: Slant,
  height: Length,
  width: Length,
) {
  plan = plan_of(lines, slant)
  above = reach(plan, height, offset => -Int(offset.rows))
  below = reach(plan, height, offset => offset.rows)
  beside = reach(plan, width, offset => -Int(offset.columns))
  band = if plan.offsets.any(offset => offset.rows > 0) { height } else { min(height, 192) }
  wave = band + min(above, band) + below + 1
  waves = 2 * (beside + plan.slant * min(above, band)) + 16 * plan.offsets.size
  expect buffers_for(plan, height, width)
    <= height + width + a_few_tiles + 3 * above * width + waves * wave
}

test "a wide table's edges take a small part of its memory, though cells read far to the left" {
  (height, width) = (190, 20_000)
  plan = Plan([up, at(-1, -18_000)])
  bytes = sim.bytes_allocated(() => {
    edges = plan.edges<u8, u8>(height, width, [], (_, _) => 1, (_, edit out) => out.fill(2))
    expect edges.bottom.count(cell => cell == 2) == width
  })

  expect bytes < height * width / 4
}

type RowsUp = Int where 0 <= it <= 3
type Wide = Int where 1 <= it <= 100_000
type Leftward = List<(RowsUp, Wide)> where it.size <= 4

test "however far left cells read, the edges take at most a 16th of the table and 50 rows" (
  neighbors: Leftward,
  slant: Slant,
  height: Length,
  width: Wide,
) {
  // One more offset sets the slant.
  offsets = neighbors.map(((rows, columns)) => at(i32(-rows), i32(-columns)))
  plan = Plan(offsets + [at(-1, i32(slant - 1))])
  expect buffers_for(plan, height, width) <= height * width / 16 + 50 * width + a_few_tiles
}

fn table_buffers_for(plan: Plan, height: Size, width: Size) -> Int {
  sim.bytes_allocated(() => {
    expect plan.table<u8, u8>(
      height,
      width,
      [],
      (_, _) => 1,
      (_, edit _) => fail Started {},
    ) fails Started {}
  })
}

fn expect_no_more_than_table(plan: Plan, height: Size, width: Size) {
  expect buffers_for(plan, height, width)
    <= table_buffers_for(plan, height, width) + height + width + a_few_tiles
}

test "edges take no more than the whole table would, though cells read nearly its height upward" {
  (height, rows) = each((193, 192), (200, 193), (400, 385))
  expect_no_more_than_table(Plan([left, at(i32(-rows), 0)]), height, width: 20_000)
}

type Broad = Int where 1 <= it <= 20_000
type Anywhere = List<(Length, Broad)> where it.size <= 3

test "nor do they with any offsets and shape" (
  lines: Lines,
  distant: Anywhere,
  slant: Slant,
  height: Length,
  width: Broad,
) {
  // The remainders keep the distant neighbors in the table.
  offsets = distant.map(((rows, columns)) => at(i32(-(rows % height)), i32(-1 - columns % width)))
  close = plan_of(lines.map(((rows, columns, count)) => (rows, columns, count % 4 + 1)), slant)
  expect_no_more_than_table(Plan(close.offsets + offsets), height, width)
}

// Only the ring's own tile can be more than the whole table's edges take.
const two_tiles = 2 * 192 * 384

fn expect_no_more_than_edges(
  plan: Plan,
  shape: (Size, Size),
  cell: (Int, Int),
  inputs: [Input<u8>],
) {
  (height, width) = shape
  whole = sim.bytes_allocated(() => {
    expect plan.edges<u8, u8>(
      height,
      width,
      inputs,
      (_, _) => 1,
      (_, edit _) => fail Started {},
    ) fails Started {}
  })

  chosen = sim.bytes_allocated(() => {
    expect plan.edges_at<u8, u8>(
      height,
      width,
      cell.0,
      cell.1,
      inputs,
      (_, _) => 1,
      (_, edit _) => fail Started {},
    ) fails Started {}
  })

  expect chosen <= whole + two_tiles
}

test "the edges at a chosen cell take no more than the table's, however long its sides" {
  plan = Plan((near + far + [[up, at(1, -2)], [up_right, at(1, -3)]])[each(0..9)])
  (height, width) = each((3, 1_000_000), (1_000_000, 3), (2000, 500_000))
  for cell in [(0, 0), (height - 1, width - 2), (height - 2, width - 1), (height / 2, width / 2)] {
    expect_no_more_than_edges(plan, (height, width), cell, [])
  }
}

test "nor do they with many inputs" {
  (height, width) = (400, each(100, 400, 3000))
  items = List.filled(height * width, u8(0))
  kinds = [Input.grid(items), :per_row(items[..height]), :per_column(items[..width])]
  inputs = List.filled_by(30, n => kinds[n % 3])
  plan = Plan((near + far)[each(0..7)])
  for cell in [(399, 0), (399, 98), (200, width - 2)] {
    expect_no_more_than_edges(plan, (height, width), cell, inputs)
  }
}

// A smaller table would give each of those offsets a tile, or have taller bands and keep more rows.
test "nor do they if offsets are too long for the part before the cell" {
  expect_no_more_than_edges(Plan(gaps_up_to(399)), (400, 400), each((399, 200), (95, 399)), [])
  plan = Plan([up, at(0, -18_000), at(-150, 0)])
  expect_no_more_than_edges(plan, (400, 20_000), (399, 17_999), [])
}

test "nor do they with any offsets, shape and cell" (
  lines: Lines,
  distant: Anywhere,
  slant: Slant,
  height: Length,
  width: Broad,
  cell: (Size, Size),
) {
  offsets = distant.map(((rows, columns)) => at(i32(-(rows % height)), i32(-1 - columns % width)))
  plan = Plan(plan_of(lines, slant).offsets + offsets)
  expect_no_more_than_edges(plan, (height, width), (cell.0 % height, cell.1 % width), [])
}

// Copying a long bottom edge out of the row above a band would take memory at the call's end.
test "nor does a whole call in a wide table, wherever the bottom edge ends" {
  (plan, width) = (Plan([left, each(up_right, at(-2, 1))]), 1_000_000)
  column = each(width / 3, width - 2)
  whole = sim.bytes_allocated(() => {
    _ = plan.edges<u8, u8>(2, width, [], (_, _) => 1, (_, edit out) => out.fill(2))
  })

  chosen = sim.bytes_allocated(() => {
    _ = plan.edges_at<u8, u8>(2, width, 1, column, [], (_, _) => 1, (_, edit out) => out.fill(2))
  })

  expect chosen <= whole + two_tiles
}

test "a whole call for a chosen cell allocates no more either" {
  plan = Plan([left, each(up, up_right, at(-2, -1), at(1, -2))])
  whole = cells_allocated(plan.offsets, large, :no_input)
  bytes = sim.bytes_allocated(() => {
    edges = plan.edges_at<Int, Int>(
      large,
      large,
      large - 2,
      large - 2,
      [],
      (_, _) => 1,
      (_, edit out) => out.fill(2),
    )
    expect edges.right.count(cell => cell == 2) == large - 1
  })

  expect bytes / 8 <= whole + two_tiles
}

fn chosen_buffers_for(plan: Plan, shape: (Size, Size), cell: (Int, Int)) -> Int {
  sim.bytes_allocated(() => {
    expect plan.edges_at<u8, u8>(
      shape.0,
      shape.1,
      cell.0,
      cell.1,
      [],
      (_, _) => 1,
      (_, edit _) => fail Started {},
    ) fails Started {}
  })
}

// A number of any size up to a limit, and as likely to be small as large.
data Scaled { number: Size, halvings: Halvings }

type Halvings = Int where 0 <= it <= 15
type Reaches = List<(Scaled, Scaled)> where it.size <= 3

fn Scaled.below(self, limit: Size) -> Int { (limit - 1 - @number % limit) >> @halvings }

// The table that it's compared with is just the part that README.md says is computed. There, each
// offset that reaches out of the part is swapped for one that plainly needs no cell to be kept.
test "what a call leaves out, and what its offsets reach beyond the rest, cost no memory" (
  lines: Lines,
  slant: Slant,
  reaches: Reaches,
  shape: (Scaled, Scaled),
  cell: (Scaled, Scaled),
) {
  (height, width) = (1 + shape.0.below(3000), 1 + shape.1.below(30_000))
  (row, column) = (cell.0.below(height), cell.1.below(width))
  close =
    plan_of(lines.map(((rows, columns, count)) => (rows, columns, count % 4 + 1)), slant).offsets
  long = reaches.map(((rows, columns)) => {
    at(i32(-rows.below(height)), i32(-1 - columns.below(2 * width)))
  })

  part_height = if close.any(offset => offset.rows > 0) { height } else { row + 1 }
  part_width = if close.any(offset => offset.columns > 0) { width } else { column + 1 }
  within = long.map(offset => {
    is_beyond = -offset.rows >= part_height or -offset.columns >= part_width
    if is_beyond { at(0, i32.min_value()) } else { offset }
  })

  expect chosen_buffers_for(Plan(close + long), (height, width), (row, column))
    <= buffers_for(Plan(close + within), part_height, part_width) + a_few_tiles
}
