// Fills tables whose cells depend on their neighbors, such as edit distances, a whole slanted line
// of cells at a time, so that the calculation can use vector instructions.

pub module

import ./corridor as corridors
import ./corridor_cells
import ./corridor_edges
import ./corridor_sweep
import ./edges as table_edges
import ./input
import ./ledger as ledgers
import ./slant as slants
import ./sweep
import ./wave

pub type Offset = slants.Offset
pub type Slant = slants.Slant
pub type Input<I> = input.Input<I>
pub type Edges<T> = table_edges.Edges<T>
pub type Wave<T, I> = wave.Wave<T, I>
pub type Corridor = corridors.Corridor
pub type Columns = corridors.Columns
pub type BadCorridor = corridors.BadCorridor
pub type CorridorCells<T> = corridor_cells.CorridorCells<T>
pub type CorridorEdges<T> = corridor_edges.CorridorEdges<T>
pub type Edge<T> = corridor_edges.Edge<T>

pub const max_slant = slants.max_slant

pub const up: Offset = Offset { rows: -1, columns: 0 }
pub const left: Offset = Offset { rows: 0, columns: -1 }
pub const up_left: Offset = Offset { rows: -1, columns: -1 }
pub const up_right: Offset = Offset { rows: -1, columns: 1 }

pub data NoValidSlant {}

NoValidSlant is Shown {
  fn text(self) -> Text {
    "no slant from 0 to {max_slant} puts every dependency before its cell"
  }
}

// The input with this number doesn't have one item for each cell, row or column.
pub data WrongInputSize { number: Size, size: Size }

WrongInputSize is Shown {
  fn text(self) -> Text {
    "input {@number} has {@size} items, which doesn't fit the table"
  }
}

// The cell that was chosen for the edges isn't in the table.
pub data NoSuchCell { row: Int, column: Int }

NoSuchCell is Shown {
  fn text(self) -> Text { "the table has no cell at row {@row}, column {@column}" }
}

// A calculation's dependencies, and the slant that was chosen for them.
pub type Plan { pub readonly offsets: List<Offset>, pub readonly slant: Slant }
  claim slants.is_valid(@slant, @offsets)

pub fn Plan.new(offsets: [Offset]) -> Plan fails NoValidSlant {
  claim fails == every slant in 0..=max_slant { not slants.is_valid(slant, offsets) }
  claim if succeeds { result.offsets == offsets }
  claim if succeeds {
    every smaller in 0..result.slant { not slants.is_valid(smaller, offsets) }
  }

  slant = slants.smallest_for(offsets) else fail NoValidSlant {}
  Plan { offsets, slant }
}

// Computes a table, and returns its rows one after another.
//
// outside(row, column) gives the value of a neighbor that's outside the table, and may be asked for
// the same one more than once. calculate(wave, edit out) has to set every item of out.
pub fn Plan.table<T: Plain, I: Plain, E>(
  self,
  height: Size,
  width: Size,
  inputs: [Input<I>],
  outside: fn(Int, Int) -> T,
  calculate: fn(Wave<T, I>, edit [T]) fails E,
) -> List<T> fails WrongInputSize | E {
  check_sizes(inputs, height, width)
  if height == 0 or width == 0 { return [] }
  job = @job(height, width)
  var ledger = ledgers.start<T>(@offsets, height, width, job.last_cell())
  job.table(inputs, outside, calculate, edit ledger)
}

// Like table, but returns just the last row and column, and never holds the whole table. A table
// with no cells has empty edges.
pub fn Plan.edges<T: Plain, I: Plain, E>(
  self,
  height: Size,
  width: Size,
  inputs: [Input<I>],
  outside: fn(Int, Int) -> T,
  calculate: fn(Wave<T, I>, edit [T]) fails E,
) -> Edges<T> fails WrongInputSize | E {
  check_sizes(inputs, height, width)
  if height == 0 or width == 0 { return Edges { bottom: [], right: [] } }
  job = @job(height, width)
  goal = job.last_cell()
  var ledger = ledgers.start<T>(@offsets, height, width, goal)
  job.edges(goal, inputs, outside, calculate, edit ledger)
}

// Like edges, but they end at a chosen cell: `bottom` is its row from column 0, and `right` is its
// column from row 0. The sizes and inputs are the whole table's. Cells that the edges don't need
// may not be computed.
pub fn Plan.edges_at<T: Plain, I: Plain, E>(
  self,
  height: Size,
  width: Size,
  row: Int,
  column: Int,
  inputs: [Input<I>],
  outside: fn(Int, Int) -> T,
  calculate: fn(Wave<T, I>, edit [T]) fails E,
) -> Edges<T> fails WrongInputSize | NoSuchCell | E {
  check_sizes(inputs, height, width)
  if not (0 <= row < height and 0 <= column < width) { fail NoSuchCell { row, column } }
  job = @job(height, width)
  goal = job.goal_at(row, column)
  var ledger = ledgers.start<T>(@offsets, height, width, goal)
  job.edges(goal, inputs, outside, calculate, edit ledger)
}

// Like table, but computes and returns just a corridor's cells. A neighbor that isn't in the
// corridor gets its value from `outside`, even if it's in the table. Inputs are the whole table's.
pub fn Plan.corridor_cells<T: Plain, I: Plain, E>(
  self,
  corridor: Corridor,
  inputs: [Input<I>],
  outside: fn(Int, Int) -> T,
  calculate: fn(Wave<T, I>, edit [T]) fails E,
) -> CorridorCells<T> fails WrongInputSize | E {
  check_sizes(inputs, corridor.height, corridor.width)
  if corridor.rows.is_empty() { return CorridorCells<T>.new(corridor) }
  var ledger = ledgers.start_in<T>(@offsets, corridor)
  job = @job(corridor.height, corridor.width)
  corridor_sweep.cells(job, corridor, inputs, outside, calculate, edit ledger)
}

// Like corridor_cells, but returns just the corridor's cells in the table's last row and column.
pub fn Plan.corridor_edges<T: Plain, I: Plain, E>(
  self,
  corridor: Corridor,
  inputs: [Input<I>],
  outside: fn(Int, Int) -> T,
  calculate: fn(Wave<T, I>, edit [T]) fails E,
) -> CorridorEdges<T> fails WrongInputSize | E {
  check_sizes(inputs, corridor.height, corridor.width)
  if corridor.rows.is_empty() { return corridor_edges.empty<T>() }
  var ledger = ledgers.start_in<T>(@offsets, corridor)
  job = @job(corridor.height, corridor.width)
  corridor_sweep.edges(job, corridor, inputs, outside, calculate, edit ledger)
}

// It panics if a side is too long for a list.
fn Plan.job(self, height: Size, width: Size) -> sweep.Job {
  sweep.Job { offsets: @offsets, slant: @slant, height, width, tiling: sweep.usual_tiling }
}

fn check_sizes<I>(inputs: [Input<I>], height: Size, width: Size) fails WrongInputSize {
  claim fails == any each in inputs { not each.fits(height, width) }

  for number, each in inputs {
    if not each.fits(height, width) { fail WrongInputSize { number, size: each.items().size } }
  }
}
