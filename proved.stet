// Laws about the package. This file is only here for its proofs.
import ./diagonal {
  Corridor, CorridorCells, CorridorEdges, Edges, Input, NoSuchCell, Plan, Wave, WrongInputSize,
}
import ./patch { Side, band }
import ./slant { Slant, step_of }

// No cell, anywhere in any table, shares a wave with one of its neighbors or comes before it.
pub proof fn neighbors_come_first(plan: Plan, row: Int, column: Int) {
  claim every offset in plan.offsets {
    step_of(row + offset.rows, column + offset.columns, plan.slant)
      < step_of(row, column, plan.slant)
  }
}

// A wave's lanes are exactly those whose cell at that step is inside the band. A cell has one step,
// so it's in one wave.
pub proof fn a_wave_has_just_its_cells(
  slant: Slant,
  height: Side,
  width: Side,
  step: Size,
  lane: Int,
) {
  claim band(slant, height, width).lanes_at(step).has(lane)
    == (0 <= lane < height and 0 <= step - slant * lane < width)
}

// A table is refused only for an input's size, and otherwise has all of its cells. These claims
// aren't on Plan.table, where a caller's guards could use them, and its release have to prove them.
pub fn a_table_is_whole(
  plan: Plan,
  height: Size,
  width: Size,
  inputs: [Input<Int>],
  outside: fn(Int, Int) -> Int,
  calculate: fn(Wave<Int, Int>, edit [Int]),
) -> List<Int> {
  claim fails == any given in inputs { not given.fits(height, width) }
  claim if succeeds { result.size == height * width }

  plan.table(height, width, inputs, outside, calculate)
}

// The same goes for the edges, which are empty only if the table has no cells.
pub fn edges_are_whole(
  plan: Plan,
  height: Size,
  width: Size,
  inputs: [Input<Int>],
  outside: fn(Int, Int) -> Int,
  calculate: fn(Wave<Int, Int>, edit [Int]),
) -> Edges<Int> {
  claim fails == any given in inputs { not given.fits(height, width) }
  claim if succeeds {
    (result.right.size, result.bottom.size)
      == if height * width == 0 { (0, 0) } else { (height, width) }
  }

  plan.edges(height, width, inputs, outside, calculate)
}

// A chosen cell is refused just if it isn't in the table, and only once the inputs are found to
// fit. Otherwise both edges reach it.
pub fn edges_reach_the_chosen_cell(
  plan: Plan,
  height: Size,
  width: Size,
  row: Int,
  column: Int,
  inputs: [Input<Int>],
  outside: fn(Int, Int) -> Int,
  calculate: fn(Wave<Int, Int>, edit [Int]),
) -> Edges<Int> {
  spec inputs_fit = every given in inputs { given.fits(height, width) }
  claim (fails WrongInputSize) == not inputs_fit
  claim (fails NoSuchCell) == (inputs_fit and not (0 <= row < height and 0 <= column < width))
  claim if succeeds {
    result.right.size == row + 1 and result.bottom.size == column + 1
  }

  plan.edges_at(height, width, row, column, inputs, outside, calculate)
}

// A corridor's call is refused only for an input's size too. Otherwise it has just the corridor's
// cells, even if there are none.
pub fn a_corridor_is_whole(
  plan: Plan,
  corridor: Corridor,
  inputs: [Input<Int>],
  outside: fn(Int, Int) -> Int,
  calculate: fn(Wave<Int, Int>, edit [Int]),
) -> CorridorCells<Int> {
  claim fails == any given in inputs { not given.fits(corridor.height, corridor.width) }
  claim if succeeds { result.cells.size == result.count() }
  claim if succeeds {
    every row: Int {
      every column: Int {
        (result.cell_at(row, column) is not none) == corridor.contains(row, column)
      }
    }
  }

  plan.corridor_cells(corridor, inputs, outside, calculate)
}

// Its edges have just its cells in the last row and the last column.
pub fn corridor_edges_are_whole(
  plan: Plan,
  corridor: Corridor,
  inputs: [Input<Int>],
  outside: fn(Int, Int) -> Int,
  calculate: fn(Wave<Int, Int>, edit [Int]),
) -> CorridorEdges<Int> {
  claim fails == any given in inputs { not given.fits(corridor.height, corridor.width) }
  claim if succeeds { result.suit(corridor) }

  plan.corridor_edges(corridor, inputs, outside, calculate)
}
