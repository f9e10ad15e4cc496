// Laws about the package. This file is only here for its proofs.
import ./diagonal { Plan }
import ./patch { Side, band }
import ./slant { Slant, step_of }

// No cell, anywhere in any table, shares a wave with one of its neighbors or comes before it.
pub proof fn neighbors_come_first(plan: Plan, row: Int, column: Int) {
  claim every offset in plan.offsets {
    step_of(row + offset.rows, column + offset.columns, plan.slant)
      < step_of(row, column, plan.slant)
  }
}

// A wave's lanes are exactly those whose cell at that step is inside the band. A cell has one step,
// so it's in one wave.
pub proof fn a_wave_has_just_its_cells(
  slant: Slant,
  height: Side,
  width: Side,
  step: Size,
  lane: Int,
) {
  claim band(slant, height, width).lanes_at(step).has(lane)
    == (0 <= lane < height and 0 <= step - slant * lane < width)
}
