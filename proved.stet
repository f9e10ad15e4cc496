// Laws about the package. This file is only here for its proofs.
import ./diagonal { Plan }
import ./slant { step_of }

// No cell, anywhere in any table, shares a wave with one of its neighbors or comes before it.
pub proof fn neighbors_come_first(plan: Plan, row: Int, column: Int) {
  claim every offset in plan.offsets {
    step_of(row + offset.rows, column + offset.columns, plan.slant)
      < step_of(row, column, plan.slant)
  }
}
