// A table's edges, and how the general sweep gets them from its tiles.
import ./ledger { Ledger }
import ./patch { Patch, Position, Side, span }
import ./proofs/move { grid }
import ./proofs/progress
import ./skewed
import ./transpose { Rows }

// A row and a column of a table, from their starts to the cell where they meet, which both include.
// That's the table's bottom right cell, unless the caller chose another.
pub data Edges<T> { bottom: List<T>, right: List<T> }

// The cell where a call's edges end, and the size of the table's top left part that's computed to
// reach it.
internal data Goal { row: Position, column: Position, height: Side, width: Side }

// Whether these are the values that were computed for the goal's row and column, up to the goal.
internal spec fn Edges.are_in(self, ledger: Ledger<T>, goal: Goal) -> Bool {
  ledger.is_inside(goal.row, goal.column)
    and @bottom.size == goal.column + 1
    and @right.size == goal.row + 1
    and (every column, cell in @bottom { ledger.says(goal.row, column, cell) })
    and (every row, cell in @right { ledger.says(row, goal.column, cell) })
}

// The same, for just the cells above a band and those in its waves before this step.
internal spec fn Edges.are_at(
  self,
  ledger: Ledger<T>,
  goal: Goal,
  top: Int,
  lanes: Int,
  slant: Int,
  step: Int,
) -> Bool {
  ledger.is_inside(goal.row, goal.column)
    and @bottom.size == goal.column + 1
    and @right.size == goal.row + 1
    and (every column, cell in @bottom {
      not progress.is_before(goal.row, column, top, lanes, slant, step)
        or ledger.says(goal.row, column, cell)
    })
    and every row, cell in @right {
      not progress.is_before(row, goal.column, top, lanes, slant, step)
        or ledger.says(row, goal.column, cell)
    }
}

// Stores the cells of a finished tile that are on an edge. Its band's first row is `top`.
internal fn Edges.store<T: Plain>(
  edit self,
  cells: [T],
  waves: Rows,
  tile: Patch,
  top: Position,
  goal: Goal,
  ledger: ProofOnly<Ledger<T>>,
) {
  proved require progress.is_tile(ledger, tile, top)
    and progress.waves_have(cells, waves, ledger, tile, top)
  proved require @are_at(ledger, goal, top, tile.lanes.end, tile.slant, tile.steps.start)
  claim @are_at(ledger, goal, top, tile.lanes.end, tile.slant, tile.steps.end)

  lane = goal.row - top
  last_row = tile.within(span(lane, lane + 1), span(0, goal.column + 1))
  in_bottom = Rows { start: 0, stride: 0 }
  skewed.store(last_row, cells, waves, edit @bottom, in_bottom)

  last_column = tile.within(span(0, lane + 1), span(goal.column, goal.column + 1))
  in_right = Rows { start: top - goal.column, stride: 1 }
  skewed.store(last_column, cells, waves, edit @right, in_right)
}
