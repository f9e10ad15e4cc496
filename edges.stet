// A table's edges, and how the general sweep gets them from its tiles.
import ./ledger { Ledger }
import ./patch { Patch, Position, span }
import ./proofs/move { grid }
import ./proofs/progress
import ./skewed
import ./transpose { Rows }

// A table's last row and last column. Both end with its bottom right cell.
pub data Edges<T> { bottom: List<T>, right: List<T> }

// Whether these are the values that were computed for the last row and the last column.
internal spec fn Edges.are_in(self, ledger: Ledger<T>) -> Bool {
  @bottom.size == ledger.width
    and @right.size == ledger.height
    and (every column, cell in @bottom { ledger.says(ledger.height - 1, column, cell) })
    and (every row, cell in @right { ledger.says(row, ledger.width - 1, cell) })
}

// The same, for just the cells above a band and those in its waves before this step.
internal spec fn Edges.are_at(
  self,
  ledger: Ledger<T>,
  top: Int,
  lanes: Int,
  slant: Int,
  step: Int,
) -> Bool {
  (last_row, last_column) = (ledger.height - 1, ledger.width - 1)
  @bottom.size == ledger.width
    and @right.size == ledger.height
    and (every column, cell in @bottom {
      not progress.is_before(last_row, column, top, lanes, slant, step)
        or ledger.says(last_row, column, cell)
    })
    and every row, cell in @right {
      not progress.is_before(row, last_column, top, lanes, slant, step)
        or ledger.says(row, last_column, cell)
    }
}

// Stores the cells of a finished tile that are on an edge. Its band's first row is `top`.
internal fn Edges.store<T: Plain>(
  edit self,
  cells: [T],
  waves: Rows,
  tile: Patch,
  top: Position,
  ledger: ProofOnly<Ledger<T>>,
) {
  proved require progress.is_tile(ledger, tile, top)
    and progress.waves_have(cells, waves, ledger, tile, top)
  proved require @are_at(ledger, top, tile.lanes.end, tile.slant, tile.steps.start)
  claim @are_at(ledger, top, tile.lanes.end, tile.slant, tile.steps.end)

  (height, width) = (@right.size, @bottom.size)
  last_row = tile.within(span(height - 1 - top, height - top), tile.columns)
  in_bottom = Rows { start: 0, stride: 0 }
  skewed.store(last_row, cells, waves, edit @bottom, in_bottom)

  last_column = tile.within(tile.lanes, span(width - 1, width))
  in_right = Rows { start: top - (width - 1), stride: 1 }
  skewed.store(last_column, cells, waves, edit @right, in_right)
}
