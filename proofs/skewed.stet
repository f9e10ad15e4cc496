// What it takes for a tile to have been copied, between waves and ordinary rows.
part of skewed

// Whether some rows of a buffer don't overlap, as far as these items go.
internal spec fn are_apart(rows: Span, items: Span, place: Rows) -> Bool {
  place.stride >= 0 and (items.end - items.start <= place.stride or rows.end - rows.start <= 1)
}

// Whether an index is between the first of those items and the last.
internal spec fn is_in_hull(rows: Span, items: Span, place: Rows, at: Int) -> Bool {
  rows.start < rows.end
    and grid(place).at(rows.start, items.start) <= at < grid(place).at(rows.end - 1, items.end)
}

internal spec fn is_copy<T>(target: [T], to: Int, source: [T], from: Int) -> Bool {
  0 <= to < target.size and 0 <= from < source.size and identical(target[to], source[from])
}

internal spec fn is_cell_stored<T>(
  tile: Patch,
  cells: [T],
  waves: Rows,
  before: [T],
  rows: [T],
  place: Rows,
  lane: Int,
  column: Int,
) -> Bool {
  at = grid(place).at(lane, column)
  if tile.has(lane, column) {
    is_copy(rows, at, cells, grid(waves).at(step_of(lane, column, tile.slant), lane))
  } else {
    not (0 <= at < rows.size) or is_copy(rows, at, before, at)
  }
}

// Whether the rows have a tile's cells, and are otherwise as they were before.
internal spec fn is_stored<T>(
  tile: Patch,
  cells: [T],
  waves: Rows,
  before: [T],
  rows: [T],
  place: Rows,
) -> Bool {
  rows.size == before.size
    and (every at in 0..rows.size {
      is_in_hull(tile.lanes, tile.columns, place, at) or identical(rows[at], before[at])
    })
    and every lane in tile.lanes.start..tile.lanes.end {
      every column in tile.columns.start..tile.columns.end {
        is_cell_stored(tile, cells, waves, before, rows, place, lane, column)
      }
    }
}

// Whether a tile's waves have its cells, and the rest of their buffer is as it was before.
internal spec fn is_loaded<T>(
  tile: Patch,
  rows: [T],
  place: Rows,
  before: [T],
  cells: [T],
  waves: Rows,
) -> Bool {
  cells.size == before.size
    and (every at in 0..cells.size {
      is_in_hull(tile.steps, tile.lanes, waves, at) or identical(cells[at], before[at])
    })
    and every lane in tile.lanes.start..tile.lanes.end {
      every step in tile.steps.start..tile.steps.end {
        column = step - tile.slant * lane
        if tile.has(lane, column) {
          is_copy(cells, grid(waves).at(step, lane), rows, grid(place).at(lane, column))
        }
      }
    }
}

// A store or a load of a tile, as a move.
spec data Transfer<T> { direction: Direction, tile: Patch, move: Move<T> }

// Counted by steps, each row is shifted along by its lag, and the copy is a transpose.
spec fn transfer_of<T>(
  direction: Direction,
  tile: Patch,
  source: [T],
  waves: Rows,
  place: Rows,
) -> Transfer<T> {
  shifted = Grid { start: place.start, stride: place.stride - tile.slant }
  (lanes, steps) = (ends(tile.lanes), ends(tile.steps))
  move = match direction {
    :to_rows => Move {
      source,
      from: grid(waves),
      to: shifted,
      region: Region { rows: lanes, items: steps, strip: ends(tile.columns), slant: tile.slant },
    }
    :to_waves => Move { source, from: shifted, to: grid(waves), region: rectangle(steps, lanes) }
  }

  Transfer { direction, tile, move }
}

spec fn ends(range: Span) -> (Int, Int) { (range.start, range.end) }

spec fn Transfer.has_copied(self, target: [T], lane: Int, step: Int) -> Bool {
  not @tile.has(lane, step - @tile.slant * lane) or match @direction {
    :to_rows => @move.has_set(target, lane, step)
    :to_waves => @move.has_set(target, step, lane)
  }
}

// Whether the tile's cells in these lanes and steps have been copied.
spec fn Transfer.covers(self, target: [T], lanes: (Int, Int), steps: (Int, Int)) -> Bool {
  every lane in lanes.0..lanes.1 {
    every step in steps.0..steps.1 { @has_copied(target, lane, step) }
  }
}

// Whether the lanes before this one have been copied, and nothing has changed but by this copy.
spec fn Transfer.is_at(self, before: [T], target: [T], lane: Int) -> Bool {
  @move.explains(before, target) and @covers(target, (@tile.lanes.start, lane), ends(@tile.steps))
}

spec fn Transfer.has_block(self, before: [T], target: [T], lane: Int, step: Int) -> Bool {
  @move.explains(before, target) and @covers(target, (lane, lane + side), (step, step + side))
}

// Whether a block is in a tile's lanes and steps, and near its cells.
spec fn is_block(tile: Patch, lane: Int, step: Int) -> Bool {
  tile.lanes.start <= lane <= tile.lanes.end - side
    and tile.steps.start <= step <= tile.steps.end - side
    and tile.columns.start - side
      < step - tile.slant * lane
      < tile.columns.end + tile.slant * (side - 1)
}

proof fn transfer_stores<T>(
  tile: Patch,
  cells: [T],
  waves: Rows,
  before: [T],
  rows: [T],
  place: Rows,
) {
  spec transfer = transfer_of(:to_rows, tile, cells, waves, place)

  require are_apart(tile.lanes, tile.columns, place), transfer.is_at(before, rows, tile.lanes.end)

  claim is_stored(tile, cells, waves, before, rows, place)

  move = transfer.move
  prove every at in 0..rows.size {
    if move.puts(at, rows[at]) { is_in_hull(tile.lanes, tile.columns, place, at) }
  } by {
    prove every row in tile.lanes.start..tile.lanes.end {
      if move.gives(row, at - move.to.start - row * move.to.stride, rows[at]) {
        is_in_hull(tile.lanes, tile.columns, place, at)
      }
    }
  }

  prove every lane in tile.lanes.start..tile.lanes.end {
    every column in tile.columns.start..tile.columns.end {
      is_cell_stored(tile, cells, waves, before, rows, place, lane, column)
    }
  } by {
    (at, step) = (grid(place).at(lane, column), step_of(lane, column, tile.slant))
    prove at == move.to.at(lane, step)
    prove if tile.has(lane, column) { transfer.has_copied(rows, lane, step) }
  }
}

proof fn transfer_loads<T>(
  tile: Patch,
  rows: [T],
  place: Rows,
  before: [T],
  cells: [T],
  waves: Rows,
) {
  spec transfer = transfer_of(:to_waves, tile, rows, waves, place)

  require are_apart(tile.steps, tile.lanes, waves), transfer.is_at(before, cells, tile.lanes.end)

  claim is_loaded(tile, rows, place, before, cells, waves)

  move = transfer.move
  prove every at in 0..cells.size {
    if move.puts(at, cells[at]) { is_in_hull(tile.steps, tile.lanes, waves, at) }
  } by {
    prove every row in tile.steps.start..tile.steps.end {
      if move.gives(row, at - move.to.start - row * move.to.stride, cells[at]) {
        is_in_hull(tile.steps, tile.lanes, waves, at)
      }
    }
  }

  prove every lane in tile.lanes.start..tile.lanes.end {
    every step in tile.steps.start..tile.steps.end {
      column = step - tile.slant * lane
      if tile.has(lane, column) {
        is_copy(cells, grid(waves).at(step, lane), rows, grid(place).at(lane, column))
      }
    }
  } by {
    at = grid(waves).at(step, lane)
    prove every row in tile.steps.start..tile.steps.end {
      if move.gives(row, at - move.to.start - row * move.to.stride, cells[at]) { row == step }
    }
  }
}
