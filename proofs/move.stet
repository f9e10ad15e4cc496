// Describes a transposing copy that's made in pieces, which may overlap.
//
// Every piece only writes items that the whole copy would, so none can undo another's work.
import ../transpose { Rows }

// Like Rows, with exact arithmetic.
pub spec data Grid { start: Int, stride: Int }

pub spec fn grid(rows: Rows) -> Grid { Grid { start: rows.start, stride: rows.stride } }

pub spec fn Grid.at(self, row: Int, item: Int) -> Int {
  opaque

  claim result == @start + row * @stride + item

  @start + row * @stride + item
}

// The part of a rectangle that's inside a slanted strip. Each range is a start and an end.
pub spec data Region { rows: (Int, Int), items: (Int, Int), strip: (Int, Int), slant: Int }

pub spec fn rectangle(rows: (Int, Int), items: (Int, Int)) -> Region {
  Region { rows, items, strip: items, slant: 0 }
}

pub spec fn Region.has(self, row: Int, item: Int) -> Bool {
  @rows.0 <= row < @rows.1
    and @items.0 <= item < @items.1
    and @strip.0 <= item - @slant * row < @strip.1
}

// Sets item k of the target's row i to item i of the source's row k, for each (i, k) in a region.
pub spec data Move<T> { source: List<T>, from: Grid, to: Grid, region: Region }

pub spec fn Move.gives(self, row: Int, item: Int, value: T) -> Bool {
  opaque
  at = @from.at(item, row)
  @region.has(row, item) and 0 <= at < @source.size and identical(@source[at], value)
}

// Whether the move writes this value at this index.
pub spec fn Move.puts(self, at: Int, value: T) -> Bool {
  opaque
  any row in @region.rows.0..@region.rows.1 {
    @gives(row, at - @to.start - row * @to.stride, value)
  }
}

pub proof fn is_put<T>(move: Move<T>, row: Int, item: Int) {
  require move.region.has(row, item), 0 <= move.from.at(item, row) < move.source.size
  claim move.puts(move.to.at(row, item), move.source[move.from.at(item, row)])
}

// Whether all that has changed in a target is this move's work.
pub spec fn Move.explains(self, before: [T], target: [T]) -> Bool {
  target.size == before.size
    and every at in 0..target.size { identical(target[at], before[at]) or @puts(at, target[at]) }
}

pub spec fn Move.has_set(self, target: [T], row: Int, item: Int) -> Bool {
  at = @to.at(row, item)
  0 <= at < target.size and @puts(at, target[at])
}

// Whether the move has set all of its items in the rows before this one.
pub spec fn Move.has_set_rows(self, target: [T], end: Int) -> Bool {
  every row in @region.rows.0..end {
    every item in @region.items.0..@region.items.1 {
      if @region.has(row, item) { @has_set(target, row, item) }
    }
  }
}

pub spec fn Move.is_made(self, before: [T], target: [T]) -> Bool {
  @explains(before, target) and @has_set_rows(target, @region.rows.1)
}

// What a piece has done, its whole move has. The piece counts from the whole's (top, left).
pub proof fn is_piece<T>(
  whole: Move<T>,
  piece: Move<T>,
  top: Int,
  left: Int,
  before: [T],
  target: [T],
) {
  require identical(piece.source, whole.source)
  require piece.from.start == whole.from.at(left, top), piece.from.stride == whole.from.stride
  require piece.to.start == whole.to.at(top, left), piece.to.stride == whole.to.stride
  require every row in piece.region.rows.0..piece.region.rows.1 {
    every item in piece.region.items.0..piece.region.items.1 {
      if piece.region.has(row, item) { whole.region.has(top + row, left + item) }
    }
  }

  require piece.explains(before, target)
  claim whole.explains(before, target)
  claim every row in top + piece.region.rows.0..top + piece.region.rows.1 {
    every item in left + piece.region.items.0..left + piece.region.items.1 {
      if piece.has_set(target, row - top, item - left) { whole.has_set(target, row, item) }
    }
  }

  prove every at in 0..target.size {
    if piece.puts(at, target[at]) { whole.puts(at, target[at]) }
  }
}
