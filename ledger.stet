// What the proofs know about one call for a table or a corridor: the waves that the caller has
// computed so far, and the answers that `outside` has given. None of it exists at run time.
//
// Only wave.stet can make a Wave for the caller's calculation, and it enters each one here.
import ./corridor { Corridor }
import ./edges { Goal }
import ./slant { Offset, step_of }
import ./wave { Place }

spec data Entry<T> { place: Place, cells: List<T> }

spec data Answer<T> { row: Int, column: Int, value: T }

internal spec type Ledger<T> {
  internal readonly offsets: List<Offset>,
  internal readonly table_height: Int,
  internal readonly table_width: Int,
  // The part of the table, from its top left, that's to be computed. That's all of it, unless the
  // caller chose a cell.
  internal readonly height: Int,
  internal readonly width: Int,
  // If there's one, just its cells are computed.
  internal readonly corridor: Corridor?,
  waves: List<Entry<T>>,
  answers: List<Answer<T>>,
}

internal fn start<T>(
  offsets: [Offset],
  height: Size,
  width: Size,
  goal: Goal,
) -> ProofOnly<Ledger<T>> {
  claim result.is_for(offsets, height, width, goal) and result.is_at_row(0)

  proof_only(Ledger { ..empty<T>(offsets, height, width), height: goal.height, width: goal.width })
}

internal fn start_in<T>(offsets: [Offset], corridor: Corridor) -> ProofOnly<Ledger<T>> {
  claim result.is_for_corridor(offsets, corridor) and result.is_at_row(0)

  proof_only(Ledger { ..empty<T>(offsets, corridor.height, corridor.width), corridor })
}

spec fn empty<T>(offsets: [Offset], height: Int, width: Int) -> Ledger<T> {
  (table_height, table_width) = (height, width)
  Ledger {
    offsets,
    table_height,
    table_width,
    height,
    width,
    corridor: none,
    waves: [],
    answers: [],
  }
}

internal spec fn Ledger.is_for(
  self,
  offsets: [Offset],
  height: Int,
  width: Int,
  goal: Goal,
) -> Bool {
  identical(@offsets, offsets)
    and @table_height == height
    and @table_width == width
    and @height == goal.height
    and @width == goal.width
    and @corridor is none
}

internal spec fn Ledger.is_for_corridor(self, offsets: [Offset], corridor: Corridor) -> Bool {
  identical(@offsets, offsets)
    and @height == corridor.height
    and @table_width == @width == corridor.width
    and identical(@corridor, some(corridor))
}

// Whether this ledger is about the same call as an earlier one, and has all of its values.
internal spec fn Ledger.follows(self, earlier: Ledger<T>) -> Bool {
  identical(@offsets, earlier.offsets)
    and @table_height == earlier.table_height
    and @table_width == earlier.table_width
    and @height == earlier.height
    and @width == earlier.width
    and identical(@corridor, earlier.corridor)
    and every row: Int {
      every column: Int {
        every value: T {
          not earlier.says(row, column, value) or @says(row, column, value)
        }
      }
    }
}

// Whether `outside` is all that has been called since an earlier ledger.
internal spec fn Ledger.only_asked_since(self, earlier: Ledger<T>) -> Bool {
  @follows(earlier) and identical(@waves, earlier.waves)
}

// Whether a cell is one that the call is to compute. Any other is outside.
internal spec fn Ledger.is_inside(self, row: Int, column: Int) -> Bool {
  0 <= row < @height
    and 0 <= column < @width
    and (@corridor is not some(corridor) or corridor.contains(row, column))
}

// Whether no cell that's to be computed has a neighbor in the rest of the table. Then the
// neighbors that count as outside are just those that are outside the whole table.
internal spec fn Ledger.leaves_out_no_neighbor(self) -> Bool {
  every row in 0..@height {
    every column in 0..@width {
      every offset in @offsets {
        (r, c) = (row + offset.rows, column + offset.columns)
        @is_inside(r, c) == (0 <= r < @table_height and 0 <= c < @table_width)
      }
    }
  }
}

internal spec fn Ledger.is_computed(self, row: Int, column: Int) -> Bool {
  has_cell(@waves, row, column)
}

spec fn has_cell<T>(waves: [Entry<T>], row: Int, column: Int) -> Bool {
  opaque
  any entry in waves { entry.place.has(entry.cells.size, row, column) }
}

// Whether this value is the one that was computed for a cell that's inside, or one that `outside`
// gave for any other cell.
internal spec fn Ledger.says(self, row: Int, column: Int, value: T) -> Bool {
  opaque
  if @is_inside(row, column) {
    any entry in @waves {
      entry.place.has(entry.cells.size, row, column)
        and identical(entry.cells[row - entry.place.row(0)], value)
    }
  } else {
    any answer in @answers {
      answer.row == row and answer.column == column and identical(answer.value, value)
    }
  }
}

// Whether a list has a cell's value at this index.
internal spec fn Ledger.is_at(self, cells: [T], at: Int, row: Int, column: Int) -> Bool {
  0 <= at < cells.size and @says(row, column, cells[at])
}

internal spec fn Ledger.is_at_if_inside(self, cells: [T], at: Int, row: Int, column: Int) -> Bool {
  not @is_inside(row, column) or @is_at(cells, at, row, column)
}

// Whether these are the values that were computed, one row after another.
internal spec fn Ledger.is_table(self, cells: [T]) -> Bool {
  cells.size == @height * @width and every row in 0..@height {
    every column in 0..@width { @is_at(cells, row * @width + column, row, column) }
  }
}

// Whether a cell may be computed now: it's inside, it hasn't been computed, and all of its
// neighbors that are inside have.
internal spec fn Ledger.is_ready(self, row: Int, column: Int) -> Bool {
  @is_inside(row, column) and not @is_computed(row, column) and every offset in @offsets {
    if @is_inside(row + offset.rows, column + offset.columns) {
      @is_computed(row + offset.rows, column + offset.columns)
    }
  }
}

// Whether the cells that have been computed are just those in the rows above this one.
internal spec fn Ledger.is_at_row(self, top: Int) -> Bool {
  every row in 0..@height {
    every column in 0..@width { @is_computed(row, column) == (row < top) }
  }
}

// Whether they're just those that are inside and come before this step of the whole table.
internal spec fn Ledger.is_at_step(self, step: Int, slant: Int) -> Bool {
  every row in 0..@height {
    every column in 0..@width {
      @is_computed(row, column) == (@is_inside(row, column) and step_of(row, column, slant) < step)
    }
  }
}

// Whether these are the values of all of a corridor's cells at one step.
internal spec fn Ledger.has_wave(self, place: Place, cells: [T]) -> Bool {
  step = place.step + place.slant * place.top
  @corridor is some(corridor)
    and corridor.height == @height
    and corridor.width == @width
    and cells.size > 0
    and corridor.has_wave(step, place.slant, place.row(0), cells.size)
    and every k, cell in cells { @says(place.row(k), place.column(k), cell) }
}

// Whether the cells that have been computed are just those that are inside.
internal spec fn Ledger.is_complete(self) -> Bool {
  every row in 0..@height {
    every column in 0..@width { @is_computed(row, column) == @is_inside(row, column) }
  }
}

internal spec fn Ledger.with_wave(self, place: Place, cells: [T]) -> Ledger<T> {
  opaque

  claim result.follows(self)
  claim every row in 0..@height {
    every column in 0..@width {
      result.is_computed(row, column)
        == (@is_computed(row, column) or place.has(cells.size, row, column))
    }
  }

  claim every k in 0..cells.size {
    if @is_inside(place.row(k), place.column(k)) {
      result.says(place.row(k), place.column(k), cells[k])
    }
  }

  Ledger { ..self, waves: @waves + [Entry { place, cells }] }
}

// Asks the caller for the value of a cell that's outside the table or the corridor.
internal inline fn ask<T: Plain>(
  outside: fn(Int, Int) -> T,
  row: Int,
  column: Int,
  edit ledger: ProofOnly<Ledger<T>>,
) -> T {
  proved require not ledger.is_inside(row, column)
  claim ledger.only_asked_since(old ledger) and ledger.says(row, column, result)

  value = outside(row, column)
  ledger =
    proof_only(Ledger { ..ledger, answers: ledger.answers + [Answer { row, column, value }] })
  value
}
