// What the proofs know about one call of `table` or `edges`: the waves that the caller has computed
// so far. None of it exists at run time.
//
// Only wave.compute can make a Wave for the caller's calculation, and it enters each one here.
import ./slant { Offset }
import ./wave { Place }

spec data Entry<T> { place: Place, cells: List<T> }

internal spec type Ledger<T> {
  internal readonly offsets: List<Offset>,
  internal readonly height: Int,
  internal readonly width: Int,
  waves: List<Entry<T>>,
}

internal fn start<T>(offsets: [Offset], height: Size, width: Size) -> ProofOnly<Ledger<T>> {
  claim result.is_for(offsets, height, width) and result.is_at_row(0)

  proof_only(Ledger { offsets, height, width, waves: [] })
}

internal spec fn Ledger.is_for(self, offsets: [Offset], height: Int, width: Int) -> Bool {
  identical(@offsets, offsets) and @height == height and @width == width
}

internal spec fn Ledger.follows(self, earlier: Ledger<T>) -> Bool {
  @is_for(earlier.offsets, earlier.height, earlier.width)
}

internal spec fn Ledger.is_inside(self, row: Int, column: Int) -> Bool {
  0 <= row < @height and 0 <= column < @width
}

internal spec fn Ledger.is_computed(self, row: Int, column: Int) -> Bool {
  opaque
  any entry in @waves { entry.place.has(entry.cells.size, row, column) }
}

// Whether a cell may be computed now: it's in the table, it hasn't been computed, and all of its
// neighbors in the table have.
internal spec fn Ledger.is_ready(self, row: Int, column: Int) -> Bool {
  @is_inside(row, column) and not @is_computed(row, column) and every offset in @offsets {
    if @is_inside(row + offset.rows, column + offset.columns) {
      @is_computed(row + offset.rows, column + offset.columns)
    }
  }
}

// Whether the cells that have been computed are just those in the rows above this one.
internal spec fn Ledger.is_at_row(self, top: Int) -> Bool {
  every row in 0..@height {
    every column in 0..@width { @is_computed(row, column) == (row < top) }
  }
}

internal spec fn Ledger.with_wave(self, place: Place, cells: [T]) -> Ledger<T> {
  opaque

  claim result.follows(self)
  claim every row in 0..@height {
    every column in 0..@width {
      result.is_computed(row, column)
        == (@is_computed(row, column) or place.has(cells.size, row, column))
    }
  }

  Ledger { ..self, waves: @waves + [Entry { place, cells }] }
}
