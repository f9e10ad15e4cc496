// A corridor's latest waves, and the buffer in which the next one is computed.
//
// A wave's neighbors at one offset are consecutive rows of one earlier step. That step's wave has a
// run of them, and those before and after the run aren't in the corridor. Since the runs shift from
// wave to wave, each offset's neighbors are gathered into a slice of their own.
import ./corridor { Corridor }
import ./input { Feeds }
import ./ledger { Ledger, ask }
import ./patch { Coordinate, Span, span }
import ./slant { Offset, Slant }
import ./wave { Place, Wave }

// A finished wave, whose step and rows are the whole table's.
data Finished<T> { step: Int, rows: Span, cells: List<T> }

internal type Recent<T> {
  // The wave at a step is at that step modulo this list's size. A step with no cells has none.
  waves: List<Finished<T>>,
  // A wave's neighbors at each offset in turn, and then its own cells.
  buffer: List<T>,
  // For each offset, how many items before a cell its neighbor is.
  distances: List<Size>,
  blank: T,
}

internal fn Recent.new<T: Plain>(
  offsets: [Offset],
  slant: Slant,
  corridor: Corridor,
  blank: T,
) -> Recent<T> {
  var depth: Size = 1
  for offset in offsets {
    if offset.lag(slant) > depth and corridor.is_joined_by(offset) { depth = offset.lag(slant) }
  }

  waves = List.filled(depth, Finished<T> { step: 0, rows: span(0, 0), cells: [] })
  Recent { waves, buffer: [], distances: List.filled(offsets.size, 0), blank }
}

// Has the caller compute a wave, and keeps it in place of the oldest.
internal inline fn Recent.compute<T: Plain, I: Plain, E>(
  edit self,
  place: Place,
  size: Size,
  offsets: [Offset],
  feeds: Feeds<I>,
  outside: fn(Int, Int) -> T,
  calculate: fn(Wave<T, I>, edit [T]) fails E,
  edit ledger: ProofOnly<Ledger<T>>,
) fails E {
  (step, first_row) = (place.step + place.slant * place.top, place.top + place.lane)
  at = offsets.size * size
  @buffer.grow_to(at + size, @blank)
  for number, offset in offsets {
    source_step = step - offset.lag(place.slant)
    source = @waves[source_step.floor_mod(@waves.size)]
    edit neighbors = @buffer[number * size..][..size]
    source.gather(
      source_step,
      first_row + offset.rows,
      place.slant,
      edit neighbors,
      outside,
      edit ledger,
    )
    @distances[number] = at - number * size
  }

  wave.compute(edit @buffer, at, size, place, @distances, feeds, calculate, edit ledger)
  edit kept = @waves[step.floor_mod(@waves.size)]
  (kept.step, kept.rows) = (step, span(first_row, first_row + size))
  kept.cells.clear()
  kept.cells.extend(@buffer[at..at + size])
}

// The cells of the wave that was just computed at this step.
internal inline fn Recent.cells_at(self, step: Int) -> [T] {
  @waves[step.floor_mod(@waves.size)].cells
}

// Writes the values at a step in consecutive rows. If this wave isn't that step's, none of them is
// in the corridor.
inline fn Finished.gather<T: Plain>(
  self,
  step: Int,
  first_row: Int,
  slant: Slant,
  edit values: [T],
  outside: fn(Int, Int) -> T,
  edit ledger: ProofOnly<Ledger<T>>,
) {
  start = (@rows.start - first_row).clamp(0, values.size)
  end = if @step == step { (@rows.end - first_row).clamp(start, values.size) } else { start }
  if start < end {
    values[start..end].copy_from(@cells[first_row + start - @rows.start..][..end - start])
  }

  first_column = step - slant * first_row
  for k in 0..start {
    values[k] = ask(outside, first_row + k, first_column - slant * k, edit ledger)
  }

  for k in end..values.size {
    values[k] = ask(outside, first_row + k, first_column - slant * k, edit ledger)
  }
}
