// Computes a corridor a whole slanted line at a time, so that any offsets suit it.
//
// Neither end of its rows ever moves left, so a line's cells are in consecutive rows, and make one
// wave. The inputs are laid out for a tile of a few steps, as a band of the rows that those cross.
import cpu/simd512
import ./corridor { Corridor }
import ./corridor_cells { CorridorCells }
import ./corridor_edges { CorridorEdges }
import ./input { Feeds, Input }
import ./ledger { Ledger }
import ./patch { Patch, Position, span }
import ./recent { Recent }
import ./sweep { Job }
import ./wave { Place, Wave }

type Wanted<T> = cells(CorridorCells<T>) | edges(CorridorEdges<T>)

internal fn cells<T: Plain, I: Plain, E>(
  job: Job,
  corridor: Corridor,
  inputs: [Input<I>],
  outside: fn(Int, Int) -> T,
  calculate: fn(Wave<T, I>, edit [T]) fails E,
  edit ledger: ProofOnly<Ledger<T>>,
) -> CorridorCells<T> fails E {
  blank = blank_for(job, corridor, outside)
  var wanted: Wanted<T> = :cells(CorridorCells<T>.new(corridor))
  run(job, corridor, inputs, blank, edit wanted, outside, calculate, edit ledger)
  :cells(computed) = take wanted else never
  computed
}

internal fn edges<T: Plain, I: Plain, E>(
  job: Job,
  corridor: Corridor,
  inputs: [Input<I>],
  outside: fn(Int, Int) -> T,
  calculate: fn(Wave<T, I>, edit [T]) fails E,
  edit ledger: ProofOnly<Ledger<T>>,
) -> CorridorEdges<T> fails E {
  blank = blank_for(job, corridor, outside)
  var wanted: Wanted<T> = :edges(corridor_edges.blank_for(corridor, blank))
  run(job, corridor, inputs, blank, edit wanted, outside, calculate, edit ledger)
  :edges(computed) = take wanted else never
  computed
}

fn blank_for<T: Plain>(job: Job, corridor: Corridor, outside: fn(Int, Int) -> T) -> T {
  job.blank(corridor.rows.start, corridor.columns_in(corridor.rows.start).start, outside)
}

// Computes every cell, and stores those that are wanted. The caller's calculation is inlined here,
// so `simd` is what gives its loop wide vectors.
simd fn run<T: Plain, I: Plain, E>(
  job: Job,
  corridor: Corridor,
  inputs: [Input<I>],
  blank: T,
  edit wanted: Wanted<T>,
  outside: fn(Int, Int) -> T,
  calculate: fn(Wave<T, I>, edit [T]) fails E,
  edit ledger: ProofOnly<Ledger<T>>,
) fails E {
  simd512.enable()
  (slant, tile_steps) = (job.slant, min(job.tiling.corridor_steps, job.width))
  tallest = corridor.most_rows_in(tile_steps, slant)
  var recent = Recent<T>.new(job.offsets, slant, corridor, tallest, blank)
  var feeds = Feeds<I>.new(inputs, slant, tallest, tile_steps)
  var rows = corridor.before_first_row(), next_step = 0
  end_step = corridor.steps_in(corridor.rows.end - 1, slant).end
  while next_step < end_step {
    // A gap before the first row that's left is skipped.
    top: Position = rows.start
    first_step = max(next_step, corridor.steps_in(top, slant).start)
    next_step = first_step + tile_steps
    lanes = span(0, corridor.rows_at(next_step - 1, slant, rows).end - top)
    steps = span(first_step - slant * top, next_step - slant * top)
    tile = Patch { slant, lanes, columns: span(0, job.width), steps }
    feeds.advance(inputs, tile, top, starts_band: true)
    for step in first_step..next_step {
      rows = corridor.rows_at(step, slant, rows)
      if rows.is_empty() { continue }
      place = Place { top, lane: rows.start - top, step: step - slant * top, slant }
      at = recent.compute(place, rows.size(), job.offsets, feeds, outside, calculate, edit ledger)
      computed = recent.cells[at..][..rows.size()]
      match edit wanted {
        :cells(all) => all.store(place, computed)
        :edges(both) => both.store(corridor, place, computed)
      }
    }
  }
}
