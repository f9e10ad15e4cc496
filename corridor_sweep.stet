// Computes a corridor a whole slanted line at a time, so that any offsets suit it.
//
// Neither end of its rows ever moves left, so a line's cells are in consecutive rows, and make one
// wave. The inputs are laid out for a tile of a few steps, as a band of the rows that those cross.
part proofs/corridor_sweep

import cpu/simd512
import ./corridor as corridors { Corridor }
import ./corridor_cells { CorridorCells }
import ./corridor_edges { CorridorEdges }
import ./input { Feeds, Input }
import ./ledger { Ledger }
import ./patch { Patch, Position, Span, span }
import ./recent { Recent }
import ./slant { is_valid }
import ./staged { Staged }
import ./sweep { Job }
import ./wave { Place, Wave }

type Wanted<T> = cells(CorridorCells<T>) | edges(CorridorEdges<T>)

internal fn cells<T: Plain, I: Plain, E>(
  job: Job,
  corridor: Corridor,
  inputs: [Input<I>],
  outside: fn(Int, Int) -> T,
  calculate: fn(Wave<T, I>, edit [T]) fails E,
  edit ledger: ProofOnly<Ledger<T>>,
) -> CorridorCells<T> fails E {
  proved require starts(job, corridor, ledger, inputs)
  claim if succeeds { ledger.follows(old ledger) and ledger.is_complete() }
  claim if succeeds { result.are_in(ledger) }

  // The ledger has no inputs, so this is what ties the ones in each wave to the caller's.
  claim before Feeds<I>.new(given, _, _, _) { identical(given, inputs) }

  blank = blank_for(job, corridor, outside)
  var wanted: Wanted<T> = :cells(CorridorCells<T>.new(corridor))
  run(job, corridor, inputs, blank, edit wanted, outside, calculate, edit ledger)
  :cells(computed) = take wanted else never
  computed
}

internal fn edges<T: Plain, I: Plain, E>(
  job: Job,
  corridor: Corridor,
  inputs: [Input<I>],
  outside: fn(Int, Int) -> T,
  calculate: fn(Wave<T, I>, edit [T]) fails E,
  edit ledger: ProofOnly<Ledger<T>>,
) -> CorridorEdges<T> fails E {
  proved require starts(job, corridor, ledger, inputs)
  claim if succeeds { ledger.follows(old ledger) and ledger.is_complete() }
  claim if succeeds { result.are_in(ledger) }
  claim before Feeds<I>.new(given, _, _, _) { identical(given, inputs) }

  blank = blank_for(job, corridor, outside)
  var wanted: Wanted<T> = :edges(corridor_edges.blank_for(corridor, blank))
  run(job, corridor, inputs, blank, edit wanted, outside, calculate, edit ledger)
  :edges(computed) = take wanted else never
  computed
}

fn blank_for<T: Plain>(job: Job, corridor: Corridor, outside: fn(Int, Int) -> T) -> T {
  job.blank(corridor.rows.start, corridor.columns_in(corridor.rows.start).start, outside)
}

// Computes every cell, and stores those that are wanted. The caller's calculation is inlined here,
// so `simd` is what gives its loop wide vectors.
simd fn run<T: Plain, I: Plain, E>(
  job: Job,
  corridor: Corridor,
  inputs: [Input<I>],
  blank: T,
  edit wanted: Wanted<T>,
  outside: fn(Int, Int) -> T,
  calculate: fn(Wave<T, I>, edit [T]) fails E,
  edit ledger: ProofOnly<Ledger<T>>,
) fails E {
  proved require starts(job, corridor, ledger, inputs) and wanted.is_at(ledger, 0, 0, job.slant)
  claim if succeeds {
    ledger.follows(old ledger) and ledger.is_complete() and wanted.is_in(ledger)
  }

  simd512.enable()
  (slant, tile_steps) = (job.slant, min(job.tiling.corridor_steps, job.width))
  tallest = corridor.most_rows_in(tile_steps, slant)
  var recent = Recent<T>.new(job.offsets, slant, corridor, tallest, blank)
  var feeds = Feeds<I>.new(inputs, slant, tallest, tile_steps)
  var staged = Staged<T>.new(tallest, if wanted is :cells(_) { tile_steps } else { 0 }, blank)
  var rows = corridor.before_first_row(), next_step = 0
  end_step = corridor.steps_in(corridor.rows.end - 1, slant).end
  spec (new, room) = (recent, feeds.room)
  while next_step < end_step {
    invariant ledger.follows(old ledger)
      and next_step >= 0
      and corridor.is_front(rows, next_step - 1, slant)
    invariant identical(feeds.room, room) and feeds.is_laid_out()

    // Between tiles, just the cells of earlier steps have been computed, kept and stored.
    invariant is_at(ledger, recent, next_step, slant)
      and wanted.is_at(ledger, next_step, next_step, slant)

    // A gap before the first row that's left is skipped.
    top: Position = rows.start
    first_step = max(next_step, corridor.steps_in(top, slant).start)
    proof gap_is_before_row(corridor, rows, next_step, slant)
    proof gap_is_skipped(corridor, ledger, recent, wanted, next_step, next_step, first_step, slant)
    next_step = first_step + tile_steps
    lanes = span(0, corridor.rows_at(next_step - 1, slant, rows).end - top)
    steps = span(first_step - slant * top, next_step - slant * top)
    tile = Patch { slant, lanes, columns: span(0, job.width), steps }
    proof tile_covers_steps(corridor, tile, top)
    feeds.advance(inputs, job.width, tile, top, starts_band: true)
    for step in first_step..next_step {
      invariant ledger.follows(old ledger) and top <= rows.start
      invariant corridor.has_passed(rows, step, slant)
        and (step == first_step or corridor.is_front(rows, step - 1, slant))
      invariant is_at(ledger, recent, step, slant) and wanted.is_at(ledger, first_step, step, slant)
      invariant staged.has_room_for(tallest)
        and (wanted is :edges(_) or staged.is_at(ledger, tile, top, step - slant * top))

      rows = corridor.rows_at(step, slant, rows)
      proof if rows.is_empty() {
        gap_is_skipped(corridor, ledger, recent, wanted, first_step, step, step + 1, slant)
      }

      if rows.is_empty() { continue }
      place = Place { top, lane: rows.start - top, step: step - slant * top, slant }
      proof wave_is_in_tile(corridor, tile, place, rows.size())
      proof input.wave_has_inputs(feeds, job.width, tile, place, rows.size())
      at = recent.compute(place, rows.size(), job.offsets, feeds, outside, calculate, edit ledger)
      computed = recent.cells[at..][..rows.size()]
      match edit wanted {
        :cells(_) => staged.add(tile, place, computed, ledger)
        :edges(both) => both.store(corridor, place, computed, ledger)
      }
    }

    if edit wanted is :cells(all) {
      in_rows = staged.transpose(tile, top, ledger)
      all.store(staged.rows, in_rows, tile, top, ledger)
    }
  }

  proof all_steps_are_done(corridor, ledger, wanted, next_step, slant)
}
