// A corridor's latest waves, in a ring.
//
// A wave's neighbors at one offset are consecutive rows of one earlier step. That step's wave has
// some of them, and those before and after it aren't in the corridor. They're written beside it, so
// nothing has to be copied unless they would stick out of its slot.
part proofs/recent

import ./corridor { Corridor }
import ./input { Feeds }
import ./ledger { Ledger, ask }
import ./patch { Coordinate, Side }
import ./slant { Offset, Slant, column_at, is_valid, step_of }
import ./wave { Place, Wave, differ_only_in }

// Some consecutive rows at one of the whole table's steps, and where their values start.
data Run { step: Coordinate, first_row: Coordinate, size: Size, at: Size }

const no_run = Run { step: 0, first_row: 0, size: 0, at: 0 }

internal type Recent<T> {
  // Slots of `pitch` items: one for each wave, and then a spare one for each offset's neighbors.
  internal readonly cells: List<T>,
  pitch: Size,
  // A wave's slot is its step modulo this list's size. A step with no cells leaves its slot alone.
  waves: List<Run>,
  // For each offset, how many items before a cell its neighbor is.
  distances: List<Size>,
}

// The room on each side of the longest wave. It's enough for neighbors this many rows away.
const margin = 4

internal fn Recent.new<T: Plain>(
  offsets: [Offset],
  slant: Slant,
  corridor: Corridor,
  longest: Side,
  blank: T,
) -> Recent<T> {
  claim result.is_sound() and result.has_room_for(longest) and result.is_empty()
  claim result.reaches(offsets, slant, corridor)

  var depth: Size = 0
  for offset in offsets {
    if offset.lag(slant) > depth and corridor.is_joined_by(offset) { depth = offset.lag(slant) }
  }

  pitch = longest + 2 * margin
  Recent {
    cells: List.filled((depth + 1 + offsets.size) * pitch, blank),
    pitch,
    waves: List.filled(depth + 1, no_run),
    distances: List.filled(offsets.size, 0),
  }
}

// Has the caller compute a wave in place of the oldest, and returns where its cells start.
internal inline fn Recent.compute<T: Plain, I: Plain, E>(
  edit self,
  place: Place,
  size: Side,
  offsets: [Offset],
  feeds: Feeds<I>,
  outside: fn(Int, Int) -> T,
  calculate: fn(Wave<T, I>, edit [T]) fails E,
  edit ledger: ProofOnly<Ledger<T>>,
) -> Size fails E {
  spec whole_step = place.step + place.slant * place.top
  proved require @is_sound() and @has_room_for(size) and whole_step >= 0
  proved require is_valid(place.slant, offsets)
  proved require ledger.corridor is some(corridor)
    and ledger.is_for_corridor(offsets, corridor)
    and @reaches(offsets, place.slant, corridor)
    and corridor.has_wave(whole_step, place.slant, place.row(0), size)
  proved require ledger.is_at_step(whole_step, place.slant)
    and @is_at(ledger, whole_step, place.slant)
  proved require feeds.has_wave(place, size, ledger.table_width)
  claim ledger.follows(old ledger) and @is_like(old self)
  claim if succeeds {
    @is_sound()
      and ledger.is_at_step(whole_step + 1, place.slant)
      and @is_at(ledger, whole_step + 1, place.slant)
  }

  claim if succeeds {
    every k in 0..size {
      ledger.is_at(@cells, result + k, place.row(k), place.column(k))
    }
  }

  step = place.step + place.slant * place.top
  slot = step % @waves.size
  run = Run { step, first_row: place.top + place.lane, size, at: slot * @pitch + margin }
  spec var placed: List<Run> = []
  for number, offset in offsets {
    invariant has_runs(@cells, ledger, @waves, place.slant)
      and has_runs(@cells, ledger, placed, place.slant)
    invariant placed.size == number and every done, each in placed {
      each.is_beside(run, offsets[done], place.slant)
        and each.is_placed(@waves, @pitch, done, slot)
        and @distances[done] == distance_between(each, run, @cells.size)
    }

    source = @wave_before(step, slot, offset.lag(place.slant))
    neighbors = @neighbors_of(run, number, offset, place.slant, source)
    proof source_has_neighbors(old self, old ledger, run, offset, place.slant, source, neighbors)
    spec (before, earlier) = (@cells, ledger)
    neighbors.fill(source, place.slant, edit @cells, outside, edit ledger)
    proof {
      neighbors_agree(@waves, @pitch, slot, placed, neighbors)
      runs_are_kept(@waves, neighbors, before, earlier, @cells, ledger, place.slant)
      runs_are_kept(placed, neighbors, before, earlier, @cells, ledger, place.slant)
    }

    spec placed = placed + [neighbors]
    behind = run.at - neighbors.at
    @distances[number] = if behind > 0 { behind } else { behind + @cells.size }
  }

  proof wave_is_ready(ledger, place, run)
  prove every number, offset in offsets {
    wave.has_neighbors(ledger, @cells, run.at, size, place, offset, @distances[number])
  } by {
    run_is_neighbors(@cells, ledger, place, run, offset, placed[number])
  }

  spec (before, earlier) = (self, ledger)
  wave.compute(edit @cells, run.at, size, place, @distances, feeds, calculate, edit ledger)
  @waves[slot] = run
  proof wave_is_entered(earlier, ledger, @cells, place, run)
  proof wave_is_kept(before, earlier, self, ledger, run, place.slant)
  run.at
}

// The wave that's `lag` steps before the one in this slot, if it has cells and is kept.
inline fn Recent.wave_before(self, step: Int, slot: Size, lag: Int) -> Run {
  proved require slot == slot_of(step, @waves.size) and lag > 0
  claim result.size == 0 or (0 < lag < @waves.size and result.step == step - lag)
  claim result.size == 0 or identical(result, @waves[slot_of(step - lag, @waves.size)])
  claim result.size == 0 or slot_of(step - lag, @waves.size) != slot
  claim if lag < @waves.size and @waves[slot_of(step - lag, @waves.size)].step == step - lag {
    identical(result, @waves[slot_of(step - lag, @waves.size)])
  }

  if lag >= @waves.size { return no_run }
  kept = @waves[if lag <= slot { slot - lag } else { slot - lag + @waves.size }]
  if kept.step == step - lag { kept } else { no_run }
}

// A wave's neighbors at the offset with this number. `source` is the wave at their step.
inline fn Recent.neighbors_of(
  self,
  run: Run,
  number: Size,
  offset: Offset,
  slant: Slant,
  source: Run,
) -> Run {
  first_row = run.first_row + offset.rows
  shift = first_row - source.first_row
  fits = source.size > 0 and -margin <= shift and shift + run.size <= @pitch - margin
  at = if fits { source.at + shift } else { (@waves.size + number) * @pitch }
  Run { step: run.step - offset.lag(slant), first_row, size: run.size, at }
}

// Writes a run's values. Those that the wave at its step doesn't have aren't in the corridor.
inline fn Run.fill<T: Plain>(
  self,
  source: Run,
  slant: Slant,
  edit cells: [T],
  outside: fn(Int, Int) -> T,
  edit ledger: ProofOnly<Ledger<T>>,
) {
  proved require source.is_in(cells, ledger, slant) and source.is_source_of(self, ledger, slant)
  claim ledger.only_asked_since(old ledger) and differ_only_in(old cells, cells, @at, @size)
  claim @is_in(cells, ledger, slant)

  shift = @first_row - source.first_row
  start = (-shift).clamp(0, @size)
  end = (source.size - shift).clamp(start, @size)
  if @at != source.at + shift and start < end {
    cells.copy_items(source.at + shift + start, @at + start, end - start)
  }

  // There's seldom more than one to ask for. Two `for` loops would be vectorized, and slower.
  var k = if start == 0 { end } else { 0 }
  while k < @size {
    invariant 0 <= k <= @size and not (start <= k < end)
    invariant ledger.only_asked_since(old ledger) and differ_only_in(old cells, cells, @at, @size)

    // The rows so far have their values, and so do the source's.
    invariant every row in @first_row..@first_row + @size {
      if row < @first_row + k or source.has_row(row) { @has_value(cells, ledger, row, slant) }
    }

    row = @first_row + k
    cells[@at + k] = ask(outside, row, @step - slant * row, edit ledger)
    k = if k + 1 == start { end } else { k + 1 }
  }
}
