// What a corridor's ring holds, and why no write spoils a value that's still to be read.
//
// Two runs in one slot are both lined up with that slot's wave. So they share a place only where
// they have the same cell, and writing that cell's value again does no harm.
part of recent

spec fn slot_of(step: Int, count: Int) -> Int {
  opaque

  claim if count > 0 { 0 <= result < count }

  if count > 0 { step.floor_mod(count) } else { 0 }
}

spec fn slot_start(slot: Int, pitch: Int) -> Int {
  opaque

  claim result == slot * pitch

  slot * pitch
}

proof fn slots_are_apart(slot: Int, later: Int, pitch: Int) {
  about slot_start(slot, pitch), slot_start(later, pitch)

  claim if slot < later and pitch >= 0 {
    slot_start(slot, pitch) + pitch <= slot_start(later, pitch)
  }
}

spec fn Run.has_row(self, row: Int) -> Bool { @first_row <= row < @first_row + @size }

spec fn Run.has_value<T>(self, cells: [T], ledger: Ledger<T>, row: Int, slant: Int) -> Bool {
  ledger.is_at(cells, @at + row - @first_row, row, column_at(row, @step, slant))
}

spec fn Run.is_in<T>(self, cells: [T], ledger: Ledger<T>, slant: Int) -> Bool {
  opaque
  every row in @first_row..@first_row + @size { @has_value(cells, ledger, row, slant) }
}

spec fn has_runs<T>(cells: [T], ledger: Ledger<T>, runs: [Run], slant: Int) -> Bool {
  every run in runs { run.is_in(cells, ledger, slant) }
}

spec fn Run.is_in_slot(self, slot: Int, pitch: Int) -> Bool {
  slot_start(slot, pitch) <= @at and @at + @size <= slot_start(slot, pitch) + pitch
}

spec fn Run.is_lined_up_with(self, other: Run) -> Bool {
  @step == other.step and @at - @first_row == other.at - other.first_row
}

spec fn Run.is_apart_from(self, other: Run) -> Bool {
  @size == 0 or @at + @size <= other.at or other.at + other.size <= @at
}

// Whether two runs have the same cell wherever they share a place.
spec fn Run.agrees_with(self, other: Run) -> Bool {
  @is_apart_from(other) or @is_lined_up_with(other)
}

// Whether a run is another's neighbors at an offset.
spec fn Run.is_beside(self, run: Run, offset: Offset, slant: Int) -> Bool {
  @step == run.step + step_of(offset.rows, offset.columns, slant)
    and @first_row == run.first_row + offset.rows
    and @size == run.size
}

// Whether an offset's neighbors are in its spare slot, or lined up with the wave at their step,
// whose slot isn't the one that's being computed.
spec fn Run.is_placed(self, waves: [Run], pitch: Int, number: Int, current: Int) -> Bool {
  slot = slot_of(@step, waves.size)
  @is_in_slot(waves.size + number, pitch)
    or (slot != current
      and @is_in_slot(slot, pitch)
      and waves.get(slot) is some(kept)
      and @is_lined_up_with(kept))
}

// Whether a wave has each of a run's cells that's in the corridor.
spec fn Run.is_source_of<T>(self, run: Run, ledger: Ledger<T>, slant: Int) -> Bool {
  (@size == 0 or @step == run.step) and every row in run.first_row..run.first_row + run.size {
    if ledger.is_inside(row, column_at(row, run.step, slant)) { @has_row(row) }
  }
}

spec fn distance_between(neighbors: Run, run: Run, buffer_size: Int) -> Int {
  if neighbors.at < run.at { run.at - neighbors.at } else { run.at - neighbors.at + buffer_size }
}

spec fn are_in_slots(waves: [Run], pitch: Int) -> Bool {
  every slot, run in waves {
    run.size == 0 or (run.at == slot_start(slot, pitch) + margin and run.size + 2 * margin <= pitch)
  }
}

internal spec fn Recent.is_sound(self) -> Bool { @waves.size > 0 and are_in_slots(@waves, @pitch) }

internal spec fn Recent.has_room_for(self, size: Int) -> Bool { size + 2 * margin <= @pitch }

internal spec fn Recent.is_empty(self) -> Bool {
  every run in @waves { run.size == 0 }
}

// Whether two rings differ only in what they hold.
internal spec fn Recent.is_like(self, other: Recent<T>) -> Bool {
  @pitch == other.pitch
    and @cells.size == other.cells.size
    and @waves.size == other.waves.size
    and @distances.size == other.distances.size
}

// Whether the ring is long enough for every offset that joins two of the corridor's cells.
internal spec fn Recent.reaches(self, offsets: [Offset], slant: Int, corridor: Corridor) -> Bool {
  @distances.size == offsets.size and every offset in offsets {
    -step_of(offset.rows, offset.columns, slant) < @waves.size
      or corridor.is_never_joined_by(offset)
  }
}

// Whether the ring has all the cells of the steps that the wave at this one may read.
internal spec fn Recent.is_at(self, ledger: Ledger<T>, step: Int, slant: Int) -> Bool {
  has_runs(@cells, ledger, @waves, slant) and every earlier in step - @waves.size + 1..step {
    every row in 0..ledger.height {
      if ledger.is_inside(row, column_at(row, earlier, slant)) {
        kept = @waves[slot_of(earlier, @waves.size)]
        kept.step == earlier and kept.has_row(row)
      }
    }
  }
}

proof fn source_has_neighbors<T>(
  recent: Recent<T>,
  ledger: Ledger<T>,
  run: Run,
  offset: Offset,
  slant: Int,
  source: Run,
  neighbors: Run,
) {
  spec lag = run.step - neighbors.step

  require recent.waves.size > 0, recent.is_at(ledger, run.step, slant)
  require neighbors.is_beside(run, offset, slant), lag > 0
  require ledger.corridor is some(corridor)
    and corridor.has_wave(run.step, slant, run.first_row, run.size)
    and corridor.width == ledger.width
    and (lag < recent.waves.size or corridor.is_never_joined_by(offset))
  require source.size == 0 or source.step == neighbors.step
  require if lag < recent.waves.size
      and recent.waves[slot_of(neighbors.step, recent.waves.size)].step == neighbors.step {
    identical(source, recent.waves[slot_of(neighbors.step, recent.waves.size)])
  }

  claim source.is_source_of(neighbors, ledger, slant)

  if ledger.corridor is some(corridor) {
    prove every row in neighbors.first_row..neighbors.first_row + neighbors.size {
      if ledger.is_inside(row, column_at(row, neighbors.step, slant)) { lag < recent.waves.size }
    }
  }
}

proof fn neighbors_agree(waves: [Run], pitch: Int, current: Int, placed: [Run], neighbors: Run) {
  require waves.size > 0, pitch >= 0, are_in_slots(waves, pitch)
  require every number, each in placed { each.is_placed(waves, pitch, number, current) }
  require neighbors.is_placed(waves, pitch, placed.size, current)
  claim every each in waves { each.agrees_with(neighbors) }
  claim every each in placed { each.agrees_with(neighbors) }
}

proof fn run_is_kept<T>(
  run: Run,
  written: Run,
  before: [T],
  earlier: Ledger<T>,
  cells: [T],
  ledger: Ledger<T>,
  slant: Slant,
) {
  require run.agrees_with(written), run.is_in(before, earlier, slant), ledger.follows(earlier)
  require differ_only_in(before, cells, written.at, written.size),
    written.is_in(cells, ledger, slant)
  claim run.is_in(cells, ledger, slant)
}

proof fn runs_are_kept<T>(
  runs: [Run],
  written: Run,
  before: [T],
  earlier: Ledger<T>,
  cells: [T],
  ledger: Ledger<T>,
  slant: Slant,
) {
  require every run in runs { run.agrees_with(written) }
  require has_runs(before, earlier, runs, slant), ledger.follows(earlier)
  require differ_only_in(before, cells, written.at, written.size),
    written.is_in(cells, ledger, slant)
  claim every run in runs { run.is_in(cells, ledger, slant) }
}

// Whether a run is the wave at a place, and has all of the corridor's cells at its step.
spec fn Run.is_wave<T>(self, ledger: Ledger<T>, place: Place) -> Bool {
  @step == place.step + place.slant * place.top
    and @first_row == place.row(0)
    and ledger.corridor is some(corridor)
    and ledger.is_for_corridor(ledger.offsets, corridor)
    and corridor.has_wave(@step, place.slant, @first_row, @size)
}

proof fn wave_is_inside<T>(ledger: Ledger<T>, place: Place, run: Run) {
  require run.is_wave(ledger, place)
  claim every k in 0..run.size {
    place.column(k) == column_at(place.row(k), run.step, place.slant)
      and ledger.is_inside(place.row(k), place.column(k))
  }
}

proof fn wave_is_ready<T>(ledger: Ledger<T>, place: Place, run: Run) {
  require run.is_wave(ledger, place), is_valid(place.slant, ledger.offsets)
  require ledger.is_at_step(run.step, place.slant)
  claim every k in 0..run.size { ledger.is_ready(place.row(k), place.column(k)) }

  wave_is_inside(ledger, place, run)
}

proof fn run_is_neighbors<T>(
  cells: [T],
  ledger: Ledger<T>,
  place: Place,
  run: Run,
  offset: Offset,
  neighbors: Run,
) {
  spec distance = distance_between(neighbors, run, cells.size)

  require run.step == place.step + place.slant * place.top,
    run.first_row == place.row(0),
    run.size > 0
  require neighbors.is_beside(run, offset, place.slant), neighbors.is_apart_from(run)
  require neighbors.is_in(cells, ledger, place.slant)

  claim wave.has_neighbors(ledger, cells, run.at, run.size, place, offset, distance)
}

proof fn wave_is_entered<T>(
  earlier: Ledger<T>,
  ledger: Ledger<T>,
  cells: [T],
  place: Place,
  run: Run,
) {
  require run.is_wave(earlier, place), earlier.is_at_step(run.step, place.slant)
  require run.at + run.size <= cells.size
  require identical(ledger, earlier.with_wave(place, cells[run.at..run.at + run.size]))
  claim ledger.is_at_step(run.step + 1, place.slant)
  claim every k in 0..run.size {
    ledger.is_at(cells, run.at + k, place.row(k), place.column(k))
  }

  claim run.is_in(cells, ledger, place.slant)

  wave_is_inside(earlier, place, run)
}

proof fn wave_is_kept<T>(
  before: Recent<T>,
  earlier: Ledger<T>,
  recent: Recent<T>,
  ledger: Ledger<T>,
  run: Run,
  slant: Slant,
) {
  spec slot = slot_of(run.step, before.waves.size)

  require before.is_sound(), before.is_at(earlier, run.step, slant), ledger.follows(earlier)
  require recent.is_like(before), identical(recent.waves, before.waves.with_item_at(slot, run))
  require run.at == slot_start(slot, before.pitch) + margin, before.has_room_for(run.size)
  require differ_only_in(before.cells, recent.cells, run.at, run.size),
    run.is_in(recent.cells, ledger, slant)
  require earlier.corridor is some(corridor)
    and corridor.has_wave(run.step, slant, run.first_row, run.size)

  claim recent.is_sound(), recent.is_at(ledger, run.step + 1, slant)

  prove every other, kept in recent.waves { kept.is_in(recent.cells, ledger, slant) } by {
    if other != slot {
      run_is_kept(kept, run, before.cells, earlier, recent.cells, ledger, slant)
    }
  }
}
