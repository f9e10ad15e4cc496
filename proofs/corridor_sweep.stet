// How far a corridor's sweep has got, and why it may skip the steps that it does.
part of corridor_sweep

// Whether a ledger is a new one for a corridor that has cells, and the job and the inputs suit it.
internal spec fn starts<T, I>(
  job: Job,
  corridor: Corridor,
  ledger: Ledger<T>,
  inputs: [Input<I>],
) -> Bool {
  ledger.is_for_corridor(job.offsets, corridor)
    and ledger.is_at_row(0)
    and not corridor.rows.is_empty()
    and job.height == corridor.height
    and job.width == corridor.width
    and is_valid(job.slant, job.offsets)
    and every given in inputs { given.fits(job.height, job.width) }
}

// Whether the cells are stored up to a tile's first step, or the edges up to a step in it.
spec fn Wanted.is_at(self, ledger: Ledger<T>, first_step: Int, step: Int, slant: Int) -> Bool {
  match self {
    :cells(all) => all.are_at(ledger, first_step, slant)
    :edges(both) => both.are_at(ledger, step, slant)
  }
}

spec fn Wanted.is_in(self, ledger: Ledger<T>) -> Bool {
  match self {
    :cells(all) => all.are_in(ledger)
    :edges(both) => both.are_in(ledger)
  }
}

// Whether just the cells before this step have been computed and kept.
spec fn is_at<T>(ledger: Ledger<T>, recent: Recent<T>, step: Int, slant: Int) -> Bool {
  ledger.is_at_step(step, slant) and recent.is_at(ledger, step, slant)
}

// No cell comes before the first row that hasn't ended.
proof fn gap_is_before_row(corridor: Corridor, rows: Span, step: Int, slant: Int) {
  require corridor.is_front(rows, step - 1, slant), slant >= 0, not corridor.rows.is_empty()
  require step < corridor.end_step(corridor.rows.end - 1, slant)
  claim rows.start < corridor.rows.end
  claim corridor.has_gap(step, max(step, corridor.first_step(rows.start, slant)), slant)
}

proof fn gap_is_skipped<T>(
  corridor: Corridor,
  ledger: Ledger<T>,
  recent: Recent<T>,
  wanted: Wanted<T>,
  first_step: Int,
  start: Int,
  end: Int,
  slant: Int,
) {
  require ledger.is_for_corridor(ledger.offsets, corridor),
    start <= end,
    corridor.has_gap(start, end, slant)
  require is_at(ledger, recent, start, slant), wanted.is_at(ledger, first_step, start, slant)
  claim is_at(ledger, recent, end, slant), wanted.is_at(ledger, first_step, end, slant)
  claim if first_step == start { wanted.is_at(ledger, end, end, slant) }

  // Without these steps, only the longer search finds a proof.
  prove ledger.is_at_step(end, slant)

  if wanted is :edges(both) {
    corridor_edges.gap_has_no_edges(both, corridor, ledger, start, end, slant)
  }
}

proof fn tile_covers_steps(corridor: Corridor, tile: Patch, top: Int) {
  spec (start, end) = (tile.steps.start + tile.slant * top, tile.steps.end + tile.slant * top)

  require tile.lanes.start == 0, tile.columns.start == 0, tile.columns.end == corridor.width
  require start <= end, corridor.rows.start <= top < top + tile.lanes.end <= corridor.rows.end
  require every row in corridor.rows.start..top { corridor.end_step(row, tile.slant) <= start }
  require every row in top + tile.lanes.end..corridor.rows.end {
    end <= corridor.first_step(row, tile.slant)
  }

  claim corridor.is_covered_by(tile, top)
}

proof fn wave_is_in_tile(corridor: Corridor, tile: Patch, place: Place, size: Int) {
  require corridor.has_wave(place.step + place.slant * place.top, place.slant, place.row(0), size)
  require tile.slant == place.slant, tile.steps.has(place.step)
  require tile.columns.start == 0, tile.columns.end == corridor.width
  require tile.lanes.start <= place.lane, place.lane + size <= tile.lanes.end
  claim every k in 0..size { tile.has(place.lane + k, place.column(k)) } by {
    corridors.row_is_sound(corridor, place.row(k))
  }
}

proof fn all_steps_are_done<T>(
  corridor: Corridor,
  ledger: Ledger<T>,
  wanted: Wanted<T>,
  step: Int,
  slant: Int,
) {
  require ledger.is_for_corridor(ledger.offsets, corridor), not corridor.rows.is_empty(), slant >= 0
  require step >= corridor.end_step(corridor.rows.end - 1, slant)
  require ledger.is_at_step(step, slant), wanted.is_at(ledger, step, step, slant)
  claim ledger.is_complete() and wanted.is_in(ledger)

  match wanted {
    :cells(all) => corridor_cells.all_are_stored(all, corridor, ledger, step, slant)
    :edges(both) => corridor_edges.both_are_stored(both, corridor, ledger, step, slant)
  }
}
