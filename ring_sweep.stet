// Computes a table or its edges in a ring, a band at a time, and each band a tile at a time.
import parallel
import ./edges { Edges, Goal }
import ./input { Feeds, Input }
import ./ledger { Ledger }
import ./patch { span }
import ./proofs/move { grid }
import ./proofs/progress
import ./ring { Reach, Ring }
import ./skewed
import ./sweep { Job }
import ./transpose { Rows, side }
import ./wave { Wave }

internal fn table<T: Plain, I: Plain, E>(
  job: Job,
  reach: Reach,
  inputs: [Input<I>],
  blank: T,
  outside: fn(Int, Int) -> T,
  calculate: fn(Wave<T, I>, edit [T]) fails E,
  edit ledger: ProofOnly<Ledger<T>>,
) -> List<T> fails E {
  proved require job.starts(job.last_cell(), ledger, inputs)
  proved require reach.suits(job.offsets, job.slant, job.width)
  claim if succeeds { ledger.follows(old ledger) and ledger.is_at_row(job.height) }
  claim if succeeds { ledger.is_table(result) }

  size = job.height * job.width
  var cells = new_table(size, blank)
  band_rows = rows_with_tiles(job)

  // The ring holds exactly one tile, so that a tile's waves are evenly spaced.
  tile_steps = max(job.tile_steps(band_rows), reach.waves(job.slant))
  var waves =
    Ring<T>.new(job.offsets, reach, job.slant, band_rows, job.width, job.width, tile_steps, blank)
  spec new = waves
  var feeds = Feeds<I>.new(inputs, job.slant, band_rows, tile_steps)
  for top in 0..job.height by band_rows {
    invariant min(top, job.height) * job.width <= cells.size <= size
    invariant progress.has_rows(cells, ledger, min(top, job.height))
    invariant ledger.follows(old ledger) and ledger.is_at_row(top)
    invariant waves.is_like(new)
      and (top == 0
        or ring.has_row(waves.border.items(), ledger, min(top, job.height) - 1, job.width))

    band = patch.band(job.slant, min(band_rows, job.height - top), job.width)
    spec at_top = ledger
    waves.start_band(band, top, outside, edit ledger)

    // Rows that are made just before they're stored stay in the cache. A block may jut out of them.
    cells.grow_to(min((top + band_rows) * job.width + side, size), blank)
    place = Rows { start: top * job.width, stride: job.width }
    spec grown = cells.size
    for step in 0..band.steps.end by tile_steps {
      invariant step == 0 or feeds.has_band(top, band.lanes.end)
      invariant cells.size == grown and progress.has_rows(cells, ledger, top)
      invariant progress.rows_have(cells, grid(place), ledger, band, top, step)
      invariant ledger.follows(at_top) and waves.is_like(new)
      invariant waves.is_at(ledger, band, top, min(step, band.steps.end))
      invariant progress.is_at_step(ledger, band, top, min(step, band.steps.end))

      tile = band.during(span(step, step + tile_steps))
      feeds.advance(inputs, job.width, tile, top, starts_band: step == 0)
      waves.compute(tile, top, feeds, calculate, edit ledger)

      spec before = cells
      in_ring = waves.waves_of(tile, top, ledger)
      skewed.store(tile, waves.cells, in_ring, edit cells, place)
      proof progress.store_adds_tile(ledger, top, tile, waves.cells, in_ring, before, cells, place)
      proof progress.store_keeps_rows(ledger, top, before, cells)
    }

    proof progress.band_adds_rows(ledger, top, band, cells)
  }

  proof progress.all_rows_make_table(ledger, cells)
  cells
}

// A large table's memory is fresh from the system, and getting it is a third of the whole job. That
// part doesn't call the caller's code, so idle cores can share it.
const large_table = 1 << 23

// Returns a list that has room for a table, and may have all of its cells already.
fn new_table<T: Plain>(size: Size, blank: T) -> List<T> {
  claim result.size <= size

  if size >= large_table { return parallel.filled_by(size, _ => blank) }
  var cells = List<T>()
  cells.reserve_exact(size)
  cells
}

internal fn edges<T: Plain, I: Plain, E>(
  job: Job,
  goal: Goal,
  reach: Reach,
  inputs: [Input<I>],
  blank: T,
  outside: fn(Int, Int) -> T,
  calculate: fn(Wave<T, I>, edit [T]) fails E,
  edit ledger: ProofOnly<Ledger<T>>,
) -> Edges<T> fails E {
  proved require job.starts(goal, ledger, inputs)
  proved require reach.suits(job.offsets, job.slant, goal.width)
  claim if succeeds { ledger.follows(old ledger) and ledger.is_at_row(goal.height) }
  claim if succeeds { result.are_in(ledger, goal) }

  // Only the last column is still in the ring when a band ends. Any other is stored from each tile.
  is_inner = goal.column < goal.width - 1

  // If nothing has to be stored or skewed, a band is one tile.
  has_tiles = is_inner or inputs.any(each => each.needs_tiles(job.slant))
  band_rows = if has_tiles { rows_with_tiles(job) } else { min(job.tiling.tall_rows, job.height) }
  tallest = patch.band(job.slant, band_rows, goal.width)
  var tile_steps = if has_tiles { job.tile_steps(band_rows) } else { tallest.steps.end }
  var capacity = reach.waves(job.slant)
  if is_inner {
    // The ring holds exactly one tile, as it does for a table.
    capacity = max(capacity, tile_steps)
    tile_steps = capacity
  }

  var waves = Ring<T>.new(
    job.offsets,
    reach,
    job.slant,
    band_rows,
    goal.width,
    goal.column + 1,
    capacity,
    blank,
  )
  spec new = waves
  var feeds = Feeds<I>.new(inputs, job.slant, band_rows, tile_steps)
  spec room = feeds.room
  var right = List.filled(goal.height, blank)
  for top in 0..goal.height by band_rows {
    invariant right.size == goal.height
    invariant every row in 0..min(top, goal.height) { ledger.says(row, goal.column, right[row]) }
    invariant ledger.follows(old ledger) and ledger.is_at_row(top)
    invariant identical(feeds.room, room) and feeds.is_laid_out()
    invariant waves.is_like(new)
      and (top == 0
        or ring.has_row(waves.border.items(), ledger, min(top, goal.height) - 1, goal.width))

    band = patch.band(job.slant, min(band_rows, goal.height - top), goal.width)
    spec at_top = ledger
    waves.start_band(band, top, outside, edit ledger)
    edit beside = right[top..][..band.lanes.end]
    for step in 0..band.steps.end by tile_steps {
      invariant identical(feeds.room, room) and feeds.is_laid_out()
      invariant step == 0 or feeds.has_band(top, band.lanes.end)
      invariant ledger.follows(at_top) and waves.is_like(new)
      invariant waves.is_at(ledger, band, top, min(step, band.steps.end))
      invariant progress.is_at_step(ledger, band, top, min(step, band.steps.end))

      // Each tile starts the ring. Without this, some builds' proofs run out of time.
      invariant step % tile_steps == 0 and (not is_inner or waves.capacity == tile_steps)
      invariant not is_inner or ring.has_column(beside, ledger, band, top, goal.column, step)

      tile = band.during(span(step, step + tile_steps))
      feeds.advance(inputs, job.width, tile, top, starts_band: step == 0)
      waves.compute(tile, top, feeds, calculate, edit ledger)
      if is_inner {
        waves.copy_column(tile, goal.column, edit beside, top, ledger)
      }
    }

    if not is_inner { waves.copy_last_column(band, edit beside, top, ledger) }
    prove every lane in 0..band.lanes.end { ledger.says(top + lane, goal.column, beside[lane]) }
    prove every row in 0..top { ledger.says(row, goal.column, right[row]) }
    prove every row in top..top + band.lanes.end { ledger.says(row, goal.column, right[row]) }
  }

  Edges { bottom: (take waves.border).into_edge(goal.column + 1), right }
}

// A narrow table's waves are short in any case, and a taller band has fewer that are shorter still.
fn rows_with_tiles(job: Job) -> ring.Lanes {
  is_narrow = job.width <= job.slant * job.tiling.rows
  min(if is_narrow { 2 * job.tiling.rows } else { job.tiling.rows }, job.height)
}
