// Computes a table in bands of rows from the top, each band in tiles from the left, and each tile
// a wave at a time.
//
// The usual stencils are handed to ring_sweep.stet. The sweep here is slower, but suits any.
import cpu/simd512
import ./edges { Edges, Goal }
import ./history as histories { History }
import ./input { Feeds, Input }
import ./kept { KeptRows }
import ./ledger { Ledger }
import ./patch { Patch, Position, Side, span }
import ./proofs/progress
import ./ring
import ./ring_sweep
import ./skewed
import ./slant { Offset, Slant, is_valid }
import ./transpose { side }
import ./wave { Wave }

// A tile is meant to fit in a cache, so this is far more than any tiling needs.
pub type TileSide = Int where 1 <= it <= 1 << 14

// The rows in a band, and the waves in a tile. They change only the speed. A ring's band has
// tall_rows if nothing has to be transposed. A corridor's tile has just corridor_steps waves, since
// a longer one would have more cells that aren't in the corridor.
pub data Tiling { rows: TileSide, steps: TileSide, tall_rows: TileSide, corridor_steps: TileSide }

// Tall bands spread each wave's overhead, and wide tiles read and write rows in long runs. Three
// waves of tall_rows fit the first cache. This was the best balance in bench/.
pub const usual_tiling: Tiling = Tiling {
  rows: 192,
  steps: 384,
  tall_rows: 1536,
  corridor_steps: 32,
}

pub data Job { offsets: [Offset], slant: Slant, height: Side, width: Side, tiling: Tiling }

internal fn Job.last_cell(self) -> Goal {
  Goal { row: @height - 1, column: @width - 1, height: @height, width: @width }
}

// The rows below a cell are left out unless cells read lower rows, and the columns right of it
// unless they read to the right. It's never too narrow for a ring, if the whole table has one.
internal fn Job.goal_at(self, row: Position, column: Position) -> Goal {
  proved require row < @height and column < @width
  claim result.row == row and result.column == column and @reaches(result)

  height = if @offsets.any(offset => offset.rows > 0) { @height } else { row + 1 }
  var width = if @offsets.any(offset => offset.columns > 0) { @width } else { column + 1 }
  if ring.reach_of(@offsets, @slant, @width) is some(reach) {
    width = max(width, reach.least_width(@slant))
  }

  Goal { row, column, height, width }
}

// Whether a goal's part of the table has its cell, and all that the part's cells read.
internal spec fn Job.reaches(self, goal: Goal) -> Bool {
  goal.row < goal.height <= @height
    and goal.column < goal.width <= @width
    and goal.height
      == (if @offsets.any(offset => offset.rows > 0) { @height } else { goal.row + 1 })
    and (goal.width == @width or every offset in @offsets { offset.columns <= 0 })
}

// Whether a ledger is a new one for this job and goal, and the slant and the inputs suit them.
internal spec fn Job.starts<T, I>(self, goal: Goal, ledger: Ledger<T>, inputs: [Input<I>]) -> Bool {
  ledger.is_for(@offsets, @height, @width, goal)
    and @reaches(goal)
    and ledger.is_at_row(0)
    and is_valid(@slant, @offsets)
    and every given in inputs { given.fits(@height, @width) }
}

// A band can't wait for the one after it, so a table whose cells read lower rows is a single band.
//
// Otherwise a long reach to the left gets shorter bands, down to one block. Each of a band's rows
// keeps the cells in that reach, and together they should be a tile or a small part of the table.
fn Job.band_rows(self) -> Side {
  if @offsets.any(offset => offset.rows > 0) { return @height }

  tallest = min(@tiling.rows, @height)
  var reach: Side = 1
  for offset in @offsets {
    if not offset.is_distant(tallest, @width) { reach = max(reach, -Int(offset.columns)) }
  }

  affordable = max(@tiling.rows * @tiling.steps, @height.saturating_mul(@width) / 32)
  min(tallest, affordable.ceil_div(reach).round_up(side))
}

// A band that's taller than the tiling asks for gets narrower tiles, down to one block, to save
// memory. So does a small table, which would otherwise take longer to make its buffers than its
// cells, and so does a sweep that holds several tiles at once.
pub fn Job.tile_steps(self, band_rows: Side, tiles: Size = 1) -> TileSide {
  area = (@tiling.rows * @tiling.steps).ceil_div(max(tiles, 1))
  affordable = area.ceil_div(band_rows).round_up(side)
  proportionate = max(@width / 4, 4 * side).round_up(side)
  whole_band = patch.band(@slant, band_rows, @width).steps.end
  min(min(@tiling.steps, affordable), min(proportionate, whole_band))
}

// The general sweep's bands and tiles, and the width that its history is laid out for.
data Cut { band_rows: Side, tile_steps: TileSide, widest: Side }

spec fn Job.can_cut(self, cut: Cut, goal: Goal) -> Bool {
  goal.width <= cut.widest
    and (cut.band_rows >= goal.height or every offset in @offsets { offset.rows <= 0 })
}

fn Job.cut(self) -> Cut {
  claim result.widest == @width
  claim result.band_rows == @height or every offset in @offsets { offset.rows <= 0 }

  band_rows = @band_rows()
  distant = @offsets.count(offset => offset.is_distant(band_rows, @width))
  Cut { band_rows, tile_steps: @tile_steps(band_rows, tiles: distant), widest: @width }
}

// A goal's part is cut as a table of its own if that saves over a few tiles, as it does when a long
// offset reaches out of it. Otherwise the whole table's cut tends to be faster. It can also take
// far less, since each distant offset has a tile of its own, and taller bands keep more rows.
fn Job.cut_for<I>(self, goal: Goal, inputs: [Input<I>]) -> Cut {
  claim if @reaches(goal) { @can_cut(result, goal) }

  whole = @cut()
  if goal.height == @height and goal.width == @width { return whole }

  excess = @items_for(whole, goal, inputs) - 4 * @tiling.rows * @tiling.steps
  if excess <= 0 { return whole }
  part = Job { ..self, height: goal.height, width: goal.width }.cut()
  if @items_for(part, goal, inputs) < excess { part } else { whole }
}

// About how many items the buffers for a goal's edges take, of those that depend on the cut.
fn Job.items_for<I>(self, cut: Cut, goal: Goal, inputs: [Input<I>]) -> i128 {
  Cut { band_rows, tile_steps, widest } = cut
  rows = kept.rows_for(@rows_read_above(goal, band_rows), goal.height, band_rows)
  input_tiles = inputs.count(each => each.needs_tiles(@slant))
  histories.items_for(@offsets, @slant, band_rows, widest, tile_steps)
    + i128(rows) * goal.width
    + i128(input_tiles) * skewed.pitch_for(band_rows) * tile_steps
}

// Any value of the cells' type, to fill new buffers with. It's given the first cell, whose
// neighbors are all outside, so this asks for nothing that the caller doesn't expect, if there's an
// offset.
internal fn Job.blank<T: Plain>(
  self,
  row: Position,
  column: Position,
  outside: fn(Int, Int) -> T,
) -> T {
  if @offsets.first() is some(offset) {
    outside(row + offset.rows, column + offset.columns)
  } else {
    outside(-1, -1)
  }
}

internal fn Job.table<T: Plain, I: Plain, E>(
  self,
  inputs: [Input<I>],
  outside: fn(Int, Int) -> T,
  calculate: fn(Wave<T, I>, edit [T]) fails E,
  edit ledger: ProofOnly<Ledger<T>>,
) -> List<T> fails E {
  proved require @starts(@last_cell(), ledger, inputs)
  claim if succeeds { ledger.follows(old ledger) and ledger.is_at_row(@height) }
  claim if succeeds { ledger.is_table(result) }

  // The ledger has no inputs, so this is what ties the ones in each wave to the caller's.
  claim before Feeds<I>.new(given, _, _, _) { identical(given, inputs) }

  blank = @blank(0, 0, outside)
  if ring.reach_of(@offsets, @slant, @width) is some(reach) {
    return ring_sweep.table(self, reach, inputs, blank, outside, calculate, edit ledger)
  }

  cut = @cut()
  var rows = kept.all(@height, @width, cut.band_rows, blank)
  var no_edges: Edges<T>? = none
  @run(@last_cell(), cut, inputs, blank, edit rows, edit no_edges, outside, calculate, edit ledger)
  proof kept.all_rows_make_table(rows, ledger)
  take rows.cells
}

internal fn Job.edges<T: Plain, I: Plain, E>(
  self,
  goal: Goal,
  inputs: [Input<I>],
  outside: fn(Int, Int) -> T,
  calculate: fn(Wave<T, I>, edit [T]) fails E,
  edit ledger: ProofOnly<Ledger<T>>,
) -> Edges<T> fails E {
  proved require @starts(goal, ledger, inputs) and ledger.leaves_out_no_neighbor()
  claim if succeeds { ledger.follows(old ledger) and ledger.is_at_row(goal.height) }
  claim if succeeds { result.are_in(ledger, goal) }
  claim before Feeds<I>.new(given, _, _, _) { identical(given, inputs) }

  blank = @blank(0, 0, outside)
  if ring.reach_of(@offsets, @slant, goal.width) is some(reach) {
    return ring_sweep.edges(self, goal, reach, inputs, blank, outside, calculate, edit ledger)
  }

  cut = @cut_for(goal, inputs)
  above = @rows_read_above(goal, cut.band_rows)
  var rows = kept.latest(above, goal.height, goal.width, cut.band_rows, blank)
  var edges: Edges<T>? = Edges {
    bottom: List.filled(goal.column + 1, blank),
    right: List.filled(goal.row + 1, blank),
  }

  @run(goal, cut, inputs, blank, edit rows, edit edges, outside, calculate, edit ledger)
  edges else never
}

// How many of the rows above a band its cells may read, in a goal's part of the table.
fn Job.rows_read_above(self, goal: Goal, band_rows: Side) -> Position {
  claim band_rows >= goal.height or every offset in @offsets {
    offset.is_distant(goal.height, goal.width) or -Int(offset.rows) <= result
  }

  if band_rows >= goal.height { return 0 }
  var count: Position = 0
  for offset in @offsets {
    if not offset.is_distant(goal.height, goal.width) { count = max(count, -Int(offset.rows)) }
  }

  count
}

// Computes the goal's part of the table, and stores each cell that's in one of the kept rows, or on
// an edge that's wanted.
fn Job.run<T: Plain, I: Plain, E>(
  self,
  goal: Goal,
  cut: Cut,
  inputs: [Input<I>],
  blank: T,
  edit rows: KeptRows<T>,
  edit edges: Edges<T>?,
  outside: fn(Int, Int) -> T,
  calculate: fn(Wave<T, I>, edit [T]) fails E,
  edit ledger: ProofOnly<Ledger<T>>,
) fails E {
  proved require @starts(goal, ledger, inputs) and @can_cut(cut, goal)
  proved require rows.suits(ledger, cut.band_rows)
  proved require edges is none
    or (edges is some(wanted) and wanted.are_at(ledger, goal, 0, 0, 0, 0))
  claim rows.is_like(old rows) and (edges is none) == (old edges is none)
  claim if succeeds { ledger.follows(old ledger) and ledger.is_at_row(goal.height) }
  claim if succeeds and rows.keeps_all(goal.height) { rows.has_rows(ledger, 0, goal.height) }
  claim if succeeds and edges is some(wanted) { wanted.are_in(ledger, goal) }

  Cut { band_rows, tile_steps, widest } = cut
  var history =
    History<T>.new(@offsets, @slant, band_rows, widest, tile_steps, blank, proof_only(goal.width))
  var feeds = Feeds<I>.new(inputs, @slant, band_rows, tile_steps)
  spec (new, room) = (history, feeds.room)
  for top in 0..goal.height by band_rows {
    invariant ledger.follows(old ledger) and ledger.is_at_row(top) and top % band_rows == 0
    invariant history.is_like(new) and identical(feeds.room, room) and feeds.is_laid_out()
    invariant rows.is_like(old rows) and (edges is none) == (old edges is none)
    invariant rows.has_rows(ledger, top - rows.bands * band_rows, min(top, goal.height))
    invariant if edges is some(wanted) { wanted.are_at(ledger, goal, top, 0, 0, 0) }

    band = patch.band(@slant, min(band_rows, goal.height - top), goal.width)
    spec lanes = band.lanes.end
    prove progress.is_tile(ledger, band, top) and band.steps.end == progress.steps_in(band)
    for step in 0..band.steps.end by tile_steps {
      spec reached = min(step, band.steps.end)

      invariant ledger.follows(old ledger) and progress.is_at_step(ledger, band, top, reached)
      invariant history.is_like(new) and identical(feeds.room, room) and feeds.is_laid_out()
      invariant rows.is_like(old rows) and (edges is none) == (old edges is none)
      invariant step == 0
        or (feeds.has_band(top, lanes) and history.first_step <= step - history.depth)
      invariant history.layout(top, lanes)
        .has_waves(history.cells, ledger, step - history.depth, reached)
      invariant rows.has_room_for(ledger, band, top) and rows.is_at(ledger, band, top, reached)
      invariant history.layout(top, lanes).is_for_band(ledger, band)
      invariant if edges is some(wanted) {
        wanted.are_at(ledger, goal, top, lanes, @slant, reached)
      }

      tile = band.during(span(step, step + tile_steps))
      prove progress.is_tile(ledger, tile, top)
      history.advance(band, tile, top, ledger)
      proof kept.neighbors_are_kept(rows, ledger, band, top)
      history.fill_margins(tile, top, @offsets, rows, outside, edit ledger)
      feeds.advance(inputs, @width, tile, top, starts_band: step == 0)
      compute_tile(edit history, feeds, tile, top, calculate, edit ledger)
      rows.store(history.cells, history.waves(), tile, top, ledger)
      if edit edges is some(wanted) {
        wanted.store(history.cells, history.waves(), tile, top, goal, ledger)
      }
    }

    proof kept.band_is_kept(rows, ledger, band, top)
  }
}

// The caller's calculation is inlined here, so `simd` is what gives its loop wide vectors.
simd fn compute_tile<T: Plain, I: Plain, E>(
  edit history: History<T>,
  feeds: Feeds<I>,
  tile: Patch,
  top: Position,
  calculate: fn(Wave<T, I>, edit [T]) fails E,
  edit ledger: ProofOnly<Ledger<T>>,
) fails E {
  spec layout = (old history).layout(top, tile.lanes.end)
  proved require layout.is_for(ledger, tile) and history.is_at(ledger, tile, top, tile.steps.start)
  proved require progress.is_at_step(ledger, tile, top, tile.steps.start)
  proved require feeds.has_tile(ledger.table_width, tile, top)
  claim ledger.follows(old ledger)
    and history.is_like(old history)
    and history.first_step == old history.first_step
  claim if succeeds {
    progress.is_at_step(ledger, tile, top, tile.steps.end)
      and history.is_at(ledger, tile, top, tile.steps.end)
      and progress.waves_have(history.cells, history.waves(), ledger, tile, top)
  }

  simd512.enable()
  waves = history.waves()
  for step in tile.steps.start..tile.steps.end {
    invariant ledger.follows(old ledger)
      and history.is_like(old history)
      and history.first_step == old history.first_step
    invariant progress.is_at_step(ledger, tile, top, step)

    // No wave has overwritten a cell or a margin that's still to be read.
    invariant history.is_at(ledger, tile, top, step)

    lanes = tile.lanes_at(step)
    if lanes.is_empty() { continue }
    place = wave.Place { top, lane: lanes.start, step, slant: tile.slant }
    (at, size) = (waves.index(step, lanes.start), lanes.size())
    proof {
      progress.wave_is_ready(ledger, tile, place, size)
      input.wave_has_inputs(feeds, ledger.table_width, tile, place, size)
      histories.wave_has_neighbors(layout, history.cells, ledger, tile, place, size)
    }

    spec (before, earlier) = (history.cells, ledger)
    wave.compute(
      edit history.cells,
      at,
      size,
      place,
      history.distances,
      feeds,
      calculate,
      edit ledger,
    )
    proof histories.wave_is_kept(layout, before, earlier, history.cells, ledger, tile, place, size)
  }
}
