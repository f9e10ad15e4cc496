// Computes a table in bands of rows from the top, each band in tiles from the left, and each tile
// a wave at a time.
//
// The usual stencils are handed to ring_sweep.stet. The sweep here is slower, but suits any.
import cpu/simd512
import ./history { History }
import ./input { Feeds, Input }
import ./kept { KeptRows }
import ./ledger { Ledger }
import ./patch { Patch, Position, Side, span }
import ./progress
import ./ring
import ./ring_sweep
import ./skewed
import ./slant { Offset, Slant, is_valid }
import ./transpose { Rows, side }
import ./wave { Wave }

// A tile is meant to fit in a cache, so this is far more than any tiling needs.
pub type TileSide = Int where 1 <= it <= 1 << 14

// The rows in a band, and the waves in a tile. They change only the speed. A ring's band has
// tall_rows if nothing has to be transposed.
pub data Tiling { rows: TileSide, steps: TileSide, tall_rows: TileSide }

// Tall bands spread each wave's overhead, and wide tiles read and write rows in long runs. Three
// waves of tall_rows fit the first cache. This was the best balance in bench/.
pub const usual_tiling: Tiling = Tiling { rows: 192, steps: 384, tall_rows: 1536 }

pub data Job { offsets: [Offset], slant: Slant, height: Side, width: Side, tiling: Tiling }

// Whether a ledger is a new one for this job, and its slant and its inputs suit it.
internal spec fn Job.starts<T, I>(self, ledger: Ledger<T>, inputs: [Input<I>]) -> Bool {
  ledger.is_for(@offsets, @height, @width)
    and ledger.is_at_row(0)
    and is_valid(@slant, @offsets)
    and every given in inputs { given.fits(@height, @width) }
}

// A band can't wait for the one after it, so a table whose cells read lower rows is a single band.
fn Job.band_rows(self) -> Side {
  if @offsets.any(offset => offset.rows > 0) { @height } else { min(@tiling.rows, @height) }
}

// A band that's taller than the tiling asks for gets narrower tiles, down to one block, to save
// memory. So does a small table, which would otherwise take longer to make its buffers than its
// cells.
pub fn Job.tile_steps(self, band_rows: Side) -> TileSide {
  affordable = (@tiling.rows * @tiling.steps).ceil_div(band_rows).round_up(side)
  proportionate = max(@width / 4, 4 * side).round_up(side)
  whole_band = patch.band(@slant, band_rows, @width).steps.end
  min(min(@tiling.steps, affordable), min(proportionate, whole_band))
}

// Any value of the cells' type, to fill new buffers with. The first cell's neighbors are all
// outside the table, so this asks for nothing that the caller doesn't expect, if there's an offset.
fn Job.blank<T: Plain>(self, outside: fn(Int, Int) -> T) -> T {
  if @offsets.first() is some(offset) {
    outside(offset.rows, offset.columns)
  } else {
    outside(-1, -1)
  }
}

internal fn Job.table<T: Plain, I: Plain, E>(
  self,
  inputs: [Input<I>],
  outside: fn(Int, Int) -> T,
  calculate: fn(Wave<T, I>, edit [T]) fails E,
  edit ledger: ProofOnly<Ledger<T>>,
) -> List<T> fails E {
  proved require @starts(ledger, inputs)
  claim if succeeds { ledger.follows(old ledger) and ledger.is_at_row(@height) }

  blank = @blank(outside)
  if ring.reach_of(@offsets, @slant, @width) is some(reach) {
    return ring_sweep.table(self, reach, inputs, blank, outside, calculate, edit ledger)
  }

  var rows = kept.all(@height, @width, @band_rows(), blank)
  @run(inputs, blank, edit rows, outside, calculate, edit ledger, (_, _, _, _) => {})
  take rows.cells
}

// A table's last row and last column. Both end with its bottom right cell.
pub data Edges<T> { bottom: List<T>, right: List<T> }

// Whether these are the values that were computed for the last row and the last column.
internal spec fn Edges.are_in(self, ledger: Ledger<T>) -> Bool {
  @bottom.size == ledger.width
    and @right.size == ledger.height
    and (every column, cell in @bottom { ledger.says(ledger.height - 1, column, cell) })
    and (every row, cell in @right { ledger.says(row, ledger.width - 1, cell) })
}

internal fn Job.edges<T: Plain, I: Plain, E>(
  self,
  inputs: [Input<I>],
  outside: fn(Int, Int) -> T,
  calculate: fn(Wave<T, I>, edit [T]) fails E,
  edit ledger: ProofOnly<Ledger<T>>,
) -> Edges<T> fails E {
  proved require @starts(ledger, inputs)
  claim if succeeds { ledger.follows(old ledger) and ledger.is_at_row(@height) }

  blank = @blank(outside)
  if ring.reach_of(@offsets, @slant, @width) is some(reach) {
    return ring_sweep.edges(self, reach, inputs, blank, outside, calculate, edit ledger)
  }

  var rows = kept.latest(@rows_read_above(), @width, @band_rows(), blank)
  var bottom = List.filled(@width, blank), right = List.filled(@height, blank)
  @run(inputs, blank, edit rows, outside, calculate, edit ledger, (cells, waves, tile, top) => {
    last_row = tile.within(span(@height - 1 - top, @height - top), tile.columns)
    skewed.store(last_row, cells, waves, edit bottom, Rows { start: 0, stride: 0 })
    last_column = tile.within(tile.lanes, span(@width - 1, @width))
    skewed.store(last_column, cells, waves, edit right, Rows {
      start: top - (@width - 1),
      stride: 1,
    })
  })

  Edges { bottom, right }
}

// How many of the rows above a band its cells may read.
fn Job.rows_read_above(self) -> Position {
  if @band_rows() == @height { return 0 }
  var count: Position = 0
  for offset in @offsets {
    if -Int(offset.rows) < @height { count = max(count, -Int(offset.rows)) }
  }

  count
}

// Computes every cell. on_tile sees each finished tile, and the first row of its band.
fn Job.run<T: Plain, I: Plain, E>(
  self,
  inputs: [Input<I>],
  blank: T,
  edit rows: KeptRows<T>,
  outside: fn(Int, Int) -> T,
  calculate: fn(Wave<T, I>, edit [T]) fails E,
  edit ledger: ProofOnly<Ledger<T>>,
  on_tile: fn([T], Rows, Patch, Position),
) fails E {
  proved require @starts(ledger, inputs)
  claim if succeeds { ledger.follows(old ledger) and ledger.is_at_row(@height) }

  band_rows = @band_rows()
  tile_steps = @tile_steps(band_rows)
  var history = History<T>.new(@offsets, @slant, band_rows, @width, tile_steps, blank)
  var feeds = Feeds<I>.new(inputs, @slant, band_rows, tile_steps)
  spec room = feeds.room
  for top in 0..@height by band_rows {
    invariant ledger.follows(old ledger) and ledger.is_at_row(top)
    invariant identical(feeds.room, room) and feeds.is_laid_out()

    band = patch.band(@slant, min(band_rows, @height - top), @width)
    for step in 0..band.steps.end by tile_steps {
      invariant identical(feeds.room, room) and feeds.is_laid_out()
      invariant step == 0 or feeds.has_band(top, band.lanes.end)
      invariant ledger.follows(old ledger)
      invariant progress.is_at_step(
        ledger,
        top,
        band.lanes.end,
        band.slant,
        min(step, band.steps.end),
      )

      tile = band.during(span(step, step + tile_steps))
      history.advance(band, tile)
      history.fill_margins(tile, top, @offsets, rows, outside)
      feeds.advance(inputs, tile, top)
      compute_tile(edit history, feeds, tile, top, calculate, edit ledger)
      rows.store(history.cells, history.waves(), tile, top)
      on_tile(history.cells, history.waves(), tile, top)
    }
  }
}

// The caller's calculation is inlined here, so `simd` is what gives its loop wide vectors.
simd fn compute_tile<T: Plain, I: Plain, E>(
  edit history: History<T>,
  feeds: Feeds<I>,
  tile: Patch,
  top: Position,
  calculate: fn(Wave<T, I>, edit [T]) fails E,
  edit ledger: ProofOnly<Ledger<T>>,
) fails E {
  proved require progress.is_tile(ledger, tile, top) and feeds.has_tile(tile, top)
  proved require progress.is_at_step(ledger, top, tile.lanes.end, tile.slant, tile.steps.start)
  claim ledger.follows(old ledger)
  claim if succeeds {
    progress.is_at_step(ledger, top, tile.lanes.end, tile.slant, tile.steps.end)
  }

  simd512.enable()
  for step in tile.steps.start..tile.steps.end {
    invariant ledger.follows(old ledger)
    invariant progress.is_at_step(ledger, top, tile.lanes.end, tile.slant, step)

    lanes = tile.lanes_at(step)
    if lanes.is_empty() { continue }
    place = wave.Place { top, lane: lanes.start, step, slant: tile.slant }
    (at, size) = (history.waves().index(step, lanes.start), lanes.end - lanes.start)
    proof progress.wave_is_ready(ledger, tile, place, size)
    proof input.wave_has_inputs(feeds, tile, place, size)
    wave.compute(
      edit history.cells,
      at,
      size,
      place,
      history.distances,
      feeds,
      calculate,
      edit ledger,
    )
  }
}
