// The latest waves of a band, with margins for the neighbors that aren't in the band.
//
// A neighbor is always the same number of waves back and lanes across, so a wave's neighbors at one
// offset are a slice of this buffer, and nothing has to be gathered.
part proofs/history

import ./kept { KeptRows }
import ./ledger { Ledger, ask }
import ./patch { Coordinate, Patch, Position, Side, max_side }
import ./proofs/move { grid }
import ./proofs/progress
import ./skewed
import ./slant { Offset, Slant, is_valid, max_slant, step_of }
import ./transpose { Rows }
import ./wave { Place, differ_only_in }

// How many lanes or waves away a neighbor is. An offset's 32 bits and a slant fit in this.
type Distance = Int where 0 <= it <= 1 << 36

pub data History<T> {
  // Consecutive waves, `pitch` items apart, starting with the one at first_step, whose lane 0 is
  // `margin` items in. Before the waves that a tile may read, each distant offset has a tile's
  // worth of neighbors.
  cells: List<T>,
  pitch: Size,
  margin: Size,
  first_step: Coordinate,
  // How many waves there is room for, and how many before a tile its cells may read.
  capacity: Size,
  depth: Distance,
  // For each offset, how many items before a cell its neighbor is.
  distances: List<Size>,
  // What the proofs know of the windows.
  shape: ProofOnly<Shape>,
}

// It's laid out for bands of `widest` columns, and serves any narrower `width` as well.
internal fn History.new<T: Plain>(
  offsets: [Offset],
  slant: Slant,
  lanes: Side,
  widest: Side,
  tile_steps: Side,
  blank: T,
  width: ProofOnly<Side>,
) -> History<T> {
  proved require is_valid(slant, offsets) and width <= widest
  claim identical(result.shape.offsets, offsets) and result.shape.slant == slant
  claim result.shape.tallest == lanes and result.shape.width == width
  claim result.shape.tile_steps == tile_steps
  claim result.shape.is_sound(result.distances, result.pitch, result.depth)

  Extent { depth, whole, window } = extent_of(offsets, slant, lanes, widest)
  pitch = window.size()
  shape: ProofOnly<Shape> = proof_only(
    Shape {
      offsets,
      slant,
      tallest: lanes,
      widest,
      width,
      tile_steps,
      window,
      is_crossed: window.size() < whole.size(),
    }
  )

  // fill_margins writes all of a distant offset's neighbors, so they can go anywhere, and the
  // buffer needn't stretch to where they really are.
  //
  // A window may move down a lane with each step, so a wave can take one item more than the pitch.
  tile_size = tile_steps * (pitch + 1)
  var distances = List<Size>(), farthest_tile = depth * (pitch + 1)
  for number, offset in offsets {
    invariant distances.size == number and shape.has_taps(distances, pitch, depth)
    invariant farthest_tile >= depth * (pitch + 1)
    invariant every done in 0..number {
      if offsets[done].is_distant(lanes, widest) { distances[done] <= farthest_tile }
    }

    if offset.is_distant(lanes, widest) {
      farthest_tile += tile_size
      distances.push(farthest_tile)
    } else {
      distances.push(offset.lag(slant) * pitch - offset.rows)
    }
  }

  // With room for twice the depth, advance copies each wave at most once on average.
  capacity = 2 * depth + tile_steps
  margin = farthest_tile - depth * pitch + max(whole.before, window.before)
  cells = List.filled((capacity - 1) * pitch + margin + lanes + whole.after, blank)
  History { cells, pitch, margin, first_step: -depth, capacity, depth, distances, shape }
}

// About how many items `new` would take, which may be far more than a list holds.
internal fn items_for(
  offsets: [Offset],
  slant: Slant,
  lanes: Side,
  widest: Side,
  tile_steps: Side,
) -> i128 {
  Extent { depth, window, .. } = extent_of(offsets, slant, lanes, widest)
  tiles = 1 + offsets.count(offset => offset.is_distant(lanes, widest))
  pitch = i128(window.size())
  depth * (2 * pitch + 1) + (pitch + 1) * tile_steps * tiles + lanes
}

// How many waves back the offsets that aren't distant reach, the lanes that they reach in the whole
// band, and those that one wave uses.
data Extent { depth: Distance, whole: Window, window: Window }

fn extent_of(offsets: [Offset], slant: Slant, lanes: Side, widest: Side) -> Extent {
  near = offsets.filter(offset => not offset.is_distant(lanes, widest))
  depth = farthest(near, offset => offset.lag(slant))
  above = farthest(near, offset => -Int(offset.rows))
  below = farthest(near, offset => offset.rows)
  whole = Window { before: above, cells: lanes, after: below }

  // In a narrow table a wave crosses few of the lanes, and later waves cross later ones. So waves
  // can be closer together than the band is tall, and still not overlap.
  var window = whole
  if slant > 0 {
    crossed = Window {
      before: farthest(near, offset => offset.columns).ceil_div(slant),
      cells: widest.ceil_div(slant),
      after: farthest(near, offset => -Int(offset.columns)).ceil_div(slant),
    }

    if crossed.size() < whole.size() { window = crossed }
  }

  Extent { depth, whole, window }
}

pub inline fn History.waves(self) -> Rows {
  Rows { start: @margin - @first_step * @pitch, stride: @pitch }
}

// The most lanes that a wave uses: for its own cells, and for outside neighbors on each side of
// them.
internal data Window { before: Distance, cells: Side, after: Distance }

fn Window.size(self) -> Size { @before + @cells + @after }

inline fn farthest(offsets: [Offset], reach: fn(Offset) -> Int) -> Distance {
  claim every offset in offsets { reach(offset) <= result }

  var most: Distance = 0
  for offset in offsets { most = max(most, reach(offset)) }
  most
}

// Makes room for a band's next tile, and keeps the waves that it may read.
internal fn History.advance<T: Plain>(
  edit self,
  band: Patch,
  tile: Patch,
  top: Position,
  ledger: ProofOnly<Ledger<T>>,
) {
  spec from = (old self).layout(top, band.lanes.end)
  proved require from.is_for_band(ledger, band)
    and band.steps.start == 0
    and 0 <= tile.steps.start <= band.steps.end
  proved require tile.steps.start == 0 or @first_step <= tile.steps.start - @depth
  proved require from.has_waves(@cells, ledger, tile.steps.start - @depth, tile.steps.start)
  claim @is_like(old self) and @first_step <= tile.steps.start - @depth
  claim @layout(top, band.lanes.end)
    .has_waves(@cells, ledger, tile.steps.start - @depth, tile.steps.start)

  oldest = tile.steps.start - @depth
  if tile.steps.start == 0 {
    @first_step = oldest
    return
  }

  if tile.steps.end - @first_step <= @capacity { return }

  // The margins aren't kept, since each tile fills its own.
  distance = (oldest - @first_step) * @pitch
  spec to = Layout { ..from, origin: from.origin - distance }
  for step in oldest..tile.steps.start {
    lanes = band.lanes_at(step)
    if lanes.is_empty() { continue }
    at = @waves().index(step, lanes.start)
    spec before = @cells
    @cells.copy_items(at, at - distance, lanes.size())
    proof wave_is_moved(
      from,
      to,
      before,
      @cells,
      ledger,
      oldest,
      step,
      tile.steps.start,
      lanes.start,
      lanes.size(),
    )
  }

  @first_step = oldest
}

// Writes the neighbors of a tile's cells that aren't in the band, whose first row is `top`.
// `finished` has the rows above it.
internal fn History.fill_margins<T: Plain>(
  edit self,
  tile: Patch,
  top: Position,
  offsets: [Offset],
  finished: KeptRows<T>,
  outside: fn(Int, Int) -> T,
  edit ledger: ProofOnly<Ledger<T>>,
) {
  spec layout = (old self).layout(top, tile.lanes.end)
  proved require layout.is_for(ledger, tile)
    and identical(offsets, ledger.offsets)
    and finished.has_neighbors(ledger, top)
  proved require layout.has_waves(@cells, ledger, tile.steps.start - @depth, tile.steps.start)
  claim @is_like(old self)
    and @first_step == old @first_step
    and ledger.only_asked_since(old ledger)
  claim @is_at(ledger, tile, top, tile.steps.start)

  for number, offset in offsets {
    invariant layout.keeps(tile, old @cells, old ledger, @cells, ledger)
      and layout.has_margins(@cells, ledger, tile, number)

    lanes = tile.lanes.moved_by(-Int(offset.rows))
    columns = tile.columns.moved_by(-Int(offset.columns))
    parts = tile.parts_outside(lanes, columns)
    for count, part in parts {
      invariant layout.keeps(tile, old @cells, old ledger, @cells, ledger)
        and layout.has_margins(@cells, ledger, tile, number)
      invariant every done in 0..count {
        layout.has_part(@cells, ledger, number, parts[done], layout.lanes)
      }

      @fill_part(part, top, number, offset, finished, outside, edit ledger, proof_only(tile))
    }
  }
}

// Writes one neighbor of each cell in a part of a tile. None of those neighbors is in the band.
inline fn History.fill_part<T: Plain>(
  edit self,
  part: Patch,
  top: Position,
  number: Size,
  offset: Offset,
  finished: KeptRows<T>,
  outside: fn(Int, Int) -> T,
  edit ledger: ProofOnly<Ledger<T>>,
  tile: ProofOnly<Patch>,
) {
  spec layout = (old self).layout(top, tile.lanes.end)
  proved require layout.is_for(ledger, tile) and finished.has_neighbors(ledger, top)
  proved require number < ledger.offsets.size
    and identical(offset, ledger.offsets[number])
    and part.slant == tile.slant
  proved require every lane in part.lanes.start..part.lanes.end {
    every column in part.columns.start..part.columns.end {
      (if part.has(lane, column) { tile.has(lane, column) })
        and layout.is_in_band(lane, column)
        and not layout.is_in_band(lane + offset.rows, column + offset.columns)
    }
  }

  claim @is_like(old self)
    and @first_step == old @first_step
    and ledger.only_asked_since(old ledger)
  claim layout.keeps(tile, old @cells, old ledger, @cells, ledger)
  claim layout.has_part(@cells, ledger, number, part, layout.lanes)

  lanes = part.busy_lanes()
  reads_rows = Int(offset.columns).abs() < finished.width
  for lane in lanes.start..lanes.end {
    (run, row) = (part.columns_in(lane), top + lane + offset.rows)
    known = if reads_rows and 0 <= row < top {
      finished.row(row, ledger)
    } else {
      finished.cells[..0]
    }

    var at = @waves().index(run.start + part.slant * lane, lane) - @distances[number]
    for column in run.start..run.end {
      invariant @is_like(old self)
        and @first_step == old @first_step
        and ledger.only_asked_since(old ledger)
      invariant layout.keeps(tile, old @cells, old ledger, @cells, ledger)
        and layout.has_part(@cells, ledger, number, part, lane)
      invariant at == layout.place(number, lane, column)
      invariant every done in run.start..column { layout.has(@cells, ledger, number, lane, done) }

      spec (before, earlier) = (@cells, ledger)
      across = column + offset.columns
      prove layout.is_in_band(lane, column) and not layout.is_in_band(lane + offset.rows, across)
      @cells[at] = known.get(across) else ask(outside, row, across, edit ledger)
      proof margin_spoils_nothing(
        layout, tile, before, earlier, @cells, ledger, number, lane, column,
      )
      at += @pitch
    }
  }
}
