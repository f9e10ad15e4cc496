// The fast sweep, for the usual stencils: those whose neighbors are close by, in the cell's own row
// or the one above.
//
// It keeps only a band's latest waves, in a ring that stays in the processor's first cache. Next to
// a wave's cells go the neighbors that aren't in the band. Those left of the table are all written
// as the band starts, since no wave comes near them until they've been read. The others are always
// in the lane before a wave's first, so each wave copies one item there from the `border`.
part proofs/ring

import cpu/simd512
import ./border { Border }
import ./input { Feeds }
import ./ledger { Ledger, ask }
import ./patch { Coordinate, Patch, Position, Side, Span, max_side, span }
import ./proofs/move { grid }
import ./proofs/progress
import ./skewed
import ./slant { Offset, Slant, max_slant, is_valid, step_of }
import ./transpose { Rows }
import ./wave { Place, Wave }

// How far a stencil reaches, in columns.
pub data Reach {
  // To the left, in a cell's own row.
  beside: Slant,
  // From the leftmost to the rightmost neighbor in the row above. It's empty if there's none.
  above: Span,
} where -max_slant <= above.start <= max_slant, -max_slant <= above.end <= max_slant

internal spec fn Reach.has(self, offset: Offset) -> Bool {
  (offset.rows == 0 and offset.columns >= -@beside)
    or (offset.rows == -1 and @above.start <= offset.columns < @above.end)
}

// Whether a ring of this reach can compute a table.
internal spec fn Reach.suits(self, offsets: [Offset], slant: Int, width: Int) -> Bool {
  @above.end <= slant <= width and every offset in offsets { @has(offset) }
}

// Returns none unless a ring can compute a table of this width.
pub fn reach_of(offsets: [Offset], slant: Slant, width: Size) -> Reach? {
  claim if result is some(reach) and is_valid(slant, offsets) {
    reach.suits(offsets, slant, reach.least_width(slant)) and reach.least_width(slant) <= width
  }

  var beside: Slant = 0, above = span(max_slant, -max_slant)
  for Offset { rows, columns } in offsets {
    if not (-1 <= rows <= 0 and -max_slant <= columns < max_slant) { return none }
    if rows == 0 {
      beside = max(beside, -Int(columns))
    } else {
      above = span(min(above.start, columns), max(above.end, Int(columns) + 1))
    }
  }

  reach = Reach { beside, above }
  if width < reach.least_width(slant) { return none }
  reach
}

// In a narrower table, the outside cells that are needed could have gaps between them, and a step
// could have no cells.
pub fn Reach.least_width(self, slant: Slant) -> Side {
  max(@beside, max(slant, 1) - min(@above.start, 0))
}

// How many waves a ring needs: one to compute, and those that it reads. It also keeps each row's
// last cell until the row below has ended.
pub fn Reach.waves(self, slant: Slant) -> Capacity {
  max(@beside, slant - min(@above.start, 0)) + 1
}

// The rows in one of a ring's bands, and the waves that it holds. It's meant to stay in a cache.
pub type Lanes = Int where 1 <= it <= 1 << 15
pub type Pitch = Int where 1 <= it <= 1 << 16
pub type Capacity = Int where 1 <= it <= 1 << 14

internal data Ring<T> {
  // The wave at step s starts s % capacity * pitch items into the cells.
  cells: List<T>,
  pitch: Pitch,
  capacity: Capacity,
  reach: Reach,
  // For each offset, how many items before a cell its neighbor is.
  distances: List<Size>,
  // The row above the band, and then `slant` cells right of the table for it and each later row.
  // The band's last row takes its place, a cell at a time.
  border: Border<T>,
} where cells.size == capacity * pitch

// Each wave's spare lanes come before its lane 0.
const margin = skewed.spare_lanes

// The border's first `bottom_size` items can be taken as an edge.
internal fn Ring.new<T: Plain>(
  offsets: [Offset],
  reach: Reach,
  slant: Slant,
  lanes: Lanes,
  width: Side,
  bottom_size: Side,
  capacity: Capacity,
  blank: T,
) -> Ring<T> {
  claim identical(result.reach, reach) and result.capacity == capacity
  claim lanes + margin <= result.pitch and result.border.items().size == width + slant * lanes
  claim result.border.start.size >= min(bottom_size, width)
  claim are_distances(result.distances, offsets, slant, result.pitch)

  pitch = skewed.pitch_for(lanes)
  Ring {
    cells: List.filled(capacity * pitch, blank),
    pitch,
    capacity,
    reach,
    distances: offsets.map(offset => offset.lag(slant) * pitch - offset.rows),
    border: Border<T>.new(width + slant * lanes, bottom_size, blank),
  }
}

// Where a lane is in the wave at a step, which may be up to a whole ring before the band's first.
fn Ring.index(self, lane: Coordinate, step: Coordinate) -> Int {
  claim if step >= -@capacity {
    result == wave_start(step, @capacity, @pitch) + margin + lane
  }

  (step + @capacity) % @capacity * @pitch + margin + lane
}

// The place of the cell that's one row below the one at `at`.
inline fn Ring.below(self, at: Int, slant: Slant) -> Int {
  moved = at + slant * @pitch + 1
  if moved < @cells.size { moved } else { moved - @cells.size }
}

// Writes the outside neighbors of the band whose first row is `top`.
internal fn Ring.start_band<T: Plain>(
  edit self,
  band: Patch,
  top: Position,
  outside: fn(Int, Int) -> T,
  edit ledger: ProofOnly<Ledger<T>>,
) {
  proved require @suits(ledger.offsets, band, top) and band.columns.end == ledger.width
  proved require top == 0 or has_row(@border.items(), ledger, top - 1, ledger.width)
  claim @is_like(old self) and ledger.only_asked_since(old ledger)
  claim @is_at(ledger, band, top, 0)

  spec layout = @layout(band, top)
  @fill_border(band, top, outside, edit ledger)
  for column in min(-@reach.beside, @reach.above.start)..0 {
    @fill_left_column(band, top, column, outside, edit ledger)
  }

  // The row above starts before the band's first wave.
  for column in @reach.above.start..band.slant {
    invariant layout.is_bordered(@border.items(), ledger, 0) and layout.has_left(@cells, ledger, 0)
    invariant every done in @reach.above.start..column {
      if layout.is_needed(-1, done) { layout.has_cell(@cells, ledger, -1, done) }
    }

    cell = if column < 0 { ask(outside, top - 1, column, edit ledger) } else { @border.get(column) }
    prove layout.place(-1, column) == layout.index(-1, column - band.slant)
    @cells[@index(-1, column - band.slant)] = cell
  }
}

// Writes the cells above the table and right of it.
fn Ring.fill_border<T: Plain>(
  edit self,
  band: Patch,
  top: Position,
  outside: fn(Int, Int) -> T,
  edit ledger: ProofOnly<Ledger<T>>,
) {
  proved require @suits(ledger.offsets, band, top) and band.columns.end == ledger.width
  proved require top == 0 or has_row(@border.items(), ledger, top - 1, ledger.width)
  claim @is_like(old self) and ledger.only_asked_since(old ledger)
  claim @layout(band, top).is_bordered(@border.items(), ledger, 0)

  spec layout = @layout(band, top)
  (lanes, width, above) = (band.lanes.end, band.columns.end, @reach.above)
  if above.is_empty() { return }
  if top == 0 {
    for column in max(above.start, 0)..width + min(above.end - 1, 0) {
      invariant every done in max(above.start, 0)..column {
        ledger.says(-1, done, @border.items()[done])
      }

      @border.set(column, ask(outside, -1, column, edit ledger))
    }
  }

  for column in width..width + above.end - 1 {
    for lane in -1..lanes - 1 {
      invariant layout.has_row_above(@border.items(), ledger, 0)
        and layout.has_right(@border.items(), ledger, column)
      invariant every done in -1..lane { layout.has_beyond(@border.items(), ledger, done, column) }

      @border.set(column + band.slant * (lane + 1), ask(outside, top + lane, column, edit ledger))
    }
  }
}

// Writes the band's rows' cells in one column that's left of the table.
fn Ring.fill_left_column<T: Plain>(
  edit self,
  band: Patch,
  top: Position,
  column: Coordinate,
  outside: fn(Int, Int) -> T,
  edit ledger: ProofOnly<Ledger<T>>,
) {
  spec layout = (old self).layout(band, top)
  proved require layout.is_sound()
    and -@capacity < column < 0
    and layout.has_left(@cells, ledger, column)
  claim @is_like(old self)
    and identical(@border, old @border)
    and ledger.only_asked_since(old ledger)
  claim layout.has_left(@cells, ledger, column + 1)

  // The last row's cell may be needed only by the row below it.
  lanes = if column >= -@reach.beside { band.lanes.end } else { band.lanes.end - 1 }
  var at = @index(0, column)
  for lane in 0..lanes {
    invariant lane == layout.lanes or at == layout.place(lane, column)
    invariant layout.has_left(@cells, ledger, column)
    invariant every done in 0..lane { layout.has_cell(@cells, ledger, done, column) }

    @cells[at] = ask(outside, top + lane, column, edit ledger)
    proof place_below(layout, lane, column)
    at = @below(at, band.slant)
  }
}

// Computes a tile. The caller's calculation is inlined here, so `simd` is what gives its loop wide
// vectors.
internal simd fn Ring.compute<T: Plain, I: Plain, E>(
  edit self,
  tile: Patch,
  top: Position,
  feeds: Feeds<I>,
  calculate: fn(Wave<T, I>, edit [T]) fails E,
  edit ledger: ProofOnly<Ledger<T>>,
) fails E {
  proved require progress.is_tile(ledger, tile, top) and @suits(ledger.offsets, tile, top)
  proved require progress.is_at_step(ledger, tile, top, tile.steps.start)
  proved require @is_at(ledger, tile, top, tile.steps.start)
    and feeds.has_tile(ledger.table_width, tile, top)
  claim @is_like(old self) and ledger.follows(old ledger)
  claim if succeeds {
    progress.is_at_step(ledger, tile, top, tile.steps.end)
      and @is_at(ledger, tile, top, tile.steps.end)
  }

  simd512.enable()
  spec layout = @layout(tile, top)
  (lanes, width, slant) = (tile.lanes.end, tile.columns.end, tile.slant)
  busy = tile.lanes_at(tile.steps.start)
  pitch = @pitch
  var at = @index(busy.start, tile.steps.start)
  edit cells = @cells[..]
  edit border = @border
  distances = @distances[..]

  // The wave gains a lane after one step, until it has the band's last, and loses one after
  // another.
  var gains_at = slant * busy.end - 1, loses_at = width - 1 + slant * busy.start
  last_lag = slant * (lanes - 1)
  var lane = busy.start, size = busy.end - busy.start
  for step in tile.steps.start..tile.steps.end {
    invariant ledger.follows(old ledger) and progress.is_at_step(ledger, tile, top, step)
    invariant gains_at == slant * (lane + size) - 1 and loses_at == width - 1 + slant * lane
    invariant if step < progress.steps_in(tile) {
      layout.is_wave(step, lane, size) and at == layout.index(lane, step)
    }

    // No wave has overwritten a cell that's still to be read.
    invariant layout.is_held(cells, ledger, step, none)
      and layout.is_bordered(border.items(), ledger, step)

    proof border_cell_is_next(layout, ledger, cells, border.items(), step, lane, size)
    cells[at - 1] = border.get(step + slant)
    place = Place { top, lane, step, slant }
    proof progress.wave_is_ready(ledger, tile, place, size)
    proof input.wave_has_inputs(feeds, ledger.table_width, tile, place, size)
    prove every number, offset in ledger.offsets {
      wave.has_neighbors(ledger, cells, at, size, place, offset, distances[number])
    } by {
      neighbor_is_held(layout, ledger, cells, place, size, offset, distances[number])
    }

    spec (before, earlier) = (cells, ledger)
    wave.compute(edit cells, at, size, place, distances, feeds, calculate, edit ledger)
    proof wave_is_held(layout, before, earlier, cells, ledger, place, size)
    proof border_takes_last_row(layout, earlier, ledger, border.items(), step, cells[at + size - 1])
    proof next_wave_follows(layout, step)

    if step >= last_lag {
      border.set(step - last_lag, cells[at + size - 1])
    } else if step == gains_at {
      (size, gains_at) = (size + 1, gains_at + slant)
    }

    if step == loses_at {
      (lane, at, size, loses_at) = (lane + 1, at + 1, size - 1, loses_at + slant)
    }

    at += pitch
    if at >= cells.size { at -= cells.size }
  }
}

// Where the waves of the tile that was just computed are. It has to start the ring.
internal fn Ring.waves_of(self, tile: Patch, top: Position, ledger: ProofOnly<Ledger<T>>) -> Rows {
  proved require progress.is_tile(ledger, tile, top) and @layout(tile, top).is_sound()
  proved require @is_at(ledger, tile, top, tile.steps.end)
  proved require tile.steps.start % @capacity == 0 and tile.steps.size() <= @capacity
  claim progress.waves_have(@cells, result, ledger, tile, top)

  waves = Rows { start: margin - tile.steps.start * @pitch, stride: @pitch }
  proof tile_is_in_order(@layout(tile, top), ledger, @cells, tile, waves)
  waves
}

// Copies the cells that the tile that was just computed has in one column, each to its lane's item.
// The tile has to start the ring.
internal fn Ring.copy_column<T: Plain>(
  self,
  tile: Patch,
  column: Position,
  edit items: [T],
  top: Position,
  ledger: ProofOnly<Ledger<T>>,
) {
  proved require progress.is_tile(ledger, tile, top) and @layout(tile, top).is_sound()
  proved require @is_at(ledger, tile, top, tile.steps.end)
  proved require tile.steps.start % @capacity == 0 and tile.steps.size() <= @capacity
  proved require column < tile.columns.end and items.size == tile.lanes.end
  proved require has_column(items, ledger, tile, top, column, tile.steps.start)
  claim has_column(items, ledger, tile, top, column, tile.steps.end)

  part = tile.within(tile.lanes, span(column, column + 1))
  place = Rows { start: -column, stride: 1 }
  skewed.store(part, @cells, @waves_of(tile, top, ledger), edit items, place)
}

// Copies a finished band's last column. No later wave has reached those cells' places.
internal fn Ring.copy_last_column<T: Plain>(
  self,
  band: Patch,
  edit column: [T],
  top: Position,
  ledger: ProofOnly<Ledger<T>>,
) {
  spec layout = @layout(band, top)
  proved require layout.is_sound() and column.size == layout.lanes
  proved require @is_at(ledger, band, top, progress.steps_in(band))
  claim every lane in 0..column.size { ledger.says(top + lane, layout.width - 1, column[lane]) }

  var at = @index(0, band.columns.end - 1)
  for lane in 0..column.size {
    invariant lane == layout.lanes or at == layout.place(lane, layout.width - 1)

    column[lane] = @cells[at]
    proof place_below(layout, lane, layout.width - 1)
    at = @below(at, band.slant)
  }
}
