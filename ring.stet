// The fast sweep, for the usual stencils: those whose neighbors are close by, in the cell's own row
// or the one above.
//
// It keeps only a band's latest waves, in a ring that stays in the processor's first cache. Next to
// a wave's cells go the neighbors that aren't in the band. Those left of the table are all written
// as the band starts, since no wave comes near them until they've been read. The others are always
// in the lane before a wave's first, so each wave copies one item there from the `border`.
import cpu/simd512
import ./input { Feeds }
import ./ledger { Ledger }
import ./patch { Coordinate, Patch, Position, Side, Span, span }
import ./progress
import ./skewed
import ./slant { Offset, Slant, max_slant }
import ./transpose { Rows }
import ./wave { Wave }

// How far a stencil reaches, in columns.
pub data Reach {
  // To the left, in a cell's own row.
  beside: Slant,
  // From the leftmost to the rightmost neighbor in the row above. It's empty if there's none.
  above: Span,
} where -max_slant <= above.start <= max_slant, -max_slant <= above.end <= max_slant

// Returns none unless a ring can compute a table of this width.
pub fn reach_of(offsets: [Offset], slant: Slant, width: Size) -> Reach? {
  claim if result is not none {
    slant <= width and every offset in offsets { offset.rows <= 0 }
  }

  var beside: Slant = 0, above = span(max_slant, -max_slant)
  for Offset { rows, columns } in offsets {
    if not (-1 <= rows <= 0 and -max_slant <= columns < max_slant) { return none }
    if rows == 0 {
      beside = max(beside, -Int(columns))
    } else {
      above = span(min(above.start, columns), max(above.end, Int(columns) + 1))
    }
  }

  // In a narrower table, the outside cells that are needed could have gaps between them, and a
  // step could have no cells.
  if width < max(beside, max(slant, 1) - min(above.start, 0)) { return none }
  Reach { beside, above }
}

// How many waves a ring needs: one to compute, and those that it reads. It also keeps each row's
// last cell until the row below has ended.
pub fn Reach.waves(self, slant: Slant) -> Capacity {
  max(@beside, slant - min(@above.start, 0)) + 1
}

// The rows in one of a ring's bands, and the waves that it holds. It's meant to stay in a cache.
pub type Lanes = Int where 1 <= it <= 1 << 15
pub type Pitch = Int where 1 <= it <= 1 << 16
pub type Capacity = Int where 1 <= it <= 1 << 14

pub data Ring<T> {
  // The wave at step s starts s % capacity * pitch items into the cells.
  cells: List<T>,
  pitch: Pitch,
  capacity: Capacity,
  reach: Reach,
  // For each offset, how many items before a cell its neighbor is.
  distances: List<Size>,
  // The row above the band, and then `slant` cells right of the table for it and each later row.
  // The band's last row takes its place, a cell at a time.
  border: List<T>,
} where cells.size == capacity * pitch

// Each wave's spare lanes come before its lane 0.
const margin = skewed.spare_lanes

pub fn Ring.new<T: Plain>(
  offsets: [Offset],
  reach: Reach,
  slant: Slant,
  lanes: Lanes,
  width: Side,
  capacity: Capacity,
  blank: T,
) -> Ring<T> {
  pitch = skewed.pitch_for(lanes)
  Ring {
    cells: List.filled(capacity * pitch, blank),
    pitch,
    capacity,
    reach,
    distances: offsets.map(offset => offset.lag(slant) * pitch - offset.rows),
    border: List.filled(width + slant * lanes, blank),
  }
}

// Where a lane is in the wave at a step, which may be up to a whole ring before the band's first.
fn Ring.index(self, lane: Coordinate, step: Coordinate) -> Int {
  (step + @capacity) % @capacity * @pitch + margin + lane
}

// Visits a column's place in each of these lanes.
inline fn Ring.each_in_column(
  edit self,
  band: Patch,
  column: Coordinate,
  lanes: Size,
  visit: fn(Size, edit T),
) {
  var at = @index(0, column)
  for lane in 0..lanes {
    visit(lane, edit @cells[at])
    at += band.slant * @pitch + 1
    if at >= @cells.size { at -= @cells.size }
  }
}

// Writes the outside neighbors of the band whose first row is `top`.
pub fn Ring.start_band<T: Plain>(
  edit self,
  band: Patch,
  top: Position,
  outside: fn(Int, Int) -> T,
) {
  (lanes, width, slant) = (band.lanes.end, band.columns.end, band.slant)
  Reach { beside, above } = @reach
  for column in min(-beside, above.start)..0 {
    // The last row's cells may be needed only by the row below it.
    needed = if column >= -beside { lanes } else { lanes - 1 }
    @each_in_column(band, column, needed, (lane, edit cell) => cell = outside(top + lane, column))
  }

  if above.is_empty() { return }
  if top == 0 {
    for column in max(above.start, 0)..width + min(above.end - 1, 0) {
      @border[column] = outside(-1, column)
    }
  }

  for beyond in 0..above.end - 1 {
    for lane in 0..lanes {
      @border[width + slant * lane + beyond] = outside(top + lane - 1, width + beyond)
    }
  }

  // The row above starts before the band's first wave.
  for column in above.start..slant {
    cell = if column < 0 { outside(top - 1, column) } else { @border[column] }
    @cells[@index(-1, column - slant)] = cell
  }
}

// Computes a tile. The caller's calculation is inlined here, so `simd` is what gives its loop wide
// vectors.
internal simd fn Ring.compute<T: Plain, I: Plain, E>(
  edit self,
  tile: Patch,
  top: Position,
  feeds: Feeds<I>,
  calculate: fn(Wave<T, I>, edit [T]) fails E,
  edit ledger: ProofOnly<Ledger<T>>,
) fails E {
  proved require tile.slant <= tile.columns.end
  proved require progress.is_tile(ledger, tile, top)
  proved require progress.is_at_step(ledger, top, tile.lanes.end, tile.slant, tile.steps.start)
  claim ledger.follows(old ledger)
  claim if succeeds {
    progress.is_at_step(ledger, top, tile.lanes.end, tile.slant, tile.steps.end)
  }

  simd512.enable()
  (lanes, width, slant) = (tile.lanes.end, tile.columns.end, tile.slant)
  busy = tile.lanes_at(tile.steps.start)
  pitch = @pitch
  edit cells = @cells[..]
  edit border = @border[..]
  distances = @distances[..]

  // The wave gains a lane after one step, until it has the band's last, and loses one after
  // another.
  var gains_at = slant * busy.end - 1, loses_at = width - 1 + slant * busy.start
  last_lag = slant * (lanes - 1)
  var lane = busy.start, size = busy.end - busy.start
  var at = tile.steps.start % @capacity * pitch + margin + lane
  for step in tile.steps.start..tile.steps.end {
    invariant ledger.follows(old ledger) and progress.is_at_step(ledger, top, lanes, slant, step)
    invariant gains_at == slant * (lane + size) - 1 and loses_at == width - 1 + slant * lane
    invariant if step < progress.steps_in(tile) {
      0 <= lane
        and size > 0
        and lane + size <= lanes
        and step <= loses_at
        and slant * (lane + size - 1) <= step
        and (lane == 0 or loses_at - slant < step)
        and (lane + size == lanes or step <= gains_at)
    }

    prove progress.are_lanes_at(tile, step, lane, size)
    cells[at - 1] = border[step + slant]
    place = wave.Place { top, lane, step, slant }
    proof progress.wave_is_ready(ledger, tile, place, size)
    wave.compute(edit cells, at, size, place, distances, feeds, calculate, edit ledger)

    if step >= last_lag {
      border[step - last_lag] = cells[at + size - 1]
    } else if step == gains_at {
      (size, gains_at) = (size + 1, gains_at + slant)
    }

    if step == loses_at {
      (lane, at, size, loses_at) = (lane + 1, at + 1, size - 1, loses_at + slant)
    }

    at += pitch
    if at >= cells.size { at -= cells.size }
  }
}

// Copies the tile that was just computed to ordinary rows. It has to start the ring.
pub fn Ring.store<T: Plain>(self, tile: Patch, edit rows: [T], place: Rows) {
  waves = Rows { start: margin - tile.steps.start * @pitch, stride: @pitch }
  skewed.store(tile, @cells, waves, edit rows, place)
}

// Copies a finished band's last column. No later wave has reached those cells' places.
pub fn Ring.copy_last_column<T: Plain>(edit self, band: Patch, edit column: [T]) {
  @each_in_column(band, band.columns.end - 1, column.size, (lane, edit cell) => column[lane] = cell)
}
