// What a ring holds at each step, and why no wave overwrites a cell that's still to be read.
//
// Each lane has `capacity` places of its own, one in every wave, and writes its columns to them in
// turn. So it always has its latest `capacity` columns.
part of ring

// A ring's sizes, and the band that it's working on.
internal spec data Layout {
  pitch: Int,
  capacity: Int,
  reach: Reach,
  top: Int,
  lanes: Int,
  width: Int,
  slant: Int,
}

internal spec fn Ring.layout(self, band: Patch, top: Int) -> Layout {
  Layout {
    pitch: @pitch,
    capacity: @capacity,
    reach: @reach,
    top,
    lanes: band.lanes.end,
    width: band.columns.end,
    slant: band.slant,
  }
}

// Whether the ring is large enough for the band, and no step of the band is empty.
internal spec fn Layout.is_sound(self) -> Bool {
  0 <= @top < max_side
    and 0 < @lanes <= @pitch - margin <= 1 << 16
    and 0 <= @slant <= max_slant
    and max(@slant, 1) <= @width <= max_side
    and @reach.above.end <= @slant
    and max(@reach.beside, @slant - min(@reach.above.start, 0)) < @capacity
}

// Whether a ring was made for these offsets, and for bands at least as tall as this one.
internal spec fn Ring.suits(self, offsets: [Offset], band: Patch, top: Int) -> Bool {
  @layout(band, top).is_sound()
    and @border.items().size >= band.columns.end + band.slant * band.lanes.end
    and @reach.suits(offsets, band.slant, band.columns.end)
    and are_distances(@distances, offsets, band.slant, @pitch)
}

internal spec fn are_distances(
  distances: [Size],
  offsets: [Offset],
  slant: Int,
  pitch: Int,
) -> Bool {
  distances.size == offsets.size and every number, offset in offsets {
    distances[number] == -step_of(offset.rows, offset.columns, slant) * pitch - offset.rows
  }
}

// Whether two rings differ only in the values that they hold.
internal spec fn Ring.is_like(self, other: Ring<T>) -> Bool {
  identical(self, Ring { ..other, cells: @cells, border: @border })
    and @border.is_like(other.border)
}

// Where the wave at a step starts.
spec fn wave_start(step: Int, capacity: Int, pitch: Int) -> Int {
  opaque

  claim if capacity > 0 and pitch > 0 { 0 <= result <= capacity * pitch - pitch }

  if capacity > 0 { step.floor_mod(capacity) * pitch } else { 0 }
}

proof fn waves_wrap(step: Int, later: Int, capacity: Int, pitch: Int) {
  require 0 <= later - step <= capacity, capacity > 0, pitch > 0

  spec moved = wave_start(step, capacity, pitch) + (later - step) * pitch
  claim wave_start(later, capacity, pitch)
    == if moved < capacity * pitch { moved } else { moved - capacity * pitch }
}

// Where a lane keeps a column. Lane -1 is the row above the band.
internal spec fn Layout.place(self, lane: Int, column: Int) -> Int {
  opaque

  claim if @is_sound() and -1 <= lane < @lanes { 0 <= result < @capacity * @pitch }

  wave_start(step_of(lane, column, @slant), @capacity, @pitch) + margin + lane
}

// Two cells share a place only if they're in one lane, and a whole ring apart.
proof fn places_differ(layout: Layout, lane: Int, column: Int, other_lane: Int, other_column: Int) {
  about layout.place(lane, column), layout.place(other_lane, other_column)

  require layout.is_sound(), -1 <= lane < layout.lanes, -1 <= other_lane < layout.lanes

  claim if layout.place(lane, column) == layout.place(other_lane, other_column) {
    lane == other_lane
      and (column == other_column
        or column - other_column >= layout.capacity
        or other_column - column >= layout.capacity)
  }
}

// Whether a lane's cell is in the band, or within reach of one that is.
internal spec fn Layout.is_needed(self, lane: Int, column: Int) -> Bool {
  Reach { beside, above } = @reach
  (0 <= lane < @lanes and -beside <= column < @width)
    or (-1 <= lane < @lanes - 1
      and above.start < above.end
      and above.start <= column < @width + above.end - 1)
}

internal spec fn Layout.has_cell<T>(
  self,
  cells: [T],
  ledger: Ledger<T>,
  lane: Int,
  column: Int,
) -> Bool {
  at = @place(lane, column)
  0 <= at < cells.size and ledger.says(@top + lane, column, cells[at])
}

// The next column that a lane will write. It goes on for `slant` columns right of the table.
internal spec fn Layout.next_column(self, lane: Int, step: Int) -> Int {
  min(max(step - @slant * lane, 0), @width + @slant)
}

// Whether every lane has its latest columns, before the wave at this step. The lane that's `ahead`
// has already copied that wave's column from the border.
internal spec fn Layout.is_held<T>(
  self,
  cells: [T],
  ledger: Ledger<T>,
  step: Int,
  ahead: Int?,
) -> Bool {
  opaque
  every lane in -1..@lanes {
    next = @next_column(lane, step) + if ahead == lane { 1 } else { 0 }
    every column in next - @capacity..next {
      if @is_needed(lane, column) { @has_cell(cells, ledger, lane, column) }
    }
  }
}

// Whether the border starts with this many columns of a row.
internal spec fn has_row<T>(border: [T], ledger: Ledger<T>, row: Int, columns: Int) -> Bool {
  columns <= border.size and every column in 0..columns { ledger.says(row, column, border[column]) }
}

// Whether the border has the rest of the row above, from this column on.
internal spec fn Layout.has_row_above<T>(self, border: [T], ledger: Ledger<T>, from: Int) -> Bool {
  @width <= border.size and every column in max(from, 0)..@width {
    if @is_needed(-1, column) { ledger.says(@top - 1, column, border[column]) }
  }
}

// Whether the border has a lane's cell that's right of the table.
internal spec fn Layout.has_beyond<T>(
  self,
  border: [T],
  ledger: Ledger<T>,
  lane: Int,
  column: Int,
) -> Bool {
  at = @border_place(lane, column)
  0 <= at < border.size and ledger.says(@top + lane, column, border[at])
}

internal spec fn Layout.border_place(self, lane: Int, column: Int) -> Int {
  opaque

  claim result == column + @slant * (lane + 1)

  column + @slant * (lane + 1)
}

// Whether the border has the cells right of the table, in the columns before this one.
internal spec fn Layout.has_right<T>(self, border: [T], ledger: Ledger<T>, end: Int) -> Bool {
  every lane in -1..@lanes - 1 {
    every column in @width..end {
      if @is_needed(lane, column) { @has_beyond(border, ledger, lane, column) }
    }
  }
}

// Whether the border has all that it should, before the wave at this step.
internal spec fn Layout.is_bordered<T>(self, border: [T], ledger: Ledger<T>, step: Int) -> Bool {
  opaque
  finished = step - @slant * (@lanes - 1)
  has_row(border, ledger, @top + @lanes - 1, finished)
    and @has_row_above(border, ledger, finished)
    and @has_right(border, ledger, @width + @reach.above.end - 1)
}

internal spec fn Ring.is_at<T>(self, ledger: Ledger<T>, band: Patch, top: Int, step: Int) -> Bool {
  layout = @layout(band, top)
  layout.is_held(@cells, ledger, step, none) and layout.is_bordered(@border.items(), ledger, step)
}

// Whether the wave at a step has the `size` lanes from `first` on, told by the lanes at its ends.
internal spec fn Layout.is_wave(self, step: Int, first: Int, size: Int) -> Bool {
  end = first + size
  0 <= first < end <= @lanes
    and @slant * (end - 1) <= step < @width + @slant * first
    and (first == 0 or @width + @slant * (first - 1) <= step)
    and (end == @lanes or step < @slant * end)
}

proof fn next_wave_follows(layout: Layout, step: Int) {
  require layout.is_sound()

  spec next = wave_start(step, layout.capacity, layout.pitch) + layout.pitch
  claim wave_start(step + 1, layout.capacity, layout.pitch)
    == if next < layout.capacity * layout.pitch { next } else { 0 }
}

// Where a lane is in the wave at a step.
spec fn Layout.index(self, lane: Int, step: Int) -> Int {
  wave_start(step, @capacity, @pitch) + margin + lane
}

// The item that a wave copies from the border is the next column of the lane before its first.
proof fn border_cell_is_next<T>(
  layout: Layout,
  ledger: Ledger<T>,
  cells: [T],
  border: [T],
  step: Int,
  first: Int,
  size: Int,
) {
  require layout.is_sound(), layout.is_wave(step, first, size)
  require cells.size == layout.capacity * layout.pitch,
    border.size >= layout.width + layout.slant * layout.lanes
  require layout.is_held(cells, ledger, step, none), layout.is_bordered(border, ledger, step)

  spec after = cells.with_item_at(layout.index(first - 1, step), border[step + layout.slant])
  claim layout.is_held(after, ledger, step, first - 1)

  column = step - layout.slant * (first - 1)
  prove layout.place(first - 1, column) == layout.index(first - 1, step)
  prove layout.next_column(first - 1, step) == column
  prove layout.border_place(first - 1, column) == step + layout.slant
}

// A neighbor is always among its lane's latest columns.
proof fn neighbor_is_held<T>(
  layout: Layout,
  ledger: Ledger<T>,
  cells: [T],
  place: Place,
  size: Int,
  offset: Offset,
  distance: Int,
) {
  require layout.is_sound(), layout.is_wave(place.step, place.lane, size)
  require place.top == layout.top, place.slant == layout.slant
  require cells.size == layout.capacity * layout.pitch
  require layout.is_held(cells, ledger, place.step, place.lane - 1)

  spec lag = -step_of(offset.rows, offset.columns, layout.slant)

  require layout.reach.has(offset), lag > 0, distance == lag * layout.pitch - offset.rows

  spec at = layout.index(place.lane, place.step)
  claim wave.has_neighbors(ledger, cells, at, size, place, offset, distance)

  // This is why Reach.waves is enough.
  prove lag < layout.capacity
  waves_wrap(place.step - lag, place.step, layout.capacity, layout.pitch)
  start = layout.index(place.lane + offset.rows, place.step - lag)
  prove every k in 0..size {
    ledger.says(place.row(k) + offset.rows, place.column(k) + offset.columns, cells[start + k])
  } by {
    (lane, column) = (place.lane + k + offset.rows, place.column(k) + offset.columns)
    prove layout.place(lane, column) == start + k
  }
}

// Writing a wave moves each of its lanes on by a column, and leaves the other lanes alone.
proof fn wave_is_held<T>(
  layout: Layout,
  before: [T],
  earlier: Ledger<T>,
  cells: [T],
  ledger: Ledger<T>,
  place: Place,
  size: Int,
) {
  require layout.is_sound(), layout.is_wave(place.step, place.lane, size)
  require place.top == layout.top, place.slant == layout.slant
  require before.size == layout.capacity * layout.pitch, ledger.follows(earlier)
  require layout.is_held(before, earlier, place.step, place.lane - 1)

  spec at = layout.index(place.lane, place.step)

  require wave.differ_only_in(before, cells, at, size)
  require every k in 0..size { ledger.says(place.row(k), place.column(k), cells[at + k]) }

  claim layout.is_held(cells, ledger, place.step + 1, none)

  prove every lane in -1..layout.lanes {
    next = layout.next_column(lane, place.step + 1)
    every column in next - layout.capacity..next {
      if layout.is_needed(lane, column) { layout.has_cell(cells, ledger, lane, column) }
    }
  } by {
    k = lane - place.lane
    prove layout.next_column(lane, place.step + 1)
      == layout.next_column(lane, place.step) + if -1 <= k < size { 1 } else { 0 }
  }
}

proof fn border_takes_last_row<T>(
  layout: Layout,
  earlier: Ledger<T>,
  ledger: Ledger<T>,
  border: [T],
  step: Int,
  last_cell: T,
) {
  spec column = step - layout.slant * (layout.lanes - 1)

  require layout.is_sound(), column < layout.width
  require ledger.follows(earlier), layout.is_bordered(border, earlier, step)
  require column < 0 or ledger.says(layout.top + layout.lanes - 1, column, last_cell)

  claim layout.is_bordered(
    if column < 0 { border } else { border.with_item_at(column, last_cell) },
    ledger,
    step + 1,
  )
}

// Whether the band's lanes have the cells left of the table, in the columns before this one.
spec fn Layout.has_left<T>(self, cells: [T], ledger: Ledger<T>, end: Int) -> Bool {
  every lane in 0..@lanes {
    every column in -@capacity..end {
      if @is_needed(lane, column) { @has_cell(cells, ledger, lane, column) }
    }
  }
}

proof fn place_below(layout: Layout, lane: Int, column: Int) {
  require layout.is_sound(), 0 <= lane < layout.lanes

  spec moved = layout.place(lane, column) + layout.slant * layout.pitch + 1
  spec size = layout.capacity * layout.pitch
  claim lane + 1 == layout.lanes
    or layout.place(lane + 1, column) == if moved < size { moved } else { moved - size }

  step = step_of(lane, column, layout.slant)
  waves_wrap(step, step + layout.slant, layout.capacity, layout.pitch)
}

// A tile that starts the ring and fits in it has evenly spaced waves.
proof fn tile_is_in_order<T>(
  layout: Layout,
  ledger: Ledger<T>,
  cells: [T],
  tile: Patch,
  waves: Rows,
) {
  require layout.is_sound(), layout.is_held(cells, ledger, tile.steps.end, none)
  require tile.slant == layout.slant, tile.lanes.start == 0, tile.lanes.end == layout.lanes
  require tile.columns.start == 0, tile.columns.end == layout.width
  require tile.steps.start >= 0,
    tile.steps.start % layout.capacity == 0,
    tile.steps.end - tile.steps.start <= layout.capacity
  require waves.start == margin - tile.steps.start * layout.pitch, waves.stride == layout.pitch
  claim progress.waves_have(cells, waves, ledger, tile, layout.top)

  prove every lane in 0..layout.lanes {
    every column in 0..layout.width {
      at = grid(waves).at(step_of(lane, column, tile.slant), lane)
      if tile.has(lane, column) { ledger.is_at(cells, at, layout.top + lane, column) }
    }
  } by {
    step = step_of(lane, column, tile.slant)
    waves_wrap(tile.steps.start, step, layout.capacity, layout.pitch)
  }
}

// Whether some items are a band's cells in one column, as far as those were computed before a step.
internal spec fn has_column<T>(
  items: [T],
  ledger: Ledger<T>,
  band: Patch,
  top: Int,
  column: Int,
  step: Int,
) -> Bool {
  every lane in 0..band.lanes.end {
    if step_of(lane, column, band.slant) < step { ledger.is_at(items, lane, top + lane, column) }
  }
}
