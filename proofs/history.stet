// Why a history's waves and margins don't overlap, and what they hold during a tile.
//
// Each wave uses a window of `pitch` lanes, and no window starts at an earlier lane than the one
// before it. A distant offset's neighbors are laid out like the tile itself, further back than any
// wave that it reads. So two of a tile's neighbors share a place only if they're the same cell, and
// writing a cell's value never spoils one that's still to be read.
part of history

// What a history was made for. Its window is `crossed` if it moves down the lanes with the wave.
internal spec data Shape {
  offsets: List<Offset>,
  slant: Int,
  tallest: Int,
  widest: Int,
  width: Int,
  tile_steps: Int,
  window: Window,
  is_crossed: Bool,
}

// One of a cell's neighbors, and how many items before the cell it's kept.
spec data Tap { rows: Int, columns: Int, distance: Int }

// A history's sizes, and the band that it's working on. Lane 0 of step 0 is at `origin`.
internal spec data Layout {
  shape: Shape,
  distances: List<Size>,
  pitch: Int,
  depth: Int,
  origin: Int,
  top: Int,
  lanes: Int,
}

internal spec fn History.layout(self, top: Int, lanes: Int) -> Layout {
  origin = @margin - @first_step * @pitch
  Layout { shape: @shape, distances: @distances, pitch: @pitch, depth: @depth, origin, top, lanes }
}

// Whether two histories differ only in the values that they hold, and in where those start.
internal spec fn History.is_like(self, other: History<T>) -> Bool {
  identical(self, History { ..other, cells: @cells, first_step: @first_step })
}

// The tap for the offset with this number. Number -1 is the cell itself.
spec fn tap_of(offsets: [Offset], distances: [Size], number: Int) -> Tap {
  if 0 <= number < min(offsets.size, distances.size) {
    Tap {
      rows: offsets[number].rows,
      columns: offsets[number].columns,
      distance: distances[number],
    }
  } else {
    Tap { rows: 0, columns: 0, distance: 0 }
  }
}

spec fn Layout.tap(self, number: Int) -> Tap { tap_of(@shape.offsets, @distances, number) }

spec fn Shape.is_distant(self, tap: Tap) -> Bool {
  max(tap.rows, -tap.rows) >= @tallest or max(tap.columns, -tap.columns) >= @widest
}

// Whether a neighbor in the band is among the waves that are kept, and inside their windows.
spec fn Shape.is_near_enough(self, rows: Int, columns: Int, depth: Int) -> Bool {
  0 <= -step_of(rows, columns, @slant) <= depth
    and if @is_crossed {
      -@slant * @window.after <= columns <= @slant * @window.before
    } else {
      -@window.before <= rows <= @window.after
    }
}

// The most items that a tile's waves can take.
spec fn Shape.tile_size(self, pitch: Int) -> Int { @tile_steps * (pitch + 1) }

// Whether a near neighbor is where it really lies, and a distant one is before all of those.
spec fn Shape.has_room(self, tap: Tap, pitch: Int, depth: Int) -> Bool {
  if @is_distant(tap) {
    return tap.distance >= depth * (pitch + 1) + @tile_size(pitch)
  }

  @is_near_enough(tap.rows, tap.columns, depth)
    and tap.distance == -step_of(tap.rows, tap.columns, @slant) * pitch - tap.rows
}

// Whether the first offsets' neighbors all have room, and each distant one has a tile of its own.
spec fn Shape.has_taps(self, distances: [Size], pitch: Int, depth: Int) -> Bool {
  every number in 0..distances.size {
    tap = tap_of(@offsets, distances, number)
    @has_room(tap, pitch, depth) and every earlier in 0..number {
      other = tap_of(@offsets, distances, earlier)
      if @is_distant(tap) and @is_distant(other) {
        other.distance + @tile_size(pitch) <= tap.distance
      }
    }
  }
}

internal spec fn Shape.is_sound(self, distances: [Size], pitch: Int, depth: Int) -> Bool {
  opaque
  0 <= @slant <= max_slant
    and 0 < @tallest <= max_side
    and 0 < @width <= @widest <= max_side
    and depth >= 0
    and pitch >= @window.before + @window.cells + @window.after
    and (if @is_crossed {
      @slant > 0 and @width <= @slant * @window.cells
    } else {
      @window.cells == @tallest
    })
    and distances.size == @offsets.size
    and @has_taps(distances, pitch, depth)
}

internal spec fn Layout.is_sound(self) -> Bool {
  @shape.is_sound(@distances, @pitch, @depth)
    and 0 < @lanes <= @shape.tallest
    and 0 <= @top < max_side
}

// Whether this is the layout for a band of the table that a ledger is about, or a part of one.
internal spec fn Layout.is_for_band<T>(self, ledger: Ledger<T>, tile: Patch) -> Bool {
  @is_sound()
    and progress.is_tile(ledger, tile, @top)
    and identical(@shape.offsets, ledger.offsets)
    and @shape.slant == tile.slant
    and @shape.width == ledger.width
    and @lanes == tile.lanes.end
}

// The same, for a tile that isn't too wide for it.
internal spec fn Layout.is_for<T>(self, ledger: Ledger<T>, tile: Patch) -> Bool {
  @is_for_band(ledger, tile) and tile.steps.end - tile.steps.start <= @shape.tile_steps
}

spec fn Layout.is_in_band(self, lane: Int, column: Int) -> Bool {
  0 <= lane < @lanes and 0 <= column < @shape.width
}

// Whether a cell's neighbor with this number may be read during a tile.
spec fn Layout.is_in_use(self, tile: Patch, number: Int, lane: Int, column: Int) -> Bool {
  oldest = if number == -1 { tile.steps.start - @depth } else { tile.steps.start }
  @is_in_band(lane, column) and oldest <= step_of(lane, column, @shape.slant) < tile.steps.end
}

// Where a cell's neighbor with this number is kept.
spec fn Layout.place(self, number: Int, lane: Int, column: Int) -> Int {
  opaque

  claim result
    == @origin + step_of(lane, column, @shape.slant) * @pitch + lane - @tap(number).distance

  @origin + step_of(lane, column, @shape.slant) * @pitch + lane - @tap(number).distance
}

// The first of a window's lanes for the wave's own cells.
spec fn Shape.first_lane(self, step: Int) -> Int {
  opaque

  claim if @is_crossed and @slant > 0 {
    step - @width < @slant * result <= step - @width + @slant
  } else {
    result == 0
  }

  if @is_crossed and @slant > 0 { (step - @width).floor_div(@slant) + 1 } else { 0 }
}

// Where the window of the wave at this step starts.
spec fn Layout.window_start(self, step: Int) -> Int {
  @origin + step * @pitch + @shape.first_lane(step) - @shape.window.before
}

proof fn windows_are_in_order(layout: Layout, step: Int, later: Int) {
  spec distance = layout.window_start(later) - layout.window_start(step)

  require layout.is_sound()

  claim if step <= later {
    (later - step) * layout.pitch <= distance <= (later - step) * (layout.pitch + 1)
  }
}

// The step of the wave whose window has a near neighbor.
spec fn Layout.step_of_neighbor(self, number: Int, lane: Int, column: Int) -> Int {
  tap = @tap(number)
  step_of(lane + tap.rows, column + tap.columns, @shape.slant)
}

proof fn place_is_in_window(layout: Layout, number: Int, lane: Int, column: Int) {
  spec tap = layout.tap(number)
  spec step = layout.step_of_neighbor(number, lane, column)

  require layout.is_sound(), layout.is_in_band(lane, column), not layout.shape.is_distant(tap)

  claim layout.place(number, lane, column) == layout.origin + step * layout.pitch + lane + tap.rows
  claim 0 <= layout.place(number, lane, column) - layout.window_start(step) < layout.pitch

  prove layout.shape.has_room(tap, layout.pitch, layout.depth)
}

proof fn places_are_in_order(
  layout: Layout,
  number: Int,
  lane: Int,
  column: Int,
  other: Int,
  other_lane: Int,
  other_column: Int,
) {
  spec step = layout.step_of_neighbor(number, lane, column)
  spec later = layout.step_of_neighbor(other, other_lane, other_column)

  require layout.is_sound(),
    layout.is_in_band(lane, column),
    layout.is_in_band(other_lane, other_column)
  require not layout.shape.is_distant(layout.tap(number)),
    not layout.shape.is_distant(layout.tap(other))

  claim if step < later {
    layout.place(number, lane, column) < layout.place(other, other_lane, other_column)
  }

  // Each is in its wave's window.
  place_is_in_window(layout, number, lane, column)
  place_is_in_window(layout, other, other_lane, other_column)

  // A later wave's window starts after an earlier one's end.
  windows_are_in_order(layout, step, later)
}

// A near neighbor is in the tile or the waves before it, and a distant one in its offset's tile.
proof fn place_is_in_its_part(layout: Layout, tile: Patch, number: Int, lane: Int, column: Int) {
  spec tap = layout.tap(number)
  spec into = layout.place(number, lane, column) - layout.window_start(tile.steps.start)

  require layout.is_sound(), tile.steps.end - tile.steps.start <= layout.shape.tile_steps
  require layout.is_in_use(tile, number, lane, column)

  claim if layout.shape.is_distant(tap) {
    0 <= into + tap.distance < layout.shape.tile_size(layout.pitch)
      and into < -layout.depth * (layout.pitch + 1)
  } else {
    into >= -layout.depth * (layout.pitch + 1)
  }

  near = if layout.shape.is_distant(tap) { -1 } else { number }
  step = layout.step_of_neighbor(near, lane, column)
  place_is_in_window(layout, near, lane, column)
  windows_are_in_order(layout, tile.steps.start, step)
  scaling_keeps_order(tile.steps.start - step, layout.depth, layout.pitch + 1)
}

// Two of a tile's neighbors have the same place only if they're the same cell.
proof fn places_differ(
  layout: Layout,
  tile: Patch,
  number: Int,
  lane: Int,
  column: Int,
  other: Int,
  other_lane: Int,
  other_column: Int,
) {
  spec tap = layout.tap(number)
  spec other_tap = layout.tap(other)

  require layout.is_sound(), tile.steps.end - tile.steps.start <= layout.shape.tile_steps
  require layout.is_in_use(tile, number, lane, column),
    layout.is_in_use(tile, other, other_lane, other_column)

  claim if layout.place(number, lane, column) == layout.place(other, other_lane, other_column) {
    lane + tap.rows == other_lane + other_tap.rows
      and column + tap.columns == other_column + other_tap.columns
  }

  place_is_in_its_part(layout, tile, number, lane, column)
  place_is_in_its_part(layout, tile, other, other_lane, other_column)

  // Two neighbors at one distant offset are as far apart as their cells.
  near = if layout.shape.is_distant(tap) { -1 } else { number }
  other_near = if layout.shape.is_distant(other_tap) { -1 } else { other }
  places_are_in_order(layout, near, lane, column, other_near, other_lane, other_column)
  places_are_in_order(layout, other_near, other_lane, other_column, near, lane, column)
  place_is_in_window(layout, near, lane, column)
  place_is_in_window(layout, other_near, other_lane, other_column)
}

// Whether a cell's neighbor with this number is in its place.
spec fn Layout.has<T>(
  self,
  cells: [T],
  ledger: Ledger<T>,
  number: Int,
  lane: Int,
  column: Int,
) -> Bool {
  tap = @tap(number)
  ledger.is_at(cells, @place(number, lane, column), @top + lane + tap.rows, column + tap.columns)
}

// Whether all that a tile may read, and that was in its place before, still is.
spec fn Layout.keeps<T>(
  self,
  tile: Patch,
  before: [T],
  earlier: Ledger<T>,
  cells: [T],
  ledger: Ledger<T>,
) -> Bool {
  every number in -1..@distances.size {
    every lane in 0..@lanes {
      every column in 0..@shape.width {
        if @is_in_use(tile, number, lane, column) and @has(before, earlier, number, lane, column) {
          @has(cells, ledger, number, lane, column)
        }
      }
    }
  }
}

// Whether the band's cells in these steps are in their places.
internal spec fn Layout.has_waves<T>(
  self,
  cells: [T],
  ledger: Ledger<T>,
  start: Int,
  end: Int,
) -> Bool {
  every lane in 0..@lanes {
    every column in 0..@shape.width {
      if start <= step_of(lane, column, @shape.slant) < end {
        @has(cells, ledger, -1, lane, column)
      }
    }
  }
}

// Whether a patch's cells, in the lanes before this one, have their neighbors with this number.
spec fn Layout.has_part<T>(
  self,
  cells: [T],
  ledger: Ledger<T>,
  number: Int,
  part: Patch,
  end: Int,
) -> Bool {
  every lane in 0..min(end, @lanes) {
    every column in 0..@shape.width {
      if part.has(lane, column) { @has(cells, ledger, number, lane, column) }
    }
  }
}

// Whether a tile's cells have their neighbors that aren't in the band, for this many offsets.
internal spec fn Layout.has_margins<T>(
  self,
  cells: [T],
  ledger: Ledger<T>,
  tile: Patch,
  count: Int,
) -> Bool {
  every number in 0..count {
    every lane in 0..@lanes {
      every column in 0..@shape.width {
        tap = @tap(number)
        if tile.has(lane, column) and not @is_in_band(lane + tap.rows, column + tap.columns) {
          @has(cells, ledger, number, lane, column)
        }
      }
    }
  }
}

// Whether a history has all that a tile's wave at this step will read.
internal spec fn History.is_at(self, ledger: Ledger<T>, tile: Patch, top: Int, step: Int) -> Bool {
  layout = @layout(top, tile.lanes.end)
  layout.has_waves(@cells, ledger, tile.steps.start - @depth, step)
    and layout.has_margins(@cells, ledger, tile, @distances.size)
}

proof fn margin_spoils_nothing<T>(
  layout: Layout,
  tile: Patch,
  before: [T],
  earlier: Ledger<T>,
  cells: [T],
  ledger: Ledger<T>,
  number: Int,
  lane: Int,
  column: Int,
) {
  require layout.is_sound(), tile.steps.end - tile.steps.start <= layout.shape.tile_steps
  require layout.is_in_use(tile, number, lane, column), ledger.follows(earlier)
  require differ_only_in(before, cells, layout.place(number, lane, column), 1)
  require layout.has(cells, ledger, number, lane, column)
  claim layout.keeps(tile, before, earlier, cells, ledger)

  prove every other in -1..layout.distances.size {
    every other_lane in 0..layout.lanes {
      every other_column in 0..layout.shape.width {
        if layout.is_in_use(tile, other, other_lane, other_column)
            and layout.has(before, earlier, other, other_lane, other_column) {
          layout.has(cells, ledger, other, other_lane, other_column)
        }
      }
    }
  } by {
    places_differ(layout, tile, number, lane, column, other, other_lane, other_column)
  }
}

internal proof fn wave_is_kept<T>(
  layout: Layout,
  before: [T],
  earlier: Ledger<T>,
  cells: [T],
  ledger: Ledger<T>,
  tile: Patch,
  place: Place,
  size: Int,
) {
  spec at = layout.origin + place.step * layout.pitch + place.lane
  spec oldest = tile.steps.start - layout.depth

  require layout.is_for(earlier, tile), ledger.follows(earlier)
  require tile.steps.start <= place.step < tile.steps.end
  require place.top == layout.top,
    place.slant == tile.slant,
    progress.are_lanes_at(tile, place.step, place.lane, size)
  require differ_only_in(before, cells, at, size)
  require every k in 0..size { ledger.is_at(cells, at + k, place.row(k), place.column(k)) }
  require layout.has_waves(before, earlier, oldest, place.step),
    layout.has_margins(before, earlier, tile, layout.distances.size)

  claim layout.has_waves(cells, ledger, oldest, place.step + 1),
    layout.has_margins(cells, ledger, tile, layout.distances.size)

  prove layout.is_wave(tile, place, size)
  prove every number in -1..layout.distances.size {
    every lane in 0..layout.lanes {
      every column in 0..layout.shape.width {
        if layout.is_in_use(tile, number, lane, column)
            and layout.has(before, earlier, number, lane, column) {
          layout.has(cells, ledger, number, lane, column)
        }
      }
    }
  } by {
    wave_spoils_nothing(
      layout, before, earlier, cells, ledger, tile, place, size, number, lane, column,
    )
  }
}

// A neighbor whose place a wave takes is one of the wave's own cells.
proof fn wave_spoils_nothing<T>(
  layout: Layout,
  before: [T],
  earlier: Ledger<T>,
  cells: [T],
  ledger: Ledger<T>,
  tile: Patch,
  place: Place,
  size: Int,
  number: Int,
  lane: Int,
  column: Int,
) {
  spec at = layout.origin + place.step * layout.pitch + place.lane

  require layout.is_wave(tile, place, size), ledger.follows(earlier)
  require differ_only_in(before, cells, at, size)
  require every k in 0..size { ledger.is_at(cells, at + k, place.row(k), place.column(k)) }
  require layout.is_in_use(tile, number, lane, column),
    layout.has(before, earlier, number, lane, column)

  claim layout.has(cells, ledger, number, lane, column)

  k = layout.place(number, lane, column) - at
  if 0 <= k < size {
    // The wave wrote its cell k there. An importer's proof may not find that without these steps.
    prove ledger.is_at(cells, at + k, place.row(k), place.column(k))

    // That cell is in use too, so the two are the same.
    wave_has_place(layout, tile, place, size, k)
    places_differ(layout, tile, number, lane, column, -1, place.lane + k, place.column(k))
  }
}

// Whether a wave has just the band's cells at one of a tile's steps.
spec fn Layout.is_wave(self, tile: Patch, place: Place, size: Int) -> Bool {
  @is_sound()
    and tile.steps.end - tile.steps.start <= @shape.tile_steps
    and tile.steps.start <= place.step < tile.steps.end
    and place.top == @top
    and place.slant == @shape.slant
    and every k in 0..size { @is_in_band(place.lane + k, place.column(k)) }
}

proof fn wave_has_place(layout: Layout, tile: Patch, place: Place, size: Int, k: Int) {
  spec (lane, column) = (place.lane + k, place.column(k))

  require layout.is_wave(tile, place, size), 0 <= k < size

  claim layout.is_in_use(tile, -1, lane, column)
  claim layout.place(-1, lane, column) == layout.origin + place.step * layout.pitch + lane
}

// A cell's neighbor is either in an earlier wave of the band, or in a margin.
proof fn neighbor_is_held<T>(
  layout: Layout,
  cells: [T],
  ledger: Ledger<T>,
  tile: Patch,
  number: Int,
  lane: Int,
  column: Int,
) {
  spec step = step_of(lane, column, tile.slant)

  require layout.is_for(ledger, tile), 0 <= number < layout.distances.size, tile.has(lane, column)
  require layout.has_waves(cells, ledger, tile.steps.start - layout.depth, step)
  require layout.has_margins(cells, ledger, tile, layout.distances.size)

  claim layout.has(cells, ledger, number, lane, column)
}

internal proof fn wave_has_neighbors<T>(
  layout: Layout,
  cells: [T],
  ledger: Ledger<T>,
  tile: Patch,
  place: Place,
  size: Int,
) {
  spec at = layout.origin + place.step * layout.pitch + place.lane

  require layout.is_for(ledger, tile), tile.steps.start <= place.step < tile.steps.end, size > 0
  require place.top == layout.top,
    place.slant == tile.slant,
    progress.are_lanes_at(tile, place.step, place.lane, size)
  require layout.has_waves(cells, ledger, tile.steps.start - layout.depth, place.step)
  require layout.has_margins(cells, ledger, tile, layout.distances.size)

  claim layout.distances.size == ledger.offsets.size
  claim every number, offset in ledger.offsets {
    wave.has_neighbors(ledger, cells, at, size, place, offset, layout.distances[number])
  } by {
    distance = layout.distances[number]
    prove layout.is_wave(tile, place, size)
    prove every k in 0..size {
      ledger.is_at(
        cells,
        at - distance + k,
        place.row(k) + offset.rows,
        place.column(k) + offset.columns,
      )
    } by {
      (lane, column) = (place.lane + k, place.column(k))
      neighbor_is_held(layout, cells, ledger, tile, number, lane, column)
    }

    // If the slice reached into the wave, a cell would have a neighbor in its own wave.
    if distance < size {
      wave_has_place(layout, tile, place, size, 0)
      wave_has_place(layout, tile, place, size, distance)
      places_differ(
        layout,
        tile,
        number,
        place.lane + distance,
        place.column(distance),
        -1,
        place.lane,
        place.column(0),
      )
    }
  }
}

internal proof fn tile_is_kept<T>(
  layout: Layout,
  cells: [T],
  waves: Rows,
  ledger: Ledger<T>,
  tile: Patch,
) {
  require layout.is_for(ledger, tile), waves.start == layout.origin, waves.stride == layout.pitch
  require layout.has_waves(cells, ledger, tile.steps.start - layout.depth, tile.steps.end)
  claim progress.waves_have(cells, waves, ledger, tile, layout.top)
}

// Moving a wave toward the buffer's start spoils no earlier wave that has moved, and no later one
// that hasn't.
proof fn wave_is_moved<T>(
  from: Layout,
  to: Layout,
  before: [T],
  cells: [T],
  ledger: Ledger<T>,
  oldest: Int,
  step: Int,
  end: Int,
  first: Int,
  size: Int,
) {
  spec at = from.origin + step * from.pitch + first
  spec target = to.origin + step * from.pitch + first

  require from.is_sound(),
    identical(to, Layout { ..from, origin: to.origin }),
    to.origin <= from.origin,
    step < end
  require size > 0, 0 <= first, first + size <= from.lanes
  require every lane in 0..from.lanes {
    (first <= lane < first + size) == (0 <= step - from.shape.slant * lane < from.shape.width)
  }

  require to.has_waves(before, ledger, oldest, step), from.has_waves(before, ledger, step, end)
  require differ_only_in(before, cells, target, size)
  require every k in 0..size { skewed.is_copy(cells, target + k, before, at + k) }

  claim to.has_waves(cells, ledger, oldest, step + 1), from.has_waves(cells, ledger, step + 1, end)

  slant = from.shape.slant
  last = first + size - 1
  prove every lane in 0..to.lanes {
    every column in 0..to.shape.width {
      if oldest <= step_of(lane, column, slant) < step + 1 {
        to.has(cells, ledger, -1, lane, column)
      }
    }
  } by {
    places_are_in_order(to, -1, lane, column, -1, first, step - slant * first)
  }

  prove every lane in 0..to.lanes {
    every column in 0..to.shape.width {
      if step < step_of(lane, column, slant) < end { from.has(cells, ledger, -1, lane, column) }
    }
  } by {
    places_are_in_order(from, -1, last, step - slant * last, -1, lane, column)
  }
}
