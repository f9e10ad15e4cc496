// A calculation's inputs, and the copies that put each wave's items side by side.
part proofs/input

import ./patch { Coordinate, Patch, Position, Side, max_side }
import ./proofs/move { grid }
import ./skewed
import ./slant { Slant, max_slant }
import ./transpose { Rows }
import ./wave { Place, differ_only_in }

// A grid has an item for each cell, one row after another. The other two have an item for each row
// or column, such as the letters of two texts, and so need no memory for a whole grid.
pub type Input<I> = grid([I]) | per_row([I]) | per_column([I])

internal fn Input.items(self) -> [I] {
  match self {
    :grid(items) | :per_row(items) | :per_column(items) => items
  }
}

internal fn Input.fits(self, height: Size, width: Size) -> Bool {
  claim result == match self {
    :grid(items) => items.size == height * width
    :per_row(items) => items.size == height
    :per_column(items) => items.size == width
  }

  match self {
    :grid(items) => height.checked_mul(width) == items.size
    :per_row(items) => items.size == height
    :per_column(items) => items.size == width
  }
}

// Whether an input has to be skewed a tile at a time. With no slant a wave stays in one column, so
// its item is repeated, as in a grid of equal rows.
internal fn Input.needs_tiles(self, slant: Slant) -> Bool {
  self is :grid(_) or (self is :per_column(_) and slant == 0)
}

// Where a cell's item is among an input's.
internal spec fn Input.index(self, row: Int, column: Int, width: Int) -> Int {
  match self {
    :grid(_) => row * width + column
    :per_row(_) => row
    :per_column(_) => column
  }
}

// The inputs, laid out for waves in one buffer.
pub data Feeds<I> { items: List<I>, parts: List<Part>, room: ProofOnly<Room<I>> }

// Whether an input's slice for a wave has the right item for its cell k.
internal spec fn Feeds.has_item(self, number: Int, place: Place, k: Int, width: Int) -> Bool {
  require 0 <= number < @parts.size, number < @room.inputs.size

  input = @room.inputs[number]
  at = @parts[number].at(place.step, place.lane) + k
  skewed.is_copy(@items, at, input.items(), input.index(place.row(k), place.column(k), width))
}

internal spec fn Feeds.has_wave(self, place: Place, size: Int, width: Int) -> Bool {
  opaque
  @parts.size == @room.inputs.size and every number in 0..@parts.size {
    every k in 0..size { @has_item(number, place, k, width) }
  }
}

// Where an input's part of the buffer starts, and where the current tile's waves are.
//
// A wave has every slant-th column, from right to left. So an input per column is dealt into
// `slant` piles, each of which is reversed. If there are several, a row of `waves` is a pile, from
// its end.
//
// A tile's waves are counted from its first, since a far step times their stride may not fit an
// Int.
pub data Part { start: Size, waves: Rows, piles: Slant = 1, first_step: Coordinate = 0 }

pub inline fn Part.index(self, step: Int, lane: Int) -> Int {
  claim result == @at(step, lane)

  if @piles <= 1 { return @waves.index(step - @first_step, lane) }
  @waves.index(step % @piles, lane - step / @piles)
}

// Part.index, with exact arithmetic.
internal spec fn Part.at(self, step: Int, lane: Int) -> Int {
  opaque
  if @piles <= 1 {
    grid(@waves).at(step - @first_step, lane)
  } else {
    grid(@waves).at(step % @piles, lane - step / @piles)
  }
}

// No input can be empty.
internal fn Feeds.new<I: Plain>(
  inputs: [Input<I>],
  slant: Slant,
  lanes: Side,
  tile_steps: Size,
) -> Feeds<I> {
  spec room = Room { inputs, slant, lanes, tile_steps }
  proved require tile_steps > 0
  claim identical(result.room, room) and result.is_laid_out()

  var parts = List<Part>(), size: Size = 0
  parts.reserve_exact(inputs.size)
  for number, each in inputs {
    invariant parts.size == number and room.has_parts(parts, size)

    start = size
    if each.needs_tiles(slant) {
      stride = skewed.pitch_for(lanes)
      size += stride * tile_steps
      parts.push(Part { start, waves: Rows { start, stride } })
    } else if each is :per_column(columns) {
      pile_size = columns.size.ceil_div(slant)
      size += slant * pile_size
      stride = if slant == 1 { -1 } else { pile_size }
      parts.push(Part { start, waves: Rows { start: start + pile_size - 1, stride }, piles: slant })
    } else {
      size += lanes
      parts.push(Part { start, waves: Rows { start, stride: 0 } })
    }
  }

  first = inputs.first() else return Feeds { items: [], parts, room: proof_only(room) }
  var items = List.filled(size, first.items()[0])
  for number, each in inputs {
    invariant every done in 0..number { room.has_columns(items, parts[done], inputs[done]) }

    if each is :per_column(columns) and slant > 0 {
      deal(columns, parts[number], edit items, proof_only(room))
    }
  }

  Feeds { items, parts, room: proof_only(room) }
}

// Lays out an input per column, for the whole call.
fn deal<I: Plain>(columns: [I], part: Part, edit items: [I], room: ProofOnly<Room<I>>) {
  spec input = Input.per_column(columns)
  proved require room.is_sound() and room.slant > 0 and room.suits(part, input)
  claim differ_only_in(old items, items, part.start, room.size_for(input))
  claim room.has_columns(items, part, input)

  if part.piles == 1 {
    return copy_reversed(columns, edit items[part.start..][..columns.size])
  }

  for column, item in columns {
    proof piles_have_room(room, part, columns, column)
    items[part.index(column, 0)] = item
  }
}

simd fn copy_reversed<I: Plain>(source: [I], edit target: [I]) {
  require source.size == target.size
  claim every k in 0..target.size { identical(target[k], source[source.size - 1 - k]) }

  for k in 0..target.size { target[k] = source[source.size - 1 - k] }
}

// Gets ready for a tile of the band whose first row is `top`. The table may be wider than the band.
internal fn Feeds.advance<I: Plain>(
  edit self,
  inputs: [Input<I>],
  width: Side,
  tile: Patch,
  top: Position,
  starts_band: Bool,
) {
  spec room = old @room
  spec lanes = tile.lanes.end
  proved require @is_laid_out() and identical(room.inputs, inputs) and room.fits(tile)
  proved require starts_band or @has_band(top, lanes)
  claim identical(@room, room)
    and @is_laid_out()
    and @has_band(top, lanes)
    and @has_tile(width, tile, top)

  for number, each in inputs {
    invariant every other, part in @parts {
      room.has_columns(@items, part, inputs[other])
        and (if other < number or not starts_band {
          room.has_rows(@items, part, inputs[other], top, lanes)
        })
        and (if other < number { room.has_tile(@items, part, inputs[other], width, tile, top) })
    }

    @parts[number].advance(each, width, tile, top, starts_band, edit @items, @room)
  }
}

inline fn Part.advance<I: Plain>(
  edit self,
  input: Input<I>,
  width: Side,
  tile: Patch,
  top: Position,
  starts_band: Bool,
  edit items: [I],
  room: ProofOnly<Room<I>>,
) {
  proved require room.fits(tile)
    and room.suits(self, input)
    and room.has_columns(items, self, input)
  proved require input is not :per_column(_) or input.items().size >= tile.columns.end
  proved require starts_band or room.has_rows(items, self, input, top, tile.lanes.end)
  claim @start == old @start and room.suits(self, input)
  claim differ_only_in(old items, items, @start, room.size_for(input))
  claim room.has_columns(items, self, input)
    and room.has_rows(items, self, input, top, tile.lanes.end)
  claim room.has_tile(items, self, input, width, tile, top)

  if input.needs_tiles(tile.slant) {
    @first_step = tile.steps.start
    stride = if input is :grid(_) { width } else { 0 }
    place = Rows { start: 0, stride }.from(top, @first_step)
    skewed.load(tile.moved_left(@first_step), input.items(), place, edit items, @waves)
  } else if input is :per_row(rows) and starts_band {
    items[@start..][..tile.lanes.end].copy_from(rows[top..][..tile.lanes.end])
  }

  prove if input is :per_column(_) and tile.slant > 0 {
    every lane in 0..tile.lanes.end {
      every step in tile.slant * lane..tile.steps.end {
        @at(step, lane) == @at(step - tile.slant * lane, 0)
      }
    }
  }
}
