// Where each input is in a call's buffer, and what its part holds.
part of input

// What a buffer was made for: the inputs, and the largest tile.
internal spec data Room<I> { inputs: List<Input<I>>, slant: Int, lanes: Int, tile_steps: Int }

// How many items an input's part takes.
spec fn Room.size_for(self, input: Input<I>) -> Int {
  if input.needs_tiles(@slant) {
    skewed.pitch_for(@lanes) * @tile_steps
  } else if input is :per_column(columns) {
    @slant * columns.size.ceil_div(@slant)
  } else {
    @lanes
  }
}

spec fn Room.is_sound(self) -> Bool {
  0 <= @slant <= max_slant and 0 < @lanes <= max_side and @tile_steps > 0
}

// Whether a part has the strides that its input needs.
spec fn Room.suits(self, part: Part, input: Input<I>) -> Bool {
  if input.needs_tiles(@slant) {
    part.piles == 1
      and part.waves.start == part.start
      and part.waves.stride == skewed.pitch_for(@lanes)
  } else if input is :per_column(columns) {
    pile_size = columns.size.ceil_div(@slant)
    part.piles == @slant
      and part.first_step == 0
      and part.waves.start == part.start + pile_size - 1
      and part.waves.stride == if @slant == 1 { -1 } else { pile_size }
  } else {
    part.piles == 1 and part.waves.start == part.start and part.waves.stride == 0
  }
}

// Whether the parts suit the first inputs, don't overlap, and end by `size`.
spec fn Room.has_parts(self, parts: [Part], size: Int) -> Bool {
  parts.size <= @inputs.size and every number, part in parts {
    @suits(part, @inputs[number])
      and part.start <= part.start + @size_for(@inputs[number]) <= size
      and every earlier in 0..number {
        parts[earlier].start + @size_for(@inputs[earlier]) <= part.start
      }
  }
}

// Whether a part has this item at an index.
spec fn Room.has_item(self, items: [I], part: Part, input: Input<I>, at: Int, from: Int) -> Bool {
  part.start <= at < part.start + @size_for(input)
    and skewed.is_copy(items, at, input.items(), from)
}

// Whether a part has all of its input, if that's one that is dealt into piles.
spec fn Room.has_columns(self, items: [I], part: Part, input: Input<I>) -> Bool {
  input is not :per_column(_) or @slant == 0 or every column in 0..input.items().size {
    @has_item(items, part, input, part.at(column, 0), column)
  }
}

// Whether a part has a band's items, if its input has one for each row.
spec fn Room.has_rows(self, items: [I], part: Part, input: Input<I>, top: Int, lanes: Int) -> Bool {
  input is not :per_row(_)
    or every lane in 0..lanes { @has_item(items, part, input, part.at(0, lane), top + lane) }
}

spec fn Room.has_tile(
  self,
  items: [I],
  part: Part,
  input: Input<I>,
  width: Int,
  tile: Patch,
  top: Int,
) -> Bool {
  every lane in tile.lanes.start..tile.lanes.end {
    every step in tile.steps.start..tile.steps.end {
      column = step - tile.slant * lane
      if tile.has(lane, column) {
        @has_item(items, part, input, part.at(step, lane), input.index(top + lane, column, width))
      }
    }
  }
}

// Whether a tile fits the buffer, and an input per column has an item for each of its columns.
internal spec fn Room.fits(self, tile: Patch) -> Bool {
  @is_sound()
    and tile.slant == @slant
    and tile.lanes.start == 0
    and 0 < tile.lanes.end <= @lanes
    and tile.columns.start == 0
    and 0 <= tile.steps.start < tile.steps.end <= tile.steps.start + @tile_steps
    and every input in @inputs {
      input is not :per_column(_) or input.items().size >= tile.columns.end
    }
}

internal spec fn Feeds.is_laid_out(self) -> Bool {
  opaque
  @room.is_sound()
    and @parts.size == @room.inputs.size
    and @room.has_parts(@parts, @items.size)
    and every number, part in @parts { @room.has_columns(@items, part, @room.inputs[number]) }
}

internal spec fn Feeds.has_band(self, top: Int, lanes: Int) -> Bool {
  opaque
  @room.is_sound() and @parts.size == @room.inputs.size and every number, part in @parts {
    @room.has_rows(@items, part, @room.inputs[number], top, lanes)
  }
}

internal spec fn Feeds.has_tile(self, width: Int, tile: Patch, top: Int) -> Bool {
  opaque
  @room.is_sound() and @parts.size == @room.inputs.size and every number, part in @parts {
    @room.has_tile(@items, part, @room.inputs[number], width, tile, top)
  }
}

// Each column has its own place in the piles.
proof fn piles_have_room<I>(room: Room<I>, part: Part, columns: [I], column: Int) {
  require room.is_sound(),
    room.slant > 1,
    room.suits(part, :per_column(columns)),
    0 <= column < columns.size
  claim part.start <= part.at(column, 0) < part.start + room.size_for(:per_column(columns))
  claim every other in 0..column { part.at(other, 0) != part.at(column, 0) }
}

internal proof fn wave_has_inputs<I>(
  feeds: Feeds<I>,
  width: Int,
  tile: Patch,
  place: Place,
  size: Int,
) {
  require feeds.has_tile(width, tile, place.top),
    place.slant == tile.slant,
    tile.steps.start <= place.step < tile.steps.end
  require every k in 0..size { tile.has(place.lane + k, place.column(k)) }
  claim feeds.has_wave(place, size, width)
}
