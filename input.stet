// A calculation's inputs, and the copies that put each wave's items side by side.
import ./patch { Patch, Position, Side }
import ./skewed
import ./slant { Slant }
import ./transpose { Rows }

// A grid has an item for each cell, one row after another. The other two have an item for each row
// or column, such as the letters of two texts, and so need no memory for a whole grid.
pub type Input<I> = grid([I]) | per_row([I]) | per_column([I])

internal fn Input.items(self) -> [I] {
  match self {
    :grid(items) | :per_row(items) | :per_column(items) => items
  }
}

internal fn Input.fits(self, height: Size, width: Size) -> Bool {
  claim result == match self {
    :grid(items) => items.size == height * width
    :per_row(items) => items.size == height
    :per_column(items) => items.size == width
  }

  match self {
    :grid(items) => height.checked_mul(width) == items.size
    :per_row(items) => items.size == height
    :per_column(items) => items.size == width
  }
}

// Whether an input has to be skewed a tile at a time. With no slant a wave stays in one column, so
// its item is repeated, as in a grid of equal rows.
internal fn Input.needs_tiles(self, slant: Slant) -> Bool {
  self is :grid(_) or (self is :per_column(_) and slant == 0)
}

// The inputs, laid out for waves in one buffer.
pub data Feeds<I> { items: List<I>, parts: List<Part> }

// Where an input's part of the buffer starts, and where the current tile's waves are.
//
// A wave has every slant-th column, from right to left. So an input per column is dealt into
// `slant` piles, each of which is reversed. If there are several, a row of `waves` is a pile, from
// its end.
pub data Part { start: Size, waves: Rows, piles: Slant = 1 }

pub inline fn Part.index(self, step: Int, lane: Int) -> Int {
  if @piles <= 1 { return @waves.index(step, lane) }
  @waves.index(step % @piles, lane - step / @piles)
}

// No input can be empty.
pub fn Feeds.new<I: Plain>(
  inputs: [Input<I>],
  slant: Slant,
  lanes: Side,
  tile_steps: Size,
) -> Feeds<I> {
  var size: Size = 0
  parts = inputs.map(each => {
    start = size
    if each.needs_tiles(slant) {
      stride = skewed.pitch_for(lanes)
      size += stride * tile_steps
      Part { start, waves: Rows { start, stride } }
    } else if each is :per_column(columns) {
      pile_size = columns.size.ceil_div(slant)
      size += slant * pile_size
      stride = if slant == 1 { -1 } else { pile_size }
      Part { start, waves: Rows { start: start + pile_size - 1, stride }, piles: slant }
    } else {
      size += lanes
      Part { start, waves: Rows { start, stride: 0 } }
    }
  })

  first = inputs.first() else return Feeds { items: [], parts }
  var items = List.filled(size, first.items()[0])
  for number, each in inputs {
    :per_column(columns) = each else continue
    if slant == 1 {
      copy_reversed(columns, edit items[parts[number].start..][..columns.size])
    } else if slant > 1 {
      for column, item in columns { items[parts[number].index(column, 0)] = item }
    }
  }

  Feeds { items, parts }
}

simd fn copy_reversed<I: Plain>(source: [I], edit target: [I]) {
  require source.size == target.size

  for k in 0..target.size { target[k] = source[source.size - 1 - k] }
}

// Gets ready for a tile of the band whose first row is `top`.
pub fn Feeds.advance<I: Plain>(edit self, inputs: [Input<I>], tile: Patch, top: Position) {
  for number, each in inputs {
    edit part = @parts[number]
    if each.needs_tiles(tile.slant) {
      part.waves.start = part.start - tile.steps.start * part.waves.stride
      stride = if each is :grid(_) { tile.columns.end } else { 0 }
      skewed.load(tile, each.items(), Rows { start: top * stride, stride }, edit @items, part.waves)
    } else if each is :per_row(rows) and tile.steps.start == 0 {
      @items[part.start..][..tile.lanes.end].copy_from(rows[top..][..tile.lanes.end])
    }
  }
}
