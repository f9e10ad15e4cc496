// A calculation's inputs, and the copies that put each wave's items side by side.
import ./patch { Patch }
import ./skewed { Skewed }
import ./slant { Slant }
import ./transpose { Rows }

// A grid has an item for each cell, one row after another. The other two have an item for each row
// or column, such as the letters of two texts, and so need no memory for a whole grid.
pub type Input<I> = grid([I]) | per_row([I]) | per_column([I])

internal fn Input.items(self) -> [I] {
  match self {
    :grid(items) | :per_row(items) | :per_column(items) => items
  }
}

internal fn Input.fits(self, height: Size, width: Size) -> Bool {
  claim result == match self {
    :grid(items) => items.size == height * width
    :per_row(items) => items.size == height
    :per_column(items) => items.size == width
  }

  match self {
    :grid(items) => height.checked_mul(width) == items.size
    :per_row(items) => items.size == height
    :per_column(items) => items.size == width
  }
}

// An input that's been laid out for waves.
pub type Feed<I> =
  // Each tile is skewed as it's reached. Rows start `stride` items apart in the source.
  | tiled(source: [I], stride: Size, tile: Skewed<I>)
  // A wave's rows are consecutive already.
  | per_row([I])
  // A wave has every slant-th column, from right to left. So the columns are dealt into `slant`
  // piles, each of which is reversed.
  | per_column(piles: List<I>, pile_size: Size)

// The input can't be empty.
pub fn Feed.new<I: Plain>(
  input: Input<I>,
  slant: Slant,
  width: Size,
  lanes: Size,
  tile_steps: Size,
) -> Feed<I> {
  match input {
    :grid(items) => tiled(items, stride: width, lanes, tile_steps)
    :per_row(items) => :per_row(items)
    // With no slant a wave stays in one column, so its item is repeated, as in a grid of equal
    // rows.
    :per_column(items) if slant == 0 => tiled(items, stride: 0, lanes, tile_steps)
    :per_column(items) => deal(items, slant)
  }
}

fn tiled<I: Plain>(source: [I], stride: Size, lanes: Size, tile_steps: Size) -> Feed<I> {
  cells = List.filled(lanes * tile_steps, source[0])
  :tiled(source, stride, Skewed { cells, pitch: lanes, margin: 0, first_step: 0 })
}

fn deal<I: Plain>(items: [I], slant: Slant) -> Feed<I> {
  pile_size = items.size.ceil_div(slant)
  var piles = List.filled(slant * pile_size, items[0])
  for column, item in items { piles[dealt_index(column, slant, pile_size)] = item }
  :per_column(piles, pile_size)
}

inline fn dealt_index(column: Int, slant: Slant, pile_size: Size) -> Int {
  if slant == 1 { return pile_size - 1 - column }  // The usual slant needs no division.
  (column % slant + 1) * pile_size - 1 - column / slant
}

// Gets ready for a tile of the band whose first row is `top`.
pub fn Feed.advance<I: Plain>(edit self, tile: Patch, top: Size) {
  if edit self is :tiled(source, stride, buffer) {
    buffer.first_step = tile.steps.start
    buffer.load(tile, source, Rows { start: top * stride, stride })
  }
}

// The items of a wave, starting at its cell in this lane and column. More may follow the wave's.
pub inline fn Feed.items_from(self, top: Size, lane: Int, column: Int, slant: Slant) -> [I] {
  match self {
    :tiled(_, _, buffer) => buffer.cells[buffer.index(lane, column + slant * lane)..]
    :per_row(items) => items[top + lane..]
    :per_column(piles, pile_size) => piles[dealt_index(column, slant, pile_size)..]
  }
}
