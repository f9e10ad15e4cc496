// The latest waves of a band, with margins for the neighbors that aren't in the band.
//
// A neighbor is always the same number of waves back and lanes across, so a wave's neighbors at one
// offset are a slice of this buffer, and nothing has to be gathered.
import ./kept { KeptRows }
import ./patch { Coordinate, Patch, Position, Side, span }
import ./slant { Offset, Slant }
import ./transpose { Rows }

// How many lanes or waves away a neighbor is. An offset's 32 bits and a slant fit in this.
type Distance = Int where 0 <= it <= 1 << 36

pub data History<T> {
  // Consecutive waves, `pitch` items apart, starting with the one at first_step. Lane 0 is `margin`
  // items into its wave.
  cells: List<T>,
  pitch: Size,
  margin: Size,
  first_step: Coordinate,
  // How many waves there is room for, and how many before a tile its cells may read.
  capacity: Size,
  depth: Distance,
  // For each offset, how many items before a cell its neighbor is.
  distances: List<Size>,
}

pub fn History.new<T: Plain>(
  offsets: [Offset],
  slant: Slant,
  lanes: Side,
  width: Side,
  tile_steps: Side,
  blank: T,
) -> History<T> {
  near = offsets.filter(offset => not is_distant(offset, lanes, width))
  depth = farthest(near, offset => offset.lag(slant))
  above = farthest(near, offset => -Int(offset.rows))
  below = farthest(near, offset => offset.rows)
  whole = Window { before: above, cells: lanes, after: below }

  // In a narrow table a wave crosses few of the lanes, and later waves cross later ones. So waves
  // can be closer together than the band is tall, and still not overlap.
  var window = whole
  if slant > 0 {
    crossed = Window {
      before: farthest(near, offset => offset.columns).ceil_div(slant),
      cells: width.ceil_div(slant),
      after: farthest(near, offset => -Int(offset.columns)).ceil_div(slant),
    }

    if crossed.size() < whole.size() { window = crossed }
  }

  // Before each wave's window is a slice for every distant offset.
  spare = (offsets.size - near.size) * window.cells
  pitch = spare + window.size()
  var distances = List<Size>(), farthest_slice = window.before
  for offset in offsets {
    if is_distant(offset, lanes, width) {
      farthest_slice += window.cells
      distances.push(farthest_slice)
    } else {
      distances.push(offset.lag(slant) * pitch - offset.rows)
    }
  }

  // With room for twice the depth, advance copies each wave at most once on average.
  capacity = 2 * depth + tile_steps
  margin = spare + max(above, window.before)
  cells = List.filled((capacity - 1) * pitch + margin + lanes + below, blank)
  History { cells, pitch, margin, first_step: -depth, capacity, depth, distances }
}

pub inline fn History.waves(self) -> Rows {
  Rows { start: @margin - @first_step * @pitch, stride: @pitch }
}

// The most lanes that a wave uses: for its own cells, and for outside neighbors on each side of
// them.
data Window { before: Distance, cells: Side, after: Distance }

fn Window.size(self) -> Size { @before + @cells + @after }

inline fn farthest(offsets: [Offset], reach: fn(Offset) -> Int) -> Distance {
  var most: Distance = 0
  for offset in offsets { most = max(most, reach(offset)) }
  most
}

// Whether an offset is too long to join two cells of one band. fill_margins writes all of its
// neighbors, so they can go anywhere, and the buffer needn't stretch to where they really are.
fn is_distant(offset: Offset, lanes: Size, width: Size) -> Bool {
  Int(offset.rows).abs() >= lanes or Int(offset.columns).abs() >= width
}

// Makes room for a band's next tile, and keeps the waves that it may read.
pub fn History.advance<T: Plain>(edit self, band: Patch, tile: Patch) {
  oldest = tile.steps.start - @depth
  if tile.steps.start == 0 { @first_step = oldest }
  if tile.steps.end - @first_step <= @capacity { return }

  // The margins aren't kept, since each tile fills its own.
  distance = (oldest - @first_step) * @pitch
  for step in oldest..tile.steps.start {
    lanes = band.lanes_at(step)
    if lanes.is_empty() { continue }
    at = @waves().index(step, lanes.start)
    @cells.copy_items(at, at - distance, lanes.end - lanes.start)
  }

  @first_step = oldest
}

// Writes the neighbors of a tile's cells that aren't in the band, whose first row is `top`.
// `finished` has the rows above it.
pub fn History.fill_margins<T: Plain>(
  edit self,
  tile: Patch,
  top: Position,
  offsets: [Offset],
  finished: KeptRows<T>,
  outside: fn(Int, Int) -> T,
) {
  for number, offset in offsets {
    lanes = tile.lanes.moved_by(-Int(offset.rows))
    columns = tile.columns.moved_by(-Int(offset.columns))
    tile.each_run_outside(lanes, columns, (lane, run) => {
      row = top + lane + offset.rows
      known = if 0 <= row < top { finished.row(row) } else { finished.cells[..0] }
      var at = @waves().index(run.start + tile.slant * lane, lane) - @distances[number]
      for column in run.start + offset.columns..run.end + offset.columns {
        @cells[at] = known.get(column) else outside(row, column)
        at += @pitch
      }
    })
  }
}
