// The latest waves of a band, with margins for the neighbors that aren't in the band.
//
// A neighbor is always the same number of waves back and lanes across, so a wave's neighbors at one
// offset are a slice of this buffer, and nothing has to be gathered.
import ./kept { KeptRows }
import ./patch { Patch, span }
import ./skewed { Skewed }
import ./slant { Offset, Slant }

pub data History<T> {
  waves: Skewed<T>,
  // How many waves before a tile its cells may read.
  depth: Size,
  // For each offset, how many items before a cell its neighbor is.
  distances: List<Int>,
}

pub fn History.new<T: Plain>(
  offsets: [Offset],
  slant: Slant,
  lanes: Size,
  width: Size,
  tile_steps: Size,
  blank: T,
) -> History<T> {
  var depth = 0, above = 0, below = 0, spare = 0
  for offset in offsets {
    if is_distant(offset, lanes, width) {
      spare += lanes
    } else {
      depth = max(depth, offset.lag(slant))
      above = max(above, -Int(offset.rows))
      below = max(below, Int(offset.rows))
    }
  }

  // Each wave has a slice for every distant offset, and then its lanes between their margins.
  margin = spare + above
  pitch = margin + lanes + below
  var distances = List<Int>()
  for offset in offsets {
    if is_distant(offset, lanes, width) {
      spare -= lanes
      distances.push(margin - spare)
    } else {
      distances.push(offset.lag(slant) * pitch - offset.rows)
    }
  }

  // With room for twice the depth, advance copies each wave at most once on average.
  cells = List.filled((2 * depth + tile_steps) * pitch, blank)
  History { waves: Skewed { cells, pitch, margin, first_step: -depth }, depth, distances }
}

// Whether an offset is too long to join two cells of one band. fill_margins writes all of its
// neighbors, so they can go anywhere, and the buffer needn't stretch to where they really are.
fn is_distant(offset: Offset, lanes: Size, width: Size) -> Bool {
  Int(offset.rows).abs() >= lanes or Int(offset.columns).abs() >= width
}

// Makes room for a band's next tile, and keeps the waves that it may read.
pub fn History.advance<T: Plain>(edit self, band: Patch, tile: Patch) {
  oldest = tile.steps.start - @depth
  if tile.steps.start == 0 { @waves.first_step = oldest }
  if (tile.steps.end - @waves.first_step) * @waves.pitch <= @waves.cells.size { return }

  // The margins aren't kept, since each tile fills its own.
  lanes = band.during(span(oldest, tile.steps.start)).busy_lanes()
  distance = (oldest - @waves.first_step) * @waves.pitch
  for step in oldest..tile.steps.start {
    if lanes.is_empty() { break }
    at = @waves.index(lanes.start, step)
    @waves.cells.copy_items(at, at - distance, lanes.end - lanes.start)
  }

  @waves.first_step = oldest
}

// Writes the neighbors of a tile's cells that aren't in the band, whose first row is `top`.
// `finished` has the rows above it.
pub fn History.fill_margins<T: Plain>(
  edit self,
  tile: Patch,
  top: Size,
  offsets: [Offset],
  finished: KeptRows<T>,
  outside: fn(Int, Int) -> T,
) {
  for number, offset in offsets {
    lanes = tile.lanes.moved_by(-Int(offset.rows))
    columns = tile.columns.moved_by(-Int(offset.columns))
    tile.each_run_outside(lanes, columns, (lane, run) => {
      row = top + lane + offset.rows
      known = if 0 <= row < top { finished.row(row) } else { finished.cells[..0] }
      var at = @waves.index(lane, run.start + tile.slant * lane) - @distances[number]
      for column in run.start + offset.columns..run.end + offset.columns {
        @waves.cells[at] = known.get(column) else outside(row, column)
        at += @waves.pitch
      }
    })
  }
}
