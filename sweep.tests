// Small tilings let small tables have many bands and tiles.
import ./model
import ./slant

fn mix_wave(wave: Wave<u32, u16>, edit out: [u32], neighbors: Size) {
  expect out.size == wave.size and wave.size > 0
  for k in 0..out.size { out[k] = model.seed(wave.row(k), wave.column(k)) }
  for number in 0..neighbors {
    for k, value in wave.neighbor(number) { out[k] = model.mix(out[k], value) }
  }
}

// Gives the model's value, and checks that some cell needs it.
fn watched_outside(job: Job, row: Int, column: Int) -> u32 {
  expect not has_cell(job, row, column)
  expect job.offsets.is_empty()
    or job.offsets.any(offset => has_cell(job, row - offset.rows, column - offset.columns))
  model.outside(row, column)
}

fn has_cell(job: Job, row: Int, column: Int) -> Bool {
  0 <= row < job.height and 0 <= column < job.width
}

// Checks that a wave's cells are new and their neighbors are done, and then marks them as done.
fn watch_order(job: Job, wave: Wave<u32, u16>, edit is_done: [Bool]) {
  for k in 0..wave.size {
    for offset in job.offsets {
      (row, column) = (wave.row(k) + offset.rows, wave.column(k) + offset.columns)
      if has_cell(job, row, column) { expect is_done[row * job.width + column] }
    }
  }

  for k in 0..wave.size {
    (row, column) = (wave.row(k), wave.column(k))
    expect has_cell(job, row, column) and not is_done[row * job.width + column]
    is_done[row * job.width + column] = true
  }
}

// Runs a job both ways, and checks the order of its cells and their inputs as well as their values.
fn check(job: Job) {
  (height, width) = (job.height, job.width)
  expected = model.plain_table(job.offsets, height, width)
  grid = List.filled_by(height * width, at => u16.wrap(model.seed(at, 0)))
  per_row = List.filled_by(height, row => u16.wrap(model.seed(row, 1)))
  per_column = List.filled_by(width, column => u16.wrap(model.seed(column, 2)))
  inputs = [Input.grid(grid), :per_row(per_row), :per_column(per_column)]

  var is_done = List.filled(height * width, false)
  table = job.table<u32, u16>(
    inputs,
    (row, column) => watched_outside(job, row, column),
    (wave, edit out) => {
      watch_order(job, wave, edit is_done)
      for k in 0..wave.size {
        (row, column) = (wave.row(k), wave.column(k))
        expect wave.input(0)[k] == grid[row * width + column]
        expect wave.input(1)[k] == per_row[row] and wave.input(2)[k] == per_column[column]
      }

      mix_wave(wave, edit out, job.offsets.size)
    },
  )

  expect is_done.all(done => done) and table == expected

  is_done.fill(false)
  edges = job.edges<u32, u16>(
    inputs,
    (row, column) => watched_outside(job, row, column),
    (wave, edit out) => {
      watch_order(job, wave, edit is_done)
      mix_wave(wave, edit out, job.offsets.size)
    },
  )

  expect is_done.all(done => done) and edges.bottom == expected[(height - 1) * width..]
  expect edges.right == List.filled_by(height, row => expected[row * width + width - 1])
}

fn check_shape(offsets: [Offset], height: Positive, width: Positive, tiling: Tiling) {
  chosen = slant.smallest_for(offsets) else panic("the test's offsets should have a slant")
  check(Job { offsets, slant: chosen, height, width, tiling })
}

fn at(rows: i32, columns: i32) -> Offset { Offset { rows, columns } }

const stencils: List<List<Offset>> = [
  [],
  [at(0, -1), at(-1, -1), at(1, -1)],
  [at(-1, 0), at(0, -1), at(-1, -1)],
  [at(0, -1), at(-1, 1), at(-1, 0), at(-1, -1)],
  [at(-1, 0), at(1, -2)],
  [at(-5, 2), at(0, -7), at(-1, 2)],
  [at(-1, 15), at(0, -1)],
]

test "every small table is computed in a safe order, and equals a plain loop's" {
  offsets = stencils[each(0..7)]
  for tiling in [Tiling { rows: 1, steps: 1 }, Tiling { rows: 3, steps: 4 }] {
    for height in 1..=8 {
      for width in 1..=9 { check_shape(offsets, height, width, tiling) }
    }
  }
}

test "so are tables with whole blocks to transpose, and ragged ones around them" {
  offsets = stencils[each(0..7)]
  (height, width) = each((16, 16), (33, 47), (40, 280))
  check_shape(offsets, height, width, Tiling { rows: 35, steps: 32 })
}

type RowOffset = Int where -6 <= it <= 2
type Lag = Int where 1 <= it <= 9
type Side = Int where 1 <= it <= 50
type Neighbors = List<(RowOffset, Lag)> where it.size <= 5

// The offsets are made from their lags, so that some slant always suits them.
test "so is a table with any stencil, shape and tiling" (
  steepest: Slant,
  neighbors: Neighbors,
  height: Side,
  width: Side,
  tile: (Side, Side),
) {
  offsets = neighbors.map(((rows, lag)) => at(i32(rows), i32(-lag - steepest * rows)))
  check_shape(offsets, height, width, Tiling { rows: tile.0, steps: tile.1 })
}

test "offsets that reach far outside the table need no more memory" {
  (low, high) = (i32.min_value(), i32.max_value())
  far = each(at(low, 0), at(0, low), at(low, high), at(high / 2, low), at(-3, low))
  check_shape([at(0, -1), far, at(-1, 0), at(-9, 1)], 20, 21, Tiling { rows: 4, steps: 16 })
}

test "the package's own tiling works on a table with several bands and tiles" {
  check_shape([at(0, -140), at(-1, 1), at(-257, 0), at(0, -1)], 530, 150, usual_tiling)
}
