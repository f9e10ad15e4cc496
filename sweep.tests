// Small tilings let small tables have many bands and tiles.
import ./ledger as ledgers
import ./model
import ./slant

fn mix_wave(wave: Wave<u32, u16>, edit out: [u32], neighbors: Size) {
  expect out.size == wave.size and wave.size > 0
  for k in 0..out.size { out[k] = model.seed(wave.row(k), wave.column(k)) }
  for number in 0..neighbors {
    for k, value in wave.neighbor(number) { out[k] = model.mix(out[k], value) }
  }
}

// Gives the model's value, and checks that some cell needs it.
fn watched_outside(job: Job, row: Int, column: Int) -> u32 {
  expect not has_cell(job, row, column)
  expect job.offsets.is_empty()
    or job.offsets.any(offset => has_cell(job, row - offset.rows, column - offset.columns))
  model.outside(row, column)
}

fn noted_outside(job: Job, row: Int, column: Int, edit asked: List<(Int, Int)>) -> u32 {
  asked.push((row, column))
  watched_outside(job, row, column)
}

fn has_cell(job: Job, row: Int, column: Int) -> Bool {
  0 <= row < job.height and 0 <= column < job.width
}

// Checks that a wave's cells are new and their neighbors are done, and then marks them as done.
fn watch_order(job: Job, wave: Wave<u32, u16>, edit is_done: [Bool]) {
  for k in 0..wave.size {
    for offset in job.offsets {
      (row, column) = (wave.row(k) + offset.rows, wave.column(k) + offset.columns)
      if has_cell(job, row, column) { expect is_done[row * job.width + column] }
    }
  }

  for k in 0..wave.size {
    (row, column) = (wave.row(k), wave.column(k))
    expect has_cell(job, row, column) and not is_done[row * job.width + column]
    is_done[row * job.width + column] = true
  }
}

fn watched_wave(
  job: Job,
  inputs: [Input<u16>],
  wave: Wave<u32, u16>,
  edit out: [u32],
  edit is_done: [Bool],
) {
  watch_order(job, wave, edit is_done)
  for number, given in inputs {
    for k, item in wave.input(number) {
      expect item == match given {
        :grid(items) => items[wave.row(k) * job.width + wave.column(k)]
        :per_row(items) => items[wave.row(k)]
        :per_column(items) => items[wave.column(k)]
      }
    }
  }

  mix_wave(wave, edit out, job.offsets.size)
}

fn items_of(size: Size, kind: Int) -> List<u16> {
  List.filled_by(size, at => u16.wrap(model.seed(at, kind)))
}

// Runs a job both ways, and checks the order of its cells and their inputs as well as their values.
fn check(job: Job) {
  (height, width) = (job.height, job.width)
  expected = model.plain_table(job.offsets, height, width)
  (grid, per_row, per_column) =
    (items_of(height * width, 0), items_of(height, 1), items_of(width, 2))

  // Edges are cut differently if there's no grid, so `count` may leave it out.
  inputs = [Input.per_row(per_row), :per_column(per_column), :grid(grid)]
  var is_done = List.filled(height * width, false)
  var ledger = ledgers.start<u32>(job.offsets, height, width, job.last_cell())
  table = job.table<u32, u16>(
    inputs,
    (row, column) => watched_outside(job, row, column),
    (wave, edit out) => watched_wave(job, inputs, wave, edit out, edit is_done),
    edit ledger,
  )

  expect is_done.all(done => done) and table == expected

  for count in [2, 3] {
    is_done.fill(false)
    ledger = ledgers.start<u32>(job.offsets, height, width, job.last_cell())
    edges = job.edges<u32, u16>(
      job.last_cell(),
      inputs[..count],
      (row, column) => watched_outside(job, row, column),
      (wave, edit out) => watched_wave(job, inputs[..count], wave, edit out, edit is_done),
      edit ledger,
    )

    expect is_done.all(done => done) and edges.bottom == expected[(height - 1) * width..]
    expect edges.right == List.filled_by(height, row => expected[row * width + width - 1])
  }
}

// The same for the edges at each of these cells, which may leave other cells out.
fn check_goals(job: Job, cells: [(Int, Int)]) {
  (height, width) = (job.height, job.width)
  table = model.plain_table(job.offsets, height, width)
  (grid, per_row, per_column) =
    (items_of(height * width, 0), items_of(height, 1), items_of(width, 2))
  inputs = [Input.per_row(per_row), :per_column(per_column), :grid(grid)]
  for (row, column) in cells {
    for count in [2, 3] {
      var is_done = List.filled(height * width, false), asked = List<(Int, Int)>()
      goal = job.goal_at(row, column)
      var ledger = ledgers.start<u32>(job.offsets, height, width, goal)
      edges = job.edges<u32, u16>(
        goal,
        inputs[..count],
        (r, c) => noted_outside(job, r, c, edit asked),
        (wave, edit out) => watched_wave(job, inputs[..count], wave, edit out, edit is_done),
        edit ledger,
      )

      expect (edges.bottom, edges.right) == model.plain_edges_at(table, width, row, column)
      for (r, c) in asked { expect job.offsets.is_empty() or is_read(job, is_done, r, c) }
    }
  }
}

// Whether a cell that was computed has this one as a neighbor.
fn is_read(job: Job, is_done: [Bool], row: Int, column: Int) -> Bool {
  job.offsets.any(offset => {
    (r, c) = (row - offset.rows, column - offset.columns)
    has_cell(job, r, c) and is_done[r * job.width + c]
  })
}

fn job_for(offsets: [Offset], height: Side, width: Side, tiling: Tiling) -> Job {
  chosen = slant.smallest_for(offsets) else panic("the test's offsets should have a slant")
  Job { offsets, slant: chosen, height, width, tiling }
}

fn check_shape(offsets: [Offset], height: Side, width: Side, tiling: Tiling) {
  check(job_for(offsets, height, width, tiling))
}

fn tiles_of(rows: TileSide, steps: TileSide) -> Tiling {
  Tiling { rows, steps, tall_rows: rows + 1, corridor_steps: steps }
}

fn at(rows: i32, columns: i32) -> Offset { Offset { rows, columns } }

const stencils: List<List<Offset>> = [
  [],
  [at(0, -1), at(-1, -1), at(1, -1)],
  [at(-1, 0), at(0, -1), at(-1, -1)],
  [at(0, -1), at(-1, 1), at(-1, 0), at(-1, -1)],
  [at(-1, 0), at(1, -2)],
  [at(-5, 2), at(0, -7), at(-1, 2)],
  [at(-1, 15), at(0, -1)],
]

test "every small table is computed in a safe order, and equals a plain loop's" {
  offsets = stencils[each(0..7)]
  for tiling in [tiles_of(1, 1), tiles_of(3, 4)] {
    for height in 1..=8 {
      for width in 1..=9 { check_shape(offsets, height, width, tiling) }
    }
  }
}

test "so are tables with whole blocks to transpose, and ragged ones around them" {
  offsets = stencils[each(0..7)]
  (height, width) = each((16, 16), (33, 47), (40, 280))
  check_shape(offsets, height, width, tiles_of(35, 32))
}

type RowOffset = Int where -6 <= it <= 2
type Lag = Int where 1 <= it <= 9
type Small = Int where 1 <= it <= 50
type Neighbors = List<(RowOffset, Lag)> where it.size <= 5

// The offsets are made from their lags, so that some slant always suits them.
fn lagging(steepest: Slant, neighbors: Neighbors) -> List<Offset> {
  neighbors.map(((rows, lag)) => at(i32(rows), i32(-lag - steepest * rows)))
}

test "so is a table with any stencil, shape and tiling" (
  steepest: Slant,
  neighbors: Neighbors,
  height: Small,
  width: Small,
  tile: (Small, Small),
) {
  check_shape(lagging(steepest, neighbors), height, width, tiles_of(tile.0, tile.1))
}

type Across = Int where -17 <= it <= 15
type Close = List<(Bool, Across)> where it.size <= 4

fn close_by(neighbors: Close) -> List<Offset> {
  neighbors.map(((is_above, across)) => {
    if is_above { at(-1, i32(across)) } else { at(0, i32(min(-across.abs(), -1))) }
  })
}

// Few of that test's stencils suit a ring, and nearly all of this one's do.
test "so is a table whose cells read only their own row and the one above" (
  neighbors: Close,
  height: Small,
  width: Small,
  tile: (Small, Small),
) {
  check_shape(close_by(neighbors), height, width, tiles_of(tile.0, tile.1))
}

// Each bit chooses one of the neighbors within two columns, in the cell's row and the one above.
fn within_two_columns(chosen: Int) -> List<Offset> {
  close = [at(0, -2), at(0, -1), at(-1, -2), at(-1, -1), at(-1, 0), at(-1, 1), at(-1, 2)]
  List.filled_by(7, n => n).filter(n => (chosen >> n) & 1 == 1).map(n => close[n])
}

test "so is every such stencil that reaches up to two columns" {
  offsets = within_two_columns(each(0..1 << 7))
  for width in 1..=6 { check_shape(offsets, 5, width, tiles_of(2, 3)) }
}

test "offsets that reach far outside the table need no more memory" {
  (low, high) = (i32.min_value(), i32.max_value())
  far = each(at(low, 0), at(0, low), at(low, high), at(high / 2, low), at(-3, low))
  check_shape([at(0, -1), far, at(-1, 0), at(-9, 1)], 20, 21, tiles_of(4, 16))
}

test "the package's own tiling works on a table with several bands and tiles" {
  check_shape([at(0, -140), at(-1, 1), at(-257, 0), at(0, -1)], 530, 150, usual_tiling)
}

test "cells may read their whole row and column, and beyond" {
  offsets = List.filled_by(60, n => i32(-1 - n)).flat_map(back => [at(back, 0), at(0, back)])
  check_shape(offsets, 40, 50, tiles_of(8, 32))
}

test "a long reach to the left works with the shorter bands that it gets" {
  offsets = [at(0, -1), at(-1, 0), at(-1, -900), at(-100, 0)]
  job = Job { offsets, slant: 1, height: 210, width: 1000, tiling: usual_tiling }
  expect job.band_rows() == 96
  check(job)
}

test "so does a reach upward of nearly the table's height, which leaves its last band short" {
  (height, rows) = (each(33..50), each(16, 17, 32))
  check_shape([at(0, -1), at(i32(-rows), 0)], height, 20, tiles_of(16, 16))
}

fn check_every_goal(job: Job) {
  check_goals(job, List.filled_by(job.height * job.width, n => (n / job.width, n % job.width)))
}

test "the edges at every cell of a small table are computed in a safe order, and are the table's" {
  offsets = stencils[each(0..7)]
  (height, width) = each((1, 9), (8, 1), (8, 9), (4, 18))
  check_every_goal(job_for(offsets, height, width, each(tiles_of(1, 1), tiles_of(3, 4))))
}

test "so are they for every stencil that reaches up to two columns" {
  offsets = within_two_columns(each(0..1 << 7))
  check_every_goal(job_for(offsets, 4, 7, tiles_of(2, 3)))
}

test "so are they where there are whole blocks to transpose" {
  job = job_for(stencils[each(0..7)], 75, 90, tiles_of(35, 32))
  check_goals(job, [(15, 15), (34, 31), (35, 32), (74, 0), (0, 89), (70, 88)])
}

test "so are they with any stencil, shape and tiling" (
  steepest: Slant,
  neighbors: Neighbors,
  close: Close,
  shape: (Small, Small),
  cell: (Size, Size),
  tile: (Small, Small),
) {
  for offsets in [lagging(steepest, neighbors), close_by(close)] {
    job = job_for(offsets, shape.0, shape.1, tiles_of(tile.0, tile.1))
    check_goals(job, [(cell.0 % job.height, cell.1 % job.width)])
  }
}

test "so are they if offsets that fit the table are too long for the part that's computed" {
  offsets = List.filled_by(12, n => i32(-1 - 4 * n)).flat_map(back => [at(back, 0), at(0, back)])
  job = job_for(offsets + each([], [at(2, -9)]), 40, 50, tiles_of(each(8, 48), 16))
  check_goals(job, [(0, 0), (3, 20), (20, 3), (39, 30), (30, 49)])
}

test "so are they if an offset reaches rows of the part, but only left of it" {
  job = job_for([at(-1, 0), at(-20, -30), at(0, -45)], 60, 50, tiles_of(8, 16))
  goal = job.goal_at(59, 29)
  cut = job.cut_for<u16>(goal, [])
  expect cut.widest == 30 and job.rows_read_above(goal, cut.band_rows) == 1
  check_goals(job, [(59, 29), (59, 30), (19, 49), (20, 49)])
}
