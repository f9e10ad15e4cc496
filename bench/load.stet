// Times a mix of ordinary callers' work, after checking each part's answer against a plain loop.
// Its argument, if any, picks the parts whose names contain it.
import diagonal { Offset, Plan, left, up }
import random
import extra/timing
import ../demo/plain
import ../demo/recipes

data ResultsDiffer { name: Text }

data Texts { a: List<u8>, b: List<u8> }

data Grid<I> { items: List<I>, height: Size, width: Size }

fn dna(edit rng: random.Rng, height: Size, width: Size) -> Texts {
  a = List.filled_by(height, _ => "ACGT"[rng.below(4)])
  Texts { a, b: List.filled_by(width, _ => "ACGT"[rng.below(4)]) }
}

fn picture(edit rng: random.Rng, height: Size, width: Size) -> Grid<u8> {
  Grid { items: List.filled_by(height * width, _ => u8(rng.below(256))), height, width }
}

fn costs(edit rng: random.Rng, height: Size, width: Size) -> Grid<F32> {
  Grid { items: List.filled_by(height * width, _ => F32(rng.float())), height, width }
}

// Repeats a part for about a second, and prints the time of one call.
fn time_part<I: Copy + Owned, R: Owned + Equal, E>(
  name: Str,
  make_inputs: fn() -> List<I>,
  slow: fn(I) -> R,
  fast: fn(I) -> R fails E,
) {
  if Env.args().first()?.utf8_lossy() is some(wanted) and not name.contains(wanted) { return }

  values = make_inputs()
  if values.any(value => fast(value) != slow(value)) { fail ResultsDiffer { name } }

  inputs = timing.inputs(values)
  options = timing.Options { time_per_case: 1s, rounds: 7 }
  report = timing.run(options, (edit bench) => bench.time(name, inputs, fast))
  for case in report.cases {
    median = (case.median() / 1000.0).to_fixed(2).pad_start(10)
    best = (case.best() / 1000.0).to_fixed(2).pad_start(10)
    Console.print("{name.pad_end(24)} {median} us, at best {best}")
  }
}

fn time_distance(name: Str, make_inputs: fn() -> List<Texts>) {
  time_part(
    "distance {name}",
    make_inputs,
    texts => plain.edit_distance(texts.a, texts.b),
    texts => recipes.edit_distance(texts.a, texts.b),
  )
}

fn time_alignment(edit rng: random.Rng, height: Size, width: Size) {
  time_part(
    "alignment {height}x{width}",
    () => [dna(edit rng, height, width)],
    texts => plain.local_alignment(texts.a, texts.b),
    texts => recipes.local_alignment(texts.a, texts.b),
  )
}

fn time_dither(edit rng: random.Rng, height: Size, width: Size) {
  time_part(
    "dither {height}x{width}",
    () => [picture(edit rng, height, width)],
    grid => plain.dither(grid.items, grid.height, grid.width),
    grid => recipes.dither(grid.items, grid.height, grid.width),
  )
}

fn time_paths(edit rng: random.Rng, height: Size, width: Size) {
  time_part(
    "paths {height}x{width}",
    () => [costs(edit rng, height, width)],
    grid => plain.cheapest_paths(grid.items, grid.height, grid.width),
    grid => recipes.cheapest_paths(grid.items, grid.height, grid.width),
  )
}

// An unusual calculation, whose cells read the texts and a third neighbor that's further away.
fn far_edges(texts: Texts, far: Offset) -> List<i32> {
  edges = Plan([up, left, far]).edges<i32, u8>(
    texts.a.size,
    texts.b.size,
    [:per_row(texts.a), :per_column(texts.b)],
    (_, _) => 0,
    (wave, edit out) => {
      (above, before, third) = (wave.neighbor(0), wave.neighbor(1), wave.neighbor(2))
      (from, to) = (wave.input(0), wave.input(1))
      for k in 0..out.size {
        out[k] = max(max(above[k], before[k]), third[k] + if from[k] == to[k] { 1 } else { 0 })
      }
    },
  )

  take edges.bottom
}

fn plain_far_edges(texts: Texts, far: Offset) -> List<i32> {
  width = texts.b.size
  var table = List.filled(texts.a.size * width, i32(0))
  for row, from in texts.a {
    for column, to in texts.b {
      var best: i32 = 0
      for number, offset in [up, left, far] {
        (r, c) = (row + offset.rows, column + offset.columns)
        neighbor = if r >= 0 and 0 <= c < width { table[r * width + c] } else { 0 }
        best = max(best, neighbor + if number == 2 and from == to { 1 } else { 0 })
      }

      table[row * width + column] = best
    }
  }

  table.last_items(width)
}

fn time_far(edit rng: random.Rng, far: Offset) {
  time_part(
    "neighbor at {far.rows},{far.columns}",
    () => [dna(edit rng, 3000, 3000)],
    texts => plain_far_edges(texts, far),
    texts => far_edges(texts, far),
  )
}

fn main() {
  var rng = random.new(1)
  time_distance("30000x30000", () => [dna(edit rng, 30_000, 30_000)])
  time_distance("50 to 300", () => {
    List.filled_by(1000, _ => dna(edit rng, 50 + rng.below(251), 50 + rng.below(251)))
  })

  time_alignment(edit rng, 150, 400)
  time_alignment(edit rng, 5000, 5000)
  time_dither(edit rng, 1080, 1920)
  time_dither(edit rng, 4000, 6000)
  time_paths(edit rng, 4000, 4000)
  time_paths(edit rng, 100_000, 40)

  // Tiny and unusual tables, which tuning for the others mustn't slow down.
  Console.print("")
  time_distance("6x7", () => [dna(edit rng, 6, 7)])
  time_distance("100000x3", () => [dna(edit rng, 100_000, 3)])
  time_distance("3x100000", () => [dna(edit rng, 3, 100_000)])
  time_dither(edit rng, 8, 8)
  time_dither(edit rng, 20_000, 100)
  time_paths(edit rng, 40, 100_000)
  time_paths(edit rng, 200, 200)
  time_paths(edit rng, 1024, 1024)
  time_far(edit rng, Offset { rows: -1, columns: 1 })
  time_far(edit rng, Offset { rows: -2, columns: -2 })
  time_far(edit rng, Offset { rows: -2, columns: 3 })
}
