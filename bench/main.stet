// Times the demo's recipes against plain loops, and fails if their results differ.
// Its arguments are a height and a width.
import random
import ../demo/plain
import ../demo/recipes

data ResultsDiffer { recipe: Text }

// Runs work for at least a fifth of a second, and returns its best time and its result.
fn best_time<R: Owned, E>(work: fn() -> R fails E) -> (Duration, R) fails E {
  var best = 24h
  began = Clock.monotonic()
  loop {
    start = Clock.monotonic()
    result = work()
    best = min(best, Clock.monotonic() - start)
    if Clock.monotonic() - began >= 200ms { return (best, result) }
  }
}

fn compare<R: Owned + Equal, E>(
  recipe: Str,
  cells: Size,
  slow: fn() -> R,
  fast: fn() -> R fails E,
) {
  (plain_time, expected) = best_time(slow)
  (time, result) = best_time(fast)
  if result != expected { fail ResultsDiffer { recipe } }
  before = plain_time.float_seconds() * 1e9 / F64(cells)
  after = time.float_seconds() * 1e9 / F64(cells)
  Console.print(
    "{recipe.pad_end(15)} plain {before.to_fixed(2)} ns a cell, skewed {after.to_fixed(2)}, {(before / after).to_fixed(1)}x"
  )
}

fn main() -> u8 {
  sides = Env.args().filter_map(arg => Size.of(try arg.to_int()))
  [height, width] = sides else {
    Log.line("usage: bench HEIGHT WIDTH")
    return 2
  }

  cells = height * width
  var rng = random.new(1)
  a = List.filled_by(height, _ => u8(rng.below(4)))
  b = List.filled_by(width, _ => u8(rng.below(4)))
  compare(
    "edit distance",
    cells,
    () => plain.edit_distance(a, b),
    () => recipes.edit_distance(a, b),
  )

  pixels = List.filled_by(cells, _ => u8(rng.below(256)))
  compare(
    "dither",
    cells,
    () => plain.dither(pixels, height, width),
    () => recipes.dither(pixels, height, width),
  )

  costs = pixels.map(pixel => F32(pixel))
  compare(
    "cheapest paths",
    cells,
    () => plain.cheapest_paths(costs, height, width),
    () => recipes.cheapest_paths(costs, height, width),
  )
  0
}
