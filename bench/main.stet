// Times the demo's recipes against plain loops, and fails if their results differ.
// Its arguments are a height and a width.
import random
import extra/timing
import ../demo/plain
import ../demo/recipes

data ResultsDiffer { recipe: Text }

// Each version takes the table's height and width.
fn compare<R: Owned + Equal, E>(
  recipe: Str,
  shape: (Size, Size),
  slow: fn(Size, Size) -> R,
  fast: fn(Size, Size) -> R fails E,
) {
  if fast(shape.0, shape.1) != slow(shape.0, shape.1) { fail ResultsDiffer { recipe } }

  shapes = timing.inputs([shape])
  report = timing.run(timing.Options { rounds: 7 }, (edit bench) => {
    bench.time("plain", shapes, ((height, width)) => slow(height, width))
    bench.time("skewed", shapes, ((height, width)) => fast(height, width))
  })

  Console.print("{recipe}\n{report.comparison_text("plain")}\n")
}

fn main() -> u8 {
  sides = Env.args().map(arg => Size.of(try arg.to_int()))
  [some(height), some(width)] = sides else {
    Log.line("usage: bench HEIGHT WIDTH")
    return 2
  }

  shape = (height, width)
  var rng = random.new(1)
  a = List.filled_by(height, _ => u8(rng.below(4)))
  b = List.filled_by(width, _ => u8(rng.below(4)))
  compare(
    "Edit distance",
    shape,
    (h, w) => plain.edit_distance(a[..h], b[..w]),
    (h, w) => recipes.edit_distance(a[..h], b[..w]),
  )

  // Its 16-bit scores suit only texts of up to 16,383 letters.
  if min(height, width) * recipes.match_gain <= i16.max_value() {
    compare(
      "Local alignment",
      shape,
      (h, w) => plain.local_alignment(a[..h], b[..w]),
      (h, w) => recipes.local_alignment(a[..h], b[..w]),
    )
  }

  pixels = List.filled_by(height * width, _ => u8(rng.below(256)))
  compare(
    "Dithering",
    shape,
    (h, w) => plain.dither(pixels, h, w),
    (h, w) => recipes.dither(pixels, h, w),
  )

  costs = pixels.map(pixel => F32(pixel))
  compare(
    "Cheapest paths",
    shape,
    (h, w) => plain.cheapest_paths(costs, h, w),
    (h, w) => recipes.cheapest_paths(costs, h, w),
  )
  0
}
