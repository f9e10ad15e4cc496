// Times edit distance over a corridor against a plain loop over the same cells, and fails if their
// results differ. Its arguments are the texts' size, and the diagonals on each side of the middle.
import random
import extra/timing
import ../demo/plain
import ../demo/similar

data ResultsDiffer {}

// A plain loop has to keep every row too, before it could trace an alignment back.
fn keep_plain_rows(a: [u8], b: [u8], slack: Size) -> Int {
  var cells = List<i32>()
  cells.reserve_exact(a.size * min(2 * slack + 1, b.size))
  _ = plain.similar_rows(a, b, slack, row => cells.extend(row))
  cells.last() else 0
}

fn compare<E>(name: Str, slack: Size, slow: fn(Size) -> Int, fast: fn(Size) -> Int fails E) {
  if fast(slack) != slow(slack) { fail ResultsDiffer {} }

  slacks = timing.inputs([slack])
  report = timing.run(timing.Options { rounds: 7 }, (edit bench) => {
    bench.time("plain", slacks, slow)
    bench.time("skewed", slacks, fast)
  })

  Console.print("{name}\n{report.comparison_text("plain")}\n")
}

fn main() -> u8 {
  numbers = Env.args().map(arg => Size.of(try arg.to_int()))
  [some(size), some(slack)] = numbers else {
    Log.line("usage: corridor SIZE SLACK")
    return 2
  }

  var rng = random.new(1)
  a = List.filled_by(size, _ => u8(rng.below(4)))
  b = a.map(letter => if rng.below(100) == 0 { u8(rng.below(4)) } else { letter })
  compare(
    "Edit distance (edges)",
    slack,
    each => plain.similar_edit_distance(a, b, each),
    each => similar.edit_distance(a, b, each),
  )

  compare(
    "Alignment (cells)",
    slack,
    each => keep_plain_rows(a, b, each),
    each => similar.alignment(a, b, each).count(step => step is not :keep),
  )
  0
}
