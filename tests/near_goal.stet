// Checks the edges at a cell near the start of a large table, and their time and memory, in a real
// build.
import diagonal { Edges, Offset, Plan, Wave, left, up, up_left, up_right }
import unix { Process }

data Mismatch { what: Text }

fn one_way_in(row: Int, column: Int) -> i32 {
  if row == -1 and column == 0 { 0 } else { 1_000_000 }
}

inline fn add_cheaper(wave: Wave<i32, i32>, edit out: [i32]) {
  (above, before, cost) = (wave.neighbor(0), wave.neighbor(1), wave.input(0))
  for k in 0..out.size { out[k] = min(above[k], before[k]) +% cost[k] }
}

// The best of a few, since the machine may be busy.
fn time_of<E>(work: fn() fails E) -> Duration {
  var best = 1h
  for _ in 0..5 {
    start = Clock.monotonic()
    work()
    best = min(best, Clock.monotonic() - start)
  }

  best
}

fn check_map() {
  (plan, side) = (Plan([up, left]), 10_000)
  costs = List.filled_by(side * side, at => i32(1 + (7 * (at / side) + 13 * (at % side)) % 9))
  whole = time_of(() => {
    edges = plan.edges(side, side, [:grid(costs)], one_way_in, add_cheaper)
    if edges.bottom.last() != edges.right.last() { fail Mismatch { what: "the map's corner" } }
  })

  chosen = time_of(() => {
    edges = plan.edges_at(side, side, 999, 999, [:grid(costs)], one_way_in, add_cheaper)
    for edge in [edges.bottom, edges.right] {
      if edge.size != 1000 or edge.last() != 6661 {
        fail Mismatch { what: "the map's edge, {edge}" }
      }
    }
  })

  Console.print("The map's edges took {whole}, and those at (999, 999) took {chosen}.")
  if chosen * 10 >= whole { fail Mismatch { what: "the map's time" } }
}

fn check_texts() {
  size = 1_000_000
  a = List.filled(size, u8('a'))
  b = List.filled_by(size, at => if at % 1000 == 0 { u8('b') } else { u8('a') })
  start = Clock.monotonic()
  edges = Plan([up, left, up_left]).edges_at<i32, u8>(
    size,
    size,
    row: 999,
    column: 1999,
    [:per_row(a), :per_column(b)],
    (row, column) => i32(max(row, column) + 1),
    (wave, edit out) => {
      (above, before, corner) = (wave.neighbor(0), wave.neighbor(1), wave.neighbor(2))
      (from, to) = (wave.input(0), wave.input(1))
      for k in 0..out.size {
        replaced = corner[k] + if from[k] == to[k] { 0 } else { 1 }
        out[k] = min(min(above[k], before[k]) + 1, replaced)
      }
    },
  )

  took = Clock.monotonic() - start
  Console.print("The texts' edges at (999, 1999) took {took}.")
  if took >= 10s { fail Mismatch { what: "the texts' time" } }

  (bottom, right) = (edges.bottom, edges.right)
  if bottom.size != 2000 or (bottom[0], bottom[999], bottom[1999]) != (1000, 1, 1000) {
    fail Mismatch { what: "the texts' bottom edge, {bottom}" }
  }

  if right.size != 1000 or (right[0], right[999]) != (1999, 1000) {
    fail Mismatch { what: "the texts' right edge, {right}" }
  }
}

// A cell is 1 plus its greatest neighbor.
fn longest_chains(offsets: [Offset], shape: (Size, Size), cell: (Int, Int)) -> Edges<i32> {
  Plan(offsets).edges_at<i32, u8>(
    shape.0,
    shape.1,
    cell.0,
    cell.1,
    [],
    (_, _) => 1,
    (wave, edit out) => {
      out.fill(0)
      for number in 0..offsets.size {
        for k, value in wave.neighbor(number) { out[k] = max(out[k], value + 1) }
      }
    },
  )
}

// The peak is the whole run's so far, so this has to be called before anything large is made.
fn check_peak(what: Str) {
  :ok(_, _, peak) = Process.resource_usage() else fail Mismatch { what: "no peak for {what}" }
  if peak >= 100_000_000 { fail Mismatch { what: "{peak} bytes for {what}" } }
}

fn check_kept_results() {
  var kept = List<Edges<i32>>()
  for _ in 0..1000 {
    kept.push(longest_chains([up_left, up, up_right], (10, 1_000_000), (2, 9)))
    check_peak("{kept.size} kept results")
  }

  if kept.any(edges => edges.bottom != List.filled(10, i32(4)) or edges.right != [2, 3, 4]) {
    fail Mismatch { what: "the kept results" }
  }
}

fn check_long_offset(offsets: [Offset], side: Size, cell: (Int, Int), expected: Edges<i32>) {
  what = "a long offset in {side} x {side}"
  start = Clock.monotonic()
  edges = longest_chains(offsets, (side, side), cell)
  if Clock.monotonic() - start >= 2s { fail Mismatch { what: "the time for {what}" } }
  if edges != expected { fail Mismatch { what: "the edges for {what}" } }
  check_peak(what)
}

fn check_long_offsets() {
  first = Edges<i32> { bottom: [2], right: [2] }
  check_long_offset([up, Offset { rows: 0, columns: -500_000 }], 1_000_000, (0, 0), first)

  down = Offset { rows: 1, columns: -2 }
  tenth = Edges<i32> {
    bottom: [11, 11, 13, 13, 15, 15, 17, 17, 19, 19],
    right: [10, 11, 12, 13, 14, 15, 16, 17, 18, 19],
  }

  check_long_offset([up, down, Offset { rows: 0, columns: -1000 }], 1_000_000, (9, 9), tenth)
  check_long_offset([up, down, Offset { rows: 0, columns: -50_000 }], 100_000, (9, 9), tenth)
}

fn main() {
  check_kept_results()
  check_long_offsets()
  check_map()
  check_texts()
}
