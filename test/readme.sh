#!/bin/sh
# Copies README.md's two examples of cheapest paths as a user would. The first has to release beside
# a claim of the user's. With only the map, its size and the goal changed, both have to give the
# true costs in a real build.
set -e
package=$PWD
folder=$(mktemp -d)
trap 'rm -rf "$folder"' EXIT
cd "$folder"
stet new reader tool empty > log 2>&1
cd reader
stet add "$package" local/diagonal > ../log 2>&1

example() {
  awk -v wanted="$1" '/^```/ { inside = /stet/ && ++count == wanted; next } inside' \
    "$package/README.md"
}

example 1 > src/main.stet
cat >> src/main.stet <<'PROGRAM'

fn twice(n: u8) -> Int {
  claim result >= n

  2 * Int(n)
}
PROGRAM

stet release --fresh
[ "$(out/main)" = "slant 1: [1, 4, 5, 2, 7, 6]" ] || { echo "The first example is wrong."; exit 1; }

for_any_map() {
  sed -E '/costs: List/d
    s/(height|width|row|column): [0-9]+,/\1: given_\1,/
    s/Console.print\(".*\{(table|edges).*/\1/'
}

map='costs: [i32], given_height: Size, given_width: Size'
{
  example 1 | for_any_map | sed "s/^fn main()/pub fn table_for($map) -> List<i32>/"
  echo "pub fn edges_for($map, given_row: Int, given_column: Int) -> diagonal.Edges<i32> {"
  example 2 | for_any_map | sed 's/^/  /'
  echo "}"
} > src/examples.stet

cat > src/main.stet <<'PROGRAM'
import random
import tasks
import ./examples { edges_for, table_for }

data Mismatch { what: Text }

fn check_dear_maps() {
  row = table_for(List.filled(3, i32(600_000)), 1, 3)
  if row != [600_000, 1_200_000, 1_800_000] { fail Mismatch { what: "the dear row, {row}" } }

  corner = table_for(List.filled(10_000 * 10_000, i32(200)), 10_000, 10_000).last() else 0
  if corner != 3_999_800 { fail Mismatch { what: "the far corner, {corner}" } }

  edges = edges_for(List.filled(12, i32(600_000)), 3, 4, 1, 2)
  if edges.bottom != [1_200_000, 1_800_000, 2_400_000] or edges.right != [1_800_000, 2_400_000] {
    fail Mismatch { what: "the dear goal, {edges.bottom} and {edges.right}" }
  }
}

// A plain loop, with wider totals and no value for outside.
fn true_totals(costs: [i32], width: Size) -> List<Int> {
  var totals = List<Int>()
  for at, cost in costs {
    var ways_in = List<Int>()
    if at >= width { ways_in.push(totals[at - width]) }
    if at % width > 0 { ways_in.push(totals[at - 1]) }
    totals.push((ways_in.min() else 0) + cost)
  }

  totals
}

// An example has to give the true totals. It may only stop if some total in the map doesn't fit.
fn check_answer<E: Copy>(
  expected: [Int],
  totals: [Int],
  example: concurrent fn() -> List<i32> fails E,
) {
  found = tasks.isolated(example) catch tasks.StopReport(_) {
    if totals.any(total => total > i32.max_value()) { return }
    fail Mismatch { what: "a stop, where the totals are {totals}" }
  }

  if found.map(total => Int(total)) != expected {
    fail Mismatch { what: "{found}, which should be {expected}" }
  }
}

// Costs come in every size, and some maps' last totals are within one of the most that fits.
fn check_drawn_map(edit rng: random.Rng) {
  (height, width) = (rng.between(1, 1 << rng.below(7)), rng.between(1, 1 << rng.below(7)))
  dearest = 1 << rng.below(32)
  var drawn = List.filled_by(height * width, _ => i32(rng.below(dearest)))
  if rng.chance(0.3) {
    room = i32.max_value() - true_totals(drawn, width)[drawn.size - 1]
    if room > 0 { drawn[0] = i32.of(drawn[0] + room + rng.between(-1, 1)) else i32.max_value() }
  }

  costs = take drawn
  totals = true_totals(costs, width)
  check_answer(totals, totals, () => table_for(costs, height, width))

  (row, column) = (rng.below(height), rng.below(width))
  right = List.filled_by(row + 1, above => totals[above * width + column])
  check_answer(totals[row * width..][..=column] + right, totals, () => {
    edges = edges_for(costs, height, width, row, column)
    edges.bottom + edges.right
  })
}

fn main() {
  var rng = random.new(1)
  for _ in 0..2000 { check_drawn_map(edit rng) }
  check_dear_maps()
}
PROGRAM

stet build src/main.stet -o tmp/main

# Each stop is logged, so only the last line can say what failed.
tmp/main 2> ../log || { tail -n 1 ../log; exit 1; }
