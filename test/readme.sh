#!/bin/sh
# Copies README.md's two examples of cheapest paths as a user would, changes only the map, its size
# and the goal, and checks their costs in a real build.
set -e
package=$PWD
folder=$(mktemp -d)
trap 'rm -rf "$folder"' EXIT
cd "$folder"
stet new reader tool empty > log 2>&1
cd reader
stet add "$package" local/diagonal > ../log 2>&1

example() {
  awk -v wanted="$1" '/^```/ { inside = /stet/ && ++count == wanted; next } inside' \
    "$package/README.md" |
    sed -E '/costs: List/d
      s/(height|width|row|column): [0-9]+,/\1: given_\1,/
      s/Console.print\(".*\{(table|edges).*/\1/'
}

map='costs: [i32], given_height: Size, given_width: Size'
{
  example 1 | sed "s/^fn main()/pub fn table_for($map) -> List<i32>/"
  echo "pub fn edges_for($map, given_row: Int, given_column: Int) -> diagonal.Edges<i32> {"
  example 2 | sed 's/^/  /'
  echo "}"
} > src/examples.stet

cat > src/main.stet <<'PROGRAM'
import ./examples { edges_for, table_for }

data Mismatch { what: Text }

fn check_dear_maps() {
  row = table_for(List.filled(3, i32(600_000)), 1, 3)
  if row != [600_000, 1_200_000, 1_800_000] { fail Mismatch { what: "the dear row, {row}" } }

  corner = table_for(List.filled(10_000 * 10_000, i32(200)), 10_000, 10_000).last() else 0
  if corner != 3_999_800 { fail Mismatch { what: "the far corner, {corner}" } }

  edges = edges_for(List.filled(12, i32(600_000)), 3, 4, 1, 2)
  if edges.bottom != [1_200_000, 1_800_000, 2_400_000] or edges.right != [1_800_000, 2_400_000] {
    fail Mismatch { what: "the dear goal, {edges.bottom} and {edges.right}" }
  }
}

fn main() {
  check_dear_maps()
}
PROGRAM

stet build src/main.stet -o tmp/main
tmp/main
