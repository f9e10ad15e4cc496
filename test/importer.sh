#!/bin/sh
# Checks what a program that adds the package sees: how many guards it's told of, and that its
# release has none of the package's proofs to make, even if its functions have effects and can fail.
# Once it has a claim of its own, its release has to find them all. slow/claims.sh tries more types.
set -e
most_guards=128
package=$PWD
folder=$(mktemp -d)
trap 'rm -rf "$folder"' EXIT
cd "$folder"
stet new importer tool empty > log 2>&1
cd importer

fail() {
  cat ../log
  echo "$1"
  exit 1
}

stet add "$package" local/diagonal > ../log 2>&1 || fail "The package can't be added."
guards=$(sed -n 's/.* has \([0-9]*\) unproved guards.*/\1/p' ../log)
[ "$guards" -le $most_guards ] || fail "There are $guards unproved guards, up from $most_guards."

cat > src/main.stet <<'PROGRAM'
import local/diagonal { Columns, Corridor, Plan, left, up }

data Overdrawn {}

fn main() {
  costs: List<i32> = [1, 3, 1, 1, 5, 1]
  var waves = 0
  table = Plan([up, left]).table<i32, i32>(
    height: 2,
    width: 3,
    [:grid(costs)],
    (row, column) => if row + column == -1 { 0 } else { 1_000_000 },
    (wave, edit out) => {
      waves += 1
      Log.line("wave {waves}")
      (above, before, cost) = (wave.neighbor(0), wave.neighbor(1), wave.input(0))
      for k in 0..out.size { out[k] = min(above[k], before[k]) + cost[k] }
      if out.any(total => total > 100) { fail Overdrawn {} }
    },
  )

  Console.print("{table} costs {table[5]}")

  paths = Plan([up, left]).corridor_cells<i32, i32>(
    Corridor.by_diagonals(2, 3, 0, 1),
    [],
    (_, _) => 1,
    (wave, edit out) => {
      Log.line("wave at row {wave.row(0)}")
      for k in 0..out.size { out[k] = wave.neighbor(0)[k] + wave.neighbor(1)[k] }
      if out.any(total => total > 100) { fail Overdrawn {} }
    },
  )

  edges = Plan([]).corridor_edges<i32, i32>(
    Corridor.by_rows(1, 3, [Columns { start: 1, end: 3 }]),
    [],
    (_, _) => 0,
    (_, edit out) => out.fill(7),
  )

  Console.print("{paths.cells} ends in {paths.get(1, 2) else 0}, and {edges.bottom.cells[0]}")

  chosen = Plan([up, left]).edges_at<i32, i32>(
    height: 2,
    width: 3,
    row: 1,
    column: 1,
    [:grid(costs)],
    (row, column) => if row + column == -1 { 0 } else { 1_000_000 },
    (wave, edit out) => {
      Log.line("wave at column {wave.column(0)}")
      for k, cost in wave.input(0) { out[k] = min(wave.neighbor(0)[k], wave.neighbor(1)[k]) + cost }
      if out.any(total => total > 100) { fail Overdrawn {} }
    },
  )

  Console.print("{chosen.bottom} and {chosen.right} end in {chosen.right[1]}")
}
PROGRAM

stet release > ../log 2>&1 || fail "The program can't be released."
! grep -q '^Proved' ../log || fail "The program's release had to prove the package's claims."
[ "$(out/main 2> /dev/null)" = "[1, 4, 5, 2, 7, 6] costs 6
[2, 3, 4, 5] ends in 5, and 7
[2, 7] and [4, 7] end in 7" ] || fail "The table, a corridor or the chosen edges are wrong."

cat >> src/main.stet <<'PROGRAM'

fn twice(n: u8) -> Int {
  claim result >= n

  2 * Int(n)
}
PROGRAM

stet release --fresh > ../log 2>&1 || fail "The program can't be released with a claim of its own."
