#!/bin/sh
# Checks what a program that adds the package sees: how many guards it's told of, and that its
# release has none of the package's proofs to make, even if its functions have effects and can fail.
set -e
most_guards=87
package=$PWD
folder=$(mktemp -d)
trap 'rm -rf "$folder"' EXIT
cd "$folder"
stet new importer tool empty > log 2>&1
cd importer

fail() {
  cat ../log
  echo "$1"
  exit 1
}

stet add "$package" local/diagonal > ../log 2>&1 || fail "The package can't be added."
guards=$(sed -n 's/.* has \([0-9]*\) unproved guards.*/\1/p' ../log)
[ "$guards" -le $most_guards ] || fail "There are $guards unproved guards, up from $most_guards."

cat > src/main.stet <<'PROGRAM'
import local/diagonal { Plan, left, up }

data Overdrawn {}

fn main() {
  costs: List<i32> = [1, 3, 1, 1, 5, 1]
  var waves = 0
  table = Plan([up, left]).table<i32, i32>(
    height: 2,
    width: 3,
    [:grid(costs)],
    (row, column) => if row + column == -1 { 0 } else { 1_000_000 },
    (wave, edit out) => {
      waves += 1
      Log.line("wave {waves}")
      (above, before, cost) = (wave.neighbor(0), wave.neighbor(1), wave.input(0))
      for k in 0..out.size { out[k] = min(above[k], before[k]) + cost[k] }
      if out.any(total => total > 100) { fail Overdrawn {} }
    },
  )

  Console.print("{table} costs {table[5]}")
}
PROGRAM

stet release > ../log 2>&1 || fail "The program can't be released."
! grep -q '^Proved' ../log || fail "The program's release had to prove the package's claims."
[ "$(out/main 2> /dev/null)" = "[1, 4, 5, 2, 7, 6] costs 6" ] || fail "The table is wrong."
