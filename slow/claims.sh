#!/bin/sh
# Releases programs that have claims of their own, with each call and many types of cell. Each one
# proves the package's conditions again, with nothing saved. It has to pass `stet prove` first, whose
# search is shorter than a release's, so that a proof that only just passes is found here and not by
# a user. Run it from the package's folder. It takes about ten minutes.
set -e
package=$PWD
folder=$(mktemp -d)
trap 'rm -rf "$folder"' EXIT

arguments_for() {
  case $1 in
    table | edges) echo '2, 3' ;;
    edges_at) echo '2, 3, 1, 1' ;;
    corridor_*) echo 'diagonal.Corridor.by_diagonals(2, 3, 0, 1)' ;;
  esac
}

cells_of() {
  case $1 in
    table) echo 'found' ;;
    edges | edges_at) echo 'found.bottom + found.right' ;;
    corridor_cells) echo 'found.cells' ;;
    corridor_edges) echo 'found.bottom.cells + found.right.cells' ;;
  esac
}

answer_of() {
  case $1 in
    table) echo '[1, 4, 5, 2, 7, 6]' ;;
    edges) echo '[2, 7, 6, 5, 6]' ;;
    edges_at) echo '[2, 7, 4, 7]' ;;
    corridor_cells) echo '[1, 4, 9, 10]' ;;
    corridor_edges) echo '[9, 10, 10]' ;;
  esac
}

# Takes the calls, the declaration of Cell, the Cell for a byte `n`, and the Int for a `cell`.
program() {
  cat <<PROGRAM
import local/diagonal { Plan, left, up }

$2

fn cell_of(n: u8) -> Cell { $3 }

fn number_of(cell: Cell) -> Int { $4 }

fn twice(n: u8) -> Int {
  claim result >= n

  2 * Int(n)
}
PROGRAM
  for call in $1; do
    cat <<PROGRAM

fn by_$call(costs: [Cell]) -> List<Cell> {
  found = Plan([up, left]).$call<Cell, Cell>(
    $(arguments_for "$call"),
    [:grid(costs)],
    (row, column) => cell_of(if row + column == -1 { 0 } else { 100 }),
    (wave, edit out) => for k, cost in wave.input(0) {
      least = min(number_of(wave.neighbor(0)[k]), number_of(wave.neighbor(1)[k]))
      out[k] = cell_of(u8(least + number_of(cost)))
    },
  )

  $(cells_of "$call")
}
PROGRAM
  done

  printf '\nfn main() {\n  costs = [u8(1), 3, 1, 1, 5, 1].map(cell_of)\n'
  for call in $1; do echo "  Console.print(\"{by_$call(costs).map(number_of)}\")"; done
  echo '}'
}

# Takes what the program should print, and reads the program from its input.
release() {
  rm -rf "$folder/importer" "$folder/cache"
  export STET_CACHE="$folder/cache"
  cd "$folder"
  stet new importer tool empty > log 2>&1
  cd importer
  cat > src/main.stet
  { stet add "$package" local/diagonal && stet prove && stet release; } > ../log 2>&1 ||
    { cat ../log; exit 1; }
  [ "$(out/main)" = "$1" ] || { echo "It printed $(out/main)"; exit 1; }
}

check() {
  echo "$1: $2"
  program "$@" | release "$(for call in $1; do answer_of "$call"; done)"
}

all='table edges edges_at corridor_cells corridor_edges'
for call in $all; do check "$call" 'type Cell = i32' 'n' 'cell'; done
for type in Int u8 u16 i16 u32 i128; do check "$all" "type Cell = $type" "$type(n)" 'Int(cell)'; done
for type in F32 F64; do
  check "$all" "type Cell = $type" "$type(n)" 'cell.to_int_clamped(0, 255)'
done

check "$all" 'type Cell = i32 where it >= 0' 'n' 'cell'
check "$all" 'type Cell = u8?' 'n' 'cell else 0'
check "$all" 'type Cell = [u8; 3]' '[n; 3]' 'cell[1]'
check "$all" 'type Cell = free | costs(u8)' ':costs(n)' 'if cell is :costs(n) { n } else { 0 }'
check "$all" 'data Cell { n: i16, is_odd: Bool }' 'Cell { n, is_odd: n % 2 == 1 }' 'cell.n'
check "$all" 'type Cell { n: Int }
  claim @n >= 0' 'Cell { n }' 'cell.n'

echo "claims about a result, and about what a calculation calls"
release '[1, 2, 3, 1, 2, 3]' <<'PROGRAM'
import local/diagonal { Plan, Wave, left }

fn report(size: Int) { Log.line("a wave of {size}") }

fn calculate(wave: Wave<u16, u8>, edit out: [u16]) {
  claim before report(size) { size >= 0 }

  report(out.size)
  for k, before in wave.neighbor(0) { out[k] = before + 1 }
}

fn counts(height: Size, width: Size) -> List<u16> {
  claim if succeeds { result.size == height * width }

  Plan([left]).table(height, width, [], (_, _) => 0, calculate)
}

fn main() { Console.print("{counts(2, 3)}") }
PROGRAM
