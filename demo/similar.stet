// Recipes for long texts that are much alike. They compute just a corridor around the diagonal, and
// so find the best of the alignments that stray at most `slack` letters from it. That's the best of
// all, if it takes at most 2 * slack edits more than the texts' sizes differ by.
import diagonal { Corridor, CorridorCells, Plan, Wave, left, up, up_left }

// The value of a cell that isn't in the corridor. It's more than any distance.
pub const too_far: i32 = 1 << 30

// The fewest bytes to insert, delete or replace to turn one text into the other.
pub fn edit_distance(a: [u8], b: [u8], slack: Size) -> Int {
  require max(a.size, b.size) < too_far

  edges = Plan([up, left, up_left]).corridor_edges<i32, u8>(
    corridor_for(a, b, slack),
    [:per_row(a), :per_column(b)],
    outside,
    count_edits,
  )

  // If one text is empty, there are no cells.
  if edges.bottom.cells.last() is some(distance) { distance } else { max(a.size, b.size) }
}

// What to do with the next byte of the first text, or to add the next byte of the second.
pub type Edit = keep | replace | delete | insert

// The edits themselves, in order. They're traced back from the last cell, each time to a neighbor
// that explains the cell's value.
pub fn alignment(a: [u8], b: [u8], slack: Size) -> List<Edit> {
  require max(a.size, b.size) < too_far

  distances = Plan([up, left, up_left]).corridor_cells<i32, u8>(
    corridor_for(a, b, slack),
    [:per_row(a), :per_column(b)],
    outside,
    count_edits,
  )

  var edits = List<Edit>(), row = a.size - 1, column = b.size - 1
  while row >= 0 and column >= 0 {
    distance = distance_at(distances, row, column)
    is_same = a[row] == b[column]
    if distance == distance_at(distances, row - 1, column - 1) + Int(not is_same) {
      edits.push(if is_same { :keep } else { :replace })
      (row, column) = (row - 1, column - 1)
    } else if distance == distance_at(distances, row - 1, column) + 1 {
      edits.push(:delete)
      row -= 1
    } else {
      edits.push(:insert)
      column -= 1
    }
  }

  // One of the texts may have some bytes left at its start.
  edits.grow_by(row + 1, :delete)
  edits.grow_by(column + 1, :insert)
  edits.reverse()
  edits
}

fn distance_at(distances: CorridorCells<i32>, row: Int, column: Int) -> Int {
  distances.get(row, column) else outside(row, column)
}

// The diagonals of the first cell and the last, those between them, and `slack` more on each side.
fn corridor_for(a: [u8], b: [u8], slack: Size) -> Corridor {
  last = b.size - a.size
  Corridor.by_diagonals(a.size, b.size, min(last, 0) - slack, max(last, 0) + slack)
}

fn outside(row: Int, column: Int) -> i32 {
  if row < 0 or column < 0 { i32(max(row, column) + 1) } else { too_far }
}

inline fn count_edits(wave: Wave<i32, u8>, edit out: [i32]) {
  (above, before, corner) = (wave.neighbor(0), wave.neighbor(1), wave.neighbor(2))
  (from, to) = (wave.input(0), wave.input(1))
  for k in 0..out.size {
    replaced = corner[k] +% if from[k] == to[k] { 0 } else { 1 }
    out[k] = min(min(above[k], before[k]) +% 1, replaced)
  }
}
