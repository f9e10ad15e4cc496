// What a calculation sees of the cells that it's asked for.

// Cells that can be computed together. Each is one row below the one before it, and `slant` columns
// further left. Item k of every slice belongs to the wave's cell k.
pub type Wave<T> {
  pub readonly size: Size,
  first_row: Int,
  first_column: Int,
  slant: Int,
  // The skewed cells up to where this wave's will go, and how far back each neighbor's slice
  // starts.
  earlier: [T],
  distances: [Int],
}

internal inline fn new<T>(
  size: Size,
  first_row: Int,
  first_column: Int,
  slant: Int,
  earlier: [T],
  distances: [Int],
) -> Wave<T> {
  Wave { size, first_row, first_column, slant, earlier, distances }
}

// Each cell's neighbor at the plan's offset with this number.
pub inline fn Wave.neighbor(self, number: Int) -> [T] {
  @earlier[@earlier.size - @distances[number]..][..@size]
}

pub inline fn Wave.row(self, k: Int) -> Int { @first_row + k }

pub inline fn Wave.column(self, k: Int) -> Int { @first_column - @slant * k }
