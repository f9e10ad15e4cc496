// What a calculation sees of the cells that it's asked for.
import ./input { Feed }
import ./slant { Slant }

// Cells that can be computed together. Each is one row below the one before it, and `slant` columns
// further left. Item k of every slice belongs to the wave's cell k.
pub type Wave<T, I> {
  pub readonly size: Size,
  // The band's first row, and the lane and column of the wave's first cell.
  top: Size,
  lane: Int,
  first_column: Int,
  slant: Slant,
  // The skewed cells up to where this wave's will go, and how far back each neighbor's slice
  // starts.
  earlier: [T],
  distances: [Int],
  feeds: [Feed<I>],
}

internal inline fn new<T, I>(
  size: Size,
  top: Size,
  lane: Int,
  first_column: Int,
  slant: Slant,
  earlier: [T],
  distances: [Int],
  feeds: [Feed<I>],
) -> Wave<T, I> {
  Wave { size, top, lane, first_column, slant, earlier, distances, feeds }
}

// Each cell's neighbor at the plan's offset with this number.
pub inline fn Wave.neighbor(self, number: Int) -> [T] {
  @earlier[@earlier.size - @distances[number]..][..@size]
}

// Each cell's item of the input with this number.
pub inline fn Wave.input(self, number: Int) -> [I] {
  @feeds[number].items_from(@top, @lane, @first_column, @slant)[..@size]
}

pub inline fn Wave.row(self, k: Int) -> Int { @top + @lane + k }

pub inline fn Wave.column(self, k: Int) -> Int { @first_column - @slant * k }
