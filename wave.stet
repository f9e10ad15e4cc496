// What a calculation sees of the cells that it's asked for.
import ./input { Feed }
import ./slant { Slant }

// Where a wave is: its band's first row, and the lane and column of its first cell.
internal data Place { top: Size, lane: Size, column: Size, slant: Slant }

// Cells that can be computed together. Each is one row below the one before it, and `slant` columns
// further left. Item k of every slice belongs to the wave's cell k.
pub type Wave<T, I> {
  pub readonly size: Size,
  place: Place,
  // The skewed cells before and after where this wave's will go.
  earlier: [T],
  later: [T],
  // How far back each neighbor's slice starts. Going back past the buffer's start leads to its end.
  distances: [Size],
  feeds: [Feed<I>],
}

// Has the caller compute the `size` cells that start at cells[at].
internal inline fn compute<T, I, E>(
  edit cells: [T],
  at: Size,
  size: Size,
  place: Place,
  distances: [Size],
  feeds: [Feed<I>],
  calculate: fn(Wave<T, I>, edit [T]) fails E,
) fails E {
  cells.edit_split(at, (edit earlier, edit rest) => {
    rest.edit_split(size, (edit out, edit later) => {
      calculate(Wave { size: out.size, place, earlier, later, distances, feeds }, edit out)
    })
  })
}

// Each cell's neighbor at the plan's offset with this number.
pub inline fn Wave.neighbor(self, number: Int) -> [T] {
  // This choice also hides that the neighbors share a buffer. If the compiler sees that they do, it
  // won't vectorize a loop over cells that are records.
  start = @earlier.size - @distances[number]
  onward = if start >= 0 { @earlier[start..] } else { @later[@later.size + start..] }
  onward[..@size]
}

// Each cell's item of the input with this number.
pub inline fn Wave.input(self, number: Int) -> [I] {
  @feeds[number].items_from(@place.top, @place.lane, @place.column, @place.slant)[..@size]
}

pub inline fn Wave.row(self, k: Int) -> Int { @place.top + @place.lane + k }

pub inline fn Wave.column(self, k: Int) -> Int { @place.column - @place.slant * k }
