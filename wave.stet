// What a calculation sees of the cells that it's asked for.
import ./input { Feeds, Part, Room }
import ./ledger { Ledger }
import ./patch { Coordinate, Position }
import ./slant { Offset, Slant }

// Where a wave is: its band's first row, the lane of its first cell, and its step.
internal data Place { top: Position, lane: Coordinate, step: Coordinate, slant: Slant }

internal spec fn Place.row(self, k: Int) -> Int { @top + @lane + k }

internal spec fn Place.column(self, k: Int) -> Int { @step - @slant * (@lane + k) }

// Whether a wave of this size has a cell.
internal spec fn Place.has(self, size: Int, row: Int, column: Int) -> Bool {
  k = row - @row(0)
  0 <= k < size and column == @column(k)
}

// Cells that can be computed together. Each is one row below the one before it, and `slant` columns
// further left. Item k of every slice belongs to the wave's cell k.
pub type Wave<T, I> {
  pub readonly size: Size,
  place: Place,
  // The skewed cells before and after where this wave's will go.
  earlier: [T],
  later: [T],
  // How far back each neighbor's slice starts. Going back past the buffer's start leads to its end.
  distances: [Size],
  items: [I],
  parts: [Part],
}

// Where a slice starts that's this far before `at`, in a buffer whose start leads to its end.
internal spec fn start_behind(at: Int, distance: Int, buffer_size: Int) -> Int {
  if distance <= at { at - distance } else { at - distance + buffer_size }
}

// Whether the slice that's this far before a wave is clear of it, and has its neighbors at an
// offset.
internal spec fn has_neighbors<T>(
  ledger: Ledger<T>,
  cells: [T],
  at: Int,
  size: Int,
  place: Place,
  offset: Offset,
  distance: Int,
) -> Bool {
  opaque
  start = start_behind(at, distance, cells.size)
  (if distance <= at { distance >= size } else { start >= at + size }) and every k in 0..size {
    ledger.is_at(cells, start + k, place.row(k) + offset.rows, place.column(k) + offset.columns)
  }
}

internal spec fn differ_only_in<T>(before: [T], after: [T], at: Int, size: Int) -> Bool {
  before.size == after.size
    and every i in 0..after.size { at <= i < at + size or identical(after[i], before[i]) }
}

// Has the caller compute the `size` cells that start at cells[at].
internal inline fn compute<T, I, E>(
  edit cells: [T],
  at: Size,
  size: Size,
  place: Place,
  distances: [Size],
  feeds: Feeds<I>,
  calculate: fn(Wave<T, I>, edit [T]) fails E,
  edit ledger: ProofOnly<Ledger<T>>,
) fails E {
  proved require size > 0
  proved require every k in 0..size { ledger.is_ready(place.row(k), place.column(k)) }
  proved require feeds.has_wave(place, size, ledger.table_width)
  proved require distances.size == ledger.offsets.size and every number, offset in ledger.offsets {
    has_neighbors(ledger, cells, at, size, place, offset, distances[number])
  }

  claim differ_only_in(old cells, cells, at, size)
  claim if succeeds {
    identical(ledger, (old ledger).with_wave(place, cells[at..at + size]))
  }

  cells.edit_split(at, (edit earlier, edit rest) => {
    rest.edit_split(size, (edit out, edit later) => {
      (items, parts) = (feeds.items[..], feeds.parts[..])
      wave = Wave { size: out.size, place, earlier, later, distances, items, parts }
      hand_over(wave, edit out, calculate, edit ledger, feeds.room)
    })
  })
}

// The only call of the caller's calculation. Its conditions are the package's promises, in the
// terms that the calculation sees.
inline fn hand_over<T, I, E>(
  wave: Wave<T, I>,
  edit out: [T],
  calculate: fn(Wave<T, I>, edit [T]) fails E,
  edit ledger: ProofOnly<Ledger<T>>,
  room: ProofOnly<Room<I>>,
) fails E {
  proved require wave.size == out.size and wave.size > 0

  // Each cell is in the table or the corridor, is new, and comes after all of its neighbors.
  proved require every k in 0..wave.size {
    ledger.is_ready(wave.place.row(k), wave.place.column(k))
  }

  // A neighbor's slice has the value that was computed for it, or that `outside` gave.
  proved require every number, offset in ledger.offsets {
    every k in 0..wave.size {
      (row, column) = (wave.place.row(k) + offset.rows, wave.place.column(k) + offset.columns)
      wave.neighbor_item(number, k) is some(cell) and ledger.says(row, column, cell)
    }
  }

  // An input's slice has each cell's own item.
  proved require every number, given in room.inputs {
    every k in 0..wave.size {
      from = given.index(wave.place.row(k), wave.place.column(k), ledger.table_width)
      wave.input_item(number, k) is some(item) and identical(given.items().get(from), some(item))
    }
  }

  claim if succeeds { identical(ledger, (old ledger).with_wave(wave.place, out)) }

  calculate(wave, edit out)
  ledger = proof_only(ledger.with_wave(wave.place, out))
}

// Item k of the slice that `neighbor` returns.
spec fn Wave.neighbor_item(self, number: Int, k: Int) -> T? {
  distance = @distances.get(number) else return none
  start = @earlier.size - distance
  if start >= 0 { @earlier.get(start + k) } else { @later.get(@later.size + start + k) }
}

// Each cell's neighbor at the plan's offset with this number.
pub inline fn Wave.neighbor(self, number: Int) -> [T] {
  claim result.size == @size
    and every k, cell in result { identical(@neighbor_item(number, k), some(cell)) }

  // This choice also hides that the neighbors share a buffer. If the compiler sees that they do, it
  // won't vectorize a loop over cells that are records.
  start = @earlier.size - @distances[number]
  onward = if start >= 0 { @earlier[start..] } else { @later[@later.size + start..] }
  onward[..@size]
}

// Item k of the slice that `input` returns.
spec fn Wave.input_item(self, number: Int, k: Int) -> I? {
  part = @parts.get(number) else return none
  @items.get(part.at(@place.step, @place.lane) + k)
}

// Each cell's item of the input with this number.
pub inline fn Wave.input(self, number: Int) -> [I] {
  claim result.size == @size
    and every k, item in result { identical(@input_item(number, k), some(item)) }

  @items[@parts[number].index(@place.step, @place.lane)..][..@size]
}

pub inline fn Wave.row(self, k: Int) -> Int {
  claim result == @place.row(k)

  @place.top + @place.lane + k
}

pub inline fn Wave.column(self, k: Int) -> Int {
  claim result == @place.column(k)

  @place.step - @place.slant * (@place.lane + k)
}
