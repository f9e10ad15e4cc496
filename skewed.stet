// A buffer in which each wave's cells lie side by side, and the moves between it and ordinary rows.
import ./patch { Patch }

// The buffer holds consecutive waves, `pitch` items apart, starting with the one at first_step.
// Lane 0 is `margin` items into its wave.
pub data Skewed<T> { cells: List<T>, pitch: Size, margin: Size, first_step: Int }

pub inline fn Skewed.index(self, lane: Int, step: Int) -> Int {
  (step - @first_step) * @pitch + @margin + lane
}

// Copies a tile to ordinary rows, where the cell at (lane, column) goes to
// start + lane * stride + column.
pub fn Skewed.store<T: Plain>(self, tile: Patch, edit rows: [T], start: Int, stride: Size) {
  tile.each_run((lane, columns) => {
    for column in columns.start..columns.end {
      rows[start + lane * stride + column] = @cells[@index(lane, column + tile.slant * lane)]
    }
  })
}

// The reverse of store.
pub fn Skewed.load<T: Plain>(edit self, tile: Patch, rows: [T], start: Int, stride: Size) {
  tile.each_run((lane, columns) => {
    for column in columns.start..columns.end {
      @cells[@index(lane, column + tile.slant * lane)] = rows[start + lane * stride + column]
    }
  })
}
