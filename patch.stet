// The geometry of a skewed band of rows. Each of the band's rows is a lane, counted from 0, and the
// cell at (lane, column) is computed at step column + slant * lane.
import ./slant { Slant, max_slant, step_of }

// A table's last row and last column each have to fit in a list, which holds this many items.
pub const max_side = 1 << 48

// The height or width of a table that has cells, or of a band.
pub type Side = Int where 1 <= it <= max_side

// A row, a lane or a column of such a table.
pub type Position = Int where 0 <= it < max_side

// Any lane, column or step in or near such a table. There's room to multiply it by a slant.
pub type Coordinate = Int where -(1 << 56) <= it <= 1 << 56

// The numbers from start up to, but not including, end. It's empty if end isn't above start.
pub data Span { start: Coordinate, end: Coordinate }

pub fn span(start: Coordinate, end: Coordinate) -> Span { Span { start, end } }

pub fn Span.is_empty(self) -> Bool { @end <= @start }

pub fn Span.size(self) -> Int { @end - @start }

pub fn Span.has(self, number: Int) -> Bool { @start <= number < @end }

pub fn Span.moved_by(self, distance: Int) -> Span { span(@start + distance, @end + distance) }

pub fn Span.overlap(self, other: Span) -> Span {
  span(max(@start, other.start), min(@end, other.end))
}

// The cells of a rectangle that are computed in a span of steps. A band, a tile and a wave are all
// patches.
pub data Patch { slant: Slant, lanes: Span, columns: Span, steps: Span }

pub spec fn Patch.has(self, lane: Int, column: Int) -> Bool {
  @lanes.start <= lane < @lanes.end
    and @columns.start <= column < @columns.end
    and @steps.start <= step_of(lane, column, @slant) < @steps.end
}

// All the cells of a band.
pub fn band(slant: Slant, height: Side, width: Side) -> Patch {
  claim result.slant == slant, result.steps.start == 0
  claim result.lanes.start == 0, result.lanes.end == height
  claim result.columns.start == 0, result.columns.end == width
  claim width <= result.steps.end <= (max_slant + 1) * max_side
  claim every lane: Int {
    every column: Int {
      result.has(lane, column) == (0 <= lane < height and 0 <= column < width)
    }
  }

  steps = span(0, width + slant * (height - 1))
  Patch { slant, lanes: span(0, height), columns: span(0, width), steps }
}

pub fn Patch.during(self, steps: Span) -> Patch { Patch { ..self, steps: @steps.overlap(steps) } }

pub fn Patch.within(self, lanes: Span, columns: Span) -> Patch {
  Patch { ..self, lanes: @lanes.overlap(lanes), columns: @columns.overlap(columns) }
}

pub fn Patch.moved_left(self, distance: Coordinate) -> Patch {
  Patch { ..self, columns: @columns.moved_by(-distance), steps: @steps.moved_by(-distance) }
}

// The patch's cells in `side` lanes and steps, starting with these.
pub fn Patch.block_at(self, lane: Coordinate, step: Coordinate, side: Side) -> Patch {
  @within(span(lane, lane + side), @columns).during(span(step, step + side))
}

// The lanes that have at least one of the patch's cells.
pub inline fn Patch.busy_lanes(self) -> Span {
  claim every lane in @lanes.start..@lanes.end {
    every step in @steps.start..@steps.end {
      if @has(lane, step - @slant * lane) { result.has(lane) }
    }
  }

  claim result.is_empty() or (@lanes.start <= result.start and result.end <= @lanes.end)

  if @columns.is_empty() or @steps.is_empty() { return span(0, 0) }
  span(
    @first_lane_behind_by(@steps.start - @columns.end + 1),
    @first_lane_behind_by(@steps.end - @columns.start),
  )
}

// The lanes that have a cell in the wave at this step.
pub inline fn Patch.lanes_at(self, step: Coordinate) -> Span {
  claim every lane: Int { result.has(lane) == @has(lane, step - @slant * lane) }

  if @columns.is_empty() or not @steps.has(step) { return span(0, 0) }
  span(
    @first_lane_behind_by(step - @columns.end + 1),
    @first_lane_behind_by(step + 1 - @columns.start),
  )
}

// The first lane that lags at least this many columns behind lane 0, or else the lanes' end.
inline fn Patch.first_lane_behind_by(self, lag: Int) -> Coordinate {
  if @slant * @lanes.start >= lag { return @lanes.start }
  if @slant * @lanes.end <= lag or @slant == 0 { return @lanes.end }
  lag.ceil_div(@slant)
}

// The columns of the patch's cells in one of its lanes.
pub fn Patch.columns_in(self, lane: Coordinate) -> Span {
  @columns.overlap(@steps.moved_by(-@slant * lane))
}

// The cells above a rectangle, below it, left of it and right of it.
pub inline fn Patch.parts_outside(self, lanes: Span, columns: Span) -> [Patch; 4] {
  [
    @within(span(@lanes.start, lanes.start), @columns),
    @within(span(lanes.end, @lanes.end), @columns),
    @within(lanes, span(@columns.start, columns.start)),
    @within(lanes, span(columns.end, @columns.end)),
  ]
}
