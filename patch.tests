type Small = Int where -6 <= it <= 12
type Gentle = Int where 0 <= it <= 3

test "the busy lanes and their columns are just the cells that a search of the rectangle finds" (
  slant: Gentle,
  lanes: (Small, Small),
  columns: (Small, Small),
  steps: (Small, Small),
) {
  var expected = List<(Int, Int)>(), visited = List<(Int, Int)>()
  for lane in lanes.0..lanes.1 {
    for column in columns.0..columns.1 {
      if steps.0 <= column + slant * lane < steps.1 { expected.push((lane, column)) }
    }
  }

  patch = Patch {
    slant,
    lanes: span(lanes.0, lanes.1),
    columns: span(columns.0, columns.1),
    steps: span(steps.0, steps.1),
  }

  busy = patch.busy_lanes()
  for lane in busy.start..busy.end {
    run = patch.columns_in(lane)
    for column in run.start..run.end { visited.push((lane, column)) }
  }

  expect visited == expected
}

test "waves grow and then shrink as they cross a band" {
  cells = band(slant: 2, height: 3, width: 4)
  waves = List.filled_by(cells.steps.end, step => cells.lanes_at(step))
  expect waves.map(lanes => (lanes.start, lanes.end))
    == [(0, 1), (0, 1), (0, 2), (0, 2), (1, 3), (1, 3), (2, 3), (2, 3)]
}
