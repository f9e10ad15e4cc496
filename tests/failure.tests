import diagonal { Corridor, Input, Offset, Plan, left, up, up_right }

// Both of the caller's functions use this, so it sees the order of their calls.
port Source {
  outside_value() -> Int
  is_ready() -> Bool
}

// It's ready for this many waves, and nothing may call it once it has said that it isn't.
shared type FakeSource { waves_left: Int }

FakeSource is Source {
  fn outside_value(self) -> Int {
    expect @waves_left >= 0
    0
  }

  fn is_ready(edit self) -> Bool {
    expect @waves_left >= 0
    @waves_left -= 1
    @waves_left >= 0
  }
}

data Stopped { after_waves: Size }

type Call = table | edges | edges_without_a_grid | edges_at | corridor_cells | corridor_edges

// With a grid, this shape has two bands of several tiles, unless cells read lower rows.
const height = 200
const width = 400

// Returns the number of waves.
fn run(call: Call, offsets: [Offset]) -> Size {
  grid = List.filled(height * width, u8(0))
  inputs: List<Input<u8>> = if call is :edges_without_a_grid { [] } else { [:grid(grid)] }
  plan = Plan(offsets)
  var waves: Size = 0
  corridor = Corridor.by_diagonals(height, width, -20, 30)
  match call {
    :table => _ = plan.table<Int, u8>(
      height,
      width,
      inputs,
      (_, _) => Source.outside_value(),
      (_, edit out) => fill(edit out, edit waves),
    )
    :edges | :edges_without_a_grid => _ = plan.edges<Int, u8>(
      height,
      width,
      inputs,
      (_, _) => Source.outside_value(),
      (_, edit out) => fill(edit out, edit waves),
    )
    :edges_at => _ = plan.edges_at<Int, u8>(
      height,
      width,
      row: 195,
      column: 300,
      inputs,
      (_, _) => Source.outside_value(),
      (_, edit out) => fill(edit out, edit waves),
    )
    :corridor_cells => _ = plan.corridor_cells<Int, u8>(
      corridor,
      inputs,
      (_, _) => Source.outside_value(),
      (_, edit out) => fill(edit out, edit waves),
    )
    :corridor_edges => _ = plan.corridor_edges<Int, u8>(
      corridor,
      inputs,
      (_, _) => Source.outside_value(),
      (_, edit out) => fill(edit out, edit waves),
    )
  }

  waves
}

fn fill(edit out: [Int], edit waves: Size) fails Stopped {
  if not Source.is_ready() { fail Stopped { after_waves: waves } }
  waves += 1
  out.fill(1)
}

// The first three take the fast path.
const stencils: List<List<Offset>> = [
  [left],
  [up, left],
  [left, up_right],
  [left, Offset { rows: -2, columns: 1 }],
  [up, Offset { rows: 1, columns: -2 }],
]

test "a calculation's failure is the call's, and neither function is called after it" {
  (call, offsets) = (each(Call.all), stencils[each(0..5)])
  waves = with Source = FakeSource { waves_left: height * width } { run(call, offsets) }
  after_waves = each(0, 1, waves / 2, waves - 2, waves - 1)
  with Source = FakeSource { waves_left: after_waves } {
    expect run(call, offsets) fails Stopped { after_waves }
  }
}
