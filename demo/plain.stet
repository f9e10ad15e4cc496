// The recipes as plain loops, to test and time them against.
import ./recipes { gap_extend_cost, gap_open_cost, match_gain, mismatch_cost }
import ./similar { too_far }

pub fn edit_distance(a: [u8], b: [u8]) -> Int {
  var row = List.filled_by(b.size, column => i32(column + 1)), last = i32(b.size)
  for number, from in a {
    var corner = i32(number)
    last = corner + 1
    for column, to in b {
      above = row[column]
      last = min(last +% 1, min(above +% 1, corner +% if from == to { 0 } else { 1 }))
      corner = above
      row[column] = last
    }
  }

  last
}

// The same over a corridor. `visit` is given each of its rows.
pub inline fn similar_rows(a: [u8], b: [u8], slack: Size, visit: fn([i32])) -> Int {
  (lowest, highest) = (min(b.size - a.size, 0) - slack, max(b.size - a.size, 0) + slack)
  var row =
    List.filled_by(b.size, column => if column <= highest { i32(column + 1) } else { too_far })
  var last = i32(b.size)
  for number, from in a {
    (start, end) = (max(number + lowest, 0), min(number + highest + 1, b.size))
    var corner = if start == 0 { i32(number) } else { row[start - 1] }
    last = if start == 0 { corner + 1 } else { too_far }
    edit run = row[start..end]
    for k, to in b[start..end] {
      above = run[k]
      last = min(last +% 1, min(above +% 1, corner +% if from == to { 0 } else { 1 }))
      corner = above
      run[k] = last
    }

    visit(run)
  }

  last
}

pub fn similar_edit_distance(a: [u8], b: [u8], slack: Size) -> Int {
  similar_rows(a, b, slack, _ => {})
}

pub fn cheapest_paths(costs: [F32], height: Size, width: Size) -> List<F32> {
  require costs.size == height * width

  var table = List.filled(height * width, F32(0))
  for row in 0..height {
    var before = F32.infinity(), corner = if row == 0 { F32(0) } else { F32.infinity() }
    for at in row * width..(row + 1) * width {
      above = if row == 0 { F32.infinity() } else { table[at - width] }
      best = if above < corner { above } else { corner }
      before = costs[at] + if before < best { before } else { best }
      corner = above
      table[at] = before
    }
  }

  table
}

pub fn dither(pixels: [u8], height: Size, width: Size) -> List<i16> {
  require pixels.size == height * width

  // The errors of the row above, with a 0 at each end.
  var table = List.filled(height * width, i16(0)), errors = List.filled(width + 2, 0)
  for row in 0..height {
    var before = 0, corner = 0
    for column in 0..width {
      above = errors[column + 1]
      carried = 3 *% errors[column + 2] +% 5 *% above +% corner +% 7 *% before
      brightness = Int(pixels[row * width + column]) +% (carried >> 4)
      before = brightness -% 255 * Int(brightness >= 128)
      corner = above
      errors[column + 1] = before
      table[row * width + column] = i16(brightness)
    }
  }

  table
}

pub fn local_alignment(a: [u8], b: [u8]) -> Int {
  var scores = List.filled(b.size, 0), gaps_down = List.filled(b.size, 0), best = 0
  for from in a {
    var before = 0, corner = 0, gap_across = 0
    for column, to in b {
      above = scores[column]
      gaps_down[column] = max(above - gap_open_cost, gaps_down[column] - gap_extend_cost)
      gap_across = max(before - gap_open_cost, gap_across - gap_extend_cost)
      paired = corner + if from == to { match_gain } else { -mismatch_cost }
      before = max(max(paired, 0), max(gaps_down[column], gap_across))
      corner = above
      scores[column] = before
      best = max(best, before)
    }
  }

  best
}
