// Calculations to start from. Each names its dependencies, and then fills a wave with a plain loop.
//
// The loops use +% and *% where the values are known to fit, since an overflow check would about
// double their time.
import diagonal { Plan, left, up, up_left, up_right }

// The fewest bytes to insert, delete or replace to turn one text into the other. The cell at
// (row, column) is the distance between a[..=row] and b[..=column].
pub fn edit_distance(a: [u8], b: [u8]) -> Int {
  require max(a.size, b.size) < i32.max_value()

  edges = Plan([up, left, up_left]).edges<i32, u8>(
    a.size,
    b.size,
    [:per_row(a), :per_column(b)],
    (row, column) => i32(max(row, column) + 1),
    (wave, edit out) => {
      (above, before, corner) = (wave.neighbor(0), wave.neighbor(1), wave.neighbor(2))
      (from, to) = (wave.input(0), wave.input(1))
      for k in 0..out.size {
        replaced = corner[k] +% if from[k] == to[k] { 0 } else { 1 }
        out[k] = min(min(above[k], before[k]) +% 1, replaced)
      }
    },
  )

  // If one text is empty, there are no cells.
  if edges.bottom.last() is some(distance) { distance } else { max(a.size, b.size) }
}

// For each cell, the cost of the cheapest way to it from the top left, by moves down, right or
// both.
pub fn cheapest_paths(costs: [F32], height: Size, width: Size) -> List<F32> {
  Plan([up, left, up_left]).table<F32, F32>(
    height,
    width,
    [:grid(costs)],
    (row, column) => if row == column { 0.0 } else { F32.infinity() },
    (wave, edit out) => {
      (above, before, corner) = (wave.neighbor(0), wave.neighbor(1), wave.neighbor(2))
      cost = wave.input(0)
      for k in 0..out.size {
        out[k] = cost[k] + lower(before[k], lower(above[k], corner[k]))
      }
    },
  )
}

fn lower(a: F32, b: F32) -> F32 {
  if a < b { a } else { b }
}

// Floyd-Steinberg dithering, which needs a slant of 2. Returns each pixel's brightness once its
// neighbors' rounding errors have been added. It's drawn as white if that's 128 or more.
pub fn dither(pixels: [u8], height: Size, width: Size) -> List<i16> {
  Plan([left, up_right, up, up_left]).table<i16, u8>(
    height,
    width,
    [:grid(pixels)],
    (_, _) => 0,
    (wave, edit out) => {
      (before, ahead) = (wave.neighbor(0), wave.neighbor(1))
      (above, corner) = (wave.neighbor(2), wave.neighbor(3))
      pixel = wave.input(0)
      for k in 0..out.size {
        carried =
          7 *% error(before[k]) +% 3 *% error(ahead[k]) +% 5 *% error(above[k]) +% error(corner[k])
        out[k] = i16(pixel[k]) +% (carried >> 4)
      }
    },
  )
}

fn error(brightness: i16) -> i16 {
  if brightness >= 128 { brightness -% 255 } else { brightness }
}

// What a local alignment gains for a pair of equal letters, and loses for anything else.
pub const match_gain: i16 = 2
pub const mismatch_cost: i16 = 3
pub const gap_open_cost: i16 = 5
pub const gap_extend_cost: i16 = 2

// The best scores of the alignments that end at a cell: of all of them, and of those that end in
// each kind of gap. None is below -gap_open_cost.
data Scores { any: i16, gap_down: i16, gap_across: i16 }

// The score of the best alignment between any part of one text and any part of the other, with
// affine gaps (Smith, Waterman and Gotoh).
pub fn local_alignment(a: [u8], b: [u8]) -> Int {
  require min(a.size, b.size) * match_gain <= i16.max_value()

  var best: i16 = 0
  _ = Plan([up, left, up_left]).edges<Scores, u8>(
    a.size,
    b.size,
    [:per_row(a), :per_column(b)],
    (_, _) => Scores { any: 0, gap_down: 0, gap_across: 0 },
    (wave, edit out) => {
      (above, before, corner) = (wave.neighbor(0), wave.neighbor(1), wave.neighbor(2))
      (from, to) = (wave.input(0), wave.input(1))
      var highest = best
      for k in 0..out.size {
        gap_down = max(above[k].any -% gap_open_cost, above[k].gap_down -% gap_extend_cost)
        gap_across = max(before[k].any -% gap_open_cost, before[k].gap_across -% gap_extend_cost)
        paired = corner[k].any +% if from[k] == to[k] { match_gain } else { -mismatch_cost }
        any = max(max(paired, 0), max(gap_down, gap_across))
        out[k] = Scores { any, gap_down, gap_across }
        highest = max(highest, any)
      }

      best = highest
    },
  )

  best
}
