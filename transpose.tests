// The source's rows overlap and run backward, as a steep slant's can.
test "a block is transposed, and nothing around it changes" {
  source = List.filled_by(100, at => u8(at))
  var target = List.filled(20 * 20, u8(255))
  block(source, Rows { start: 50, stride: -3 }, edit target, Rows { start: 2 * 20 + 1, stride: 20 })
  for at, item in target {
    (i, k) = (at / 20 - 2, at % 20 - 1)
    expect item == if 0 <= i < side and 0 <= k < side { source[50 - 3 * k + i] } else { 255 }
  }
}

test "part of a block is transposed, and nothing outside its strip changes" {
  strip = Strip { start: each(-20, -3, 0, 9), width: each(1, 7, 40), slant: each(0, 1, 2) }
  source = List.filled_by(side * side, at => u16(at))
  var target = List.filled(side * side, u16(999))
  rows = Rows { start: 0, stride: side }
  part_of_block(source, rows, edit target, rows, strip)
  for at, item in target {
    (i, k) = (at / side, at % side)
    is_inside = 0 <= k - Int(strip.start) - Int(strip.slant) * i < strip.width
    expect item == if is_inside { source[k * side + i] } else { 999 }
  }
}
