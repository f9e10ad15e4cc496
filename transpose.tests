// The source's rows overlap and run backward, as a steep slant's can.
test "a block is transposed, and nothing around it changes" {
  source = List.filled_by(100, at => u8(at))
  var target = List.filled(20 * 20, u8(255))
  block(source, Rows { start: 50, stride: -3 }, edit target, Rows { start: 2 * 20 + 1, stride: 20 })
  for at, item in target {
    (i, k) = (at / 20 - 2, at % 20 - 1)
    expect item == if 0 <= i < side and 0 <= k < side { source[50 - 3 * k + i] } else { 255 }
  }
}
