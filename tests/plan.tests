import diagonal { NoValidSlant, Offset, Plan, left, up, up_left, up_right }

fn at(rows: i32, columns: i32) -> Offset { Offset { rows, columns } }

test "familiar calculations get their usual slants" {
  expect Plan([]).slant == 0
  expect Plan([left]).slant == 0
  expect Plan([left, up_left, at(1, -1)]).slant == 0
  expect Plan([up, left, up_left]).slant == 1
  expect Plan([up, left, up_left, up_right]).slant == 2
  expect Plan([left, at(-1, 2), at(-2, 2)]).slant == 3
  expect Plan([at(-2, 3), at(-2, 3)]).slant == 2
}

test "the steepest slant is 16" {
  expect Plan([at(-1, 15)]).slant == 16
  expect Plan([at(-1, 16)]) fails NoValidSlant {}
}

test "a cell can't depend on itself, or on a cell to its right or below it" {
  expect Plan([left, each(at(0, 0), at(0, 1), at(1, 0), at(1, 1))]) fails NoValidSlant {}
}

test "a neighbor below limits how steep the slant can be" {
  expect Plan([up, at(1, -2)]).slant == 1
  expect Plan([up, at(1, -1)]) fails NoValidSlant {}
}

test "the farthest offsets don't overflow" {
  (low, high) = (i32.min_value(), i32.max_value())
  expect Plan([at(low, high)]).slant == 1
  expect Plan([at(high, low)]).slant == 0
  expect Plan([at(high, high)]) fails NoValidSlant {}
}
