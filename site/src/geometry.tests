fn at(x: Coordinate, y: Coordinate) -> Point { Point { x, y } }

test "segments meet where they cross or touch" {
  expect meet(at(0, 0), at(10, 10), at(0, 10), at(10, 0))
  expect meet(at(0, 0), at(10, 0), at(5, 0), at(5, 9))
  expect meet(at(0, 0), at(5, 5), at(5, 5), at(9, 0))
}

test "segments on one line meet only if they reach each other" {
  expect meet(at(3, 0), at(3, 6), at(3, 6), at(3, 9))
  expect not meet(at(3, 0), at(3, 5), at(3, 6), at(3, 9))
}

test "a miss by less than a thousandth of a unit is still a miss" {
  expect not meet(at(0, 0), at(999, 998), at(998, 997), at(998, 0))
  expect meet(at(0, 0), at(999, 998), at(998, 998), at(998, 0))
}

test "a segment that has shrunk to a point still meets what it lies on" {
  expect meet(at(4, 4), at(4, 4), at(0, 0), at(8, 8))
  expect not meet(at(4, 5), at(4, 5), at(0, 0), at(8, 8))
}

test "segments from one hub overlap only if they leave it the same way" {
  expect overlap(at(5, 5), at(7, 7), at(9, 9))
  expect not overlap(at(5, 5), at(3, 3), at(9, 9))
}
