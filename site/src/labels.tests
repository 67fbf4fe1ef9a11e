fn at(x: F64, y: F64) -> Position { Position { x, y } }

test "a label faces outward, unless a bead is in its way" {
  expect place_labels([at(400.0, 200.0), at(400.0, 400.0)], ["rent", "tax"])
    == [at(400.0, 164.0), at(400.0, 436.0)]
  expect place_labels([at(400.0, 200.0), at(400.0, 150.0)], ["rent", "tax"])[0] == at(445.0, 200.0)
}

test "a long label stays on the stage" {
  expect place_labels([at(60.0, 400.0)], ["w".repeat(20)]) == [at(115.0, 436.0)]
}
