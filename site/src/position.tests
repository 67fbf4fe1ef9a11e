test "the distance to a segment is to its side, or else to its nearer end" {
  (a, b) = (Position { x: 0.0, y: 0.0 }, Position { x: 10.0, y: 0.0 })
  expect Position { x: 4.0, y: 3.0 }.distance_to_segment(a, b) == 3.0
  expect Position { x: 14.0, y: 3.0 }.distance_to_segment(a, b) == 5.0
  expect Position { x: 4.0, y: 3.0 }.distance_to_segment(a, a) == 5.0
}
