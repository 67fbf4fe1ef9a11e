test "every point is pulled onto the forehead, and one that's on it stays put" {
  for x in 0..geometry.grid_size {
    for y in 0..geometry.grid_size {
      wanted = Point { x, y }
      expect has(pull_inside(wanted))
      if has(wanted) { expect pull_inside(wanted) == wanted }
    }
  }
}

test "a point that's off the forehead stops at its edge, on the side where it left" {
  for x in 0..geometry.grid_size {
    for y in 0..geometry.grid_size {
      if has(Point { x, y }) { continue }
      stop = pull_inside(Point { x, y })
      expect stop.y == 470 or distance_squared(stop, middle) >= 337 * 337
      expect (stop.x - 400) * (x - 400) >= 0 and (stop.y - 420) * (y - 420) >= 0
    }
  }
}

test "a point is pulled straight back" {
  expect pull_inside(Point { x: 300, y: 700 }) == Point { x: 300, y: 470 }
  expect pull_inside(Point { x: 400, y: 0 }) == Point { x: 400, y: 81 }
  expect pull_inside(Point { x: 100, y: 20 }) == Point { x: 197, y: 149 }
}
