// The part of the picture where beads may be: a disc with its bottom cut off above the eyebrows.
import ./geometry { Point, distance_squared }

pub const middle = Point { x: 400, y: 420 }
pub const radius = 340
pub const lowest = 470

pub fn has(point: Point) -> Bool {
  // These numbers are the picture's, in face.stet, so that they don't grow along with those above.
  // A bead, whose radius is 18, is wholly on the head and above the eyebrows.
  claim if result {
    distance_squared(point, Point { x: 400, y: 420 }) <= (385 - 18) * (385 - 18)
  }

  claim if result { point.y + 18 <= 520 }

  point.y <= lowest and distance_squared(point, middle) <= radius * radius
}

// Pulls a point that's off the forehead back to its edge.
pub fn pull_inside(wanted: Point) -> Point {
  claim has(result)
  claim if has(wanted) { result == wanted }

  raised = Point { x: wanted.x, y: min(wanted.y, lowest) }
  if has(raised) { return raised }

  // The distance is rounded up and the steps down, so the point never overshoots the edge.
  distance = distance_squared(raised, middle).isqrt() + 1
  Point {
    x: middle.x + shortened(raised.x - middle.x, distance),
    y: middle.y + shortened(raised.y - middle.y, distance),
  }
}

// Where a step ends. Pulling it back onto the forehead could leave it behind where it began, and
// then it isn't taken.
pub fn step_toward(from: Point, wanted: Point) -> Point {
  claim if has(from) { has(result) }
  claim if has(wanted) { result == wanted }
  claim if wanted.x < from.x { result.x <= from.x }
  claim if wanted.x > from.x { result.x >= from.x }
  claim if wanted.y < from.y { result.y <= from.y }
  claim if wanted.y > from.y { result.y >= from.y }

  to = pull_inside(wanted)
  is_backward =
    (to.x - from.x) * (wanted.x - from.x) < 0 or (to.y - from.y) * (wanted.y - from.y) < 0
  if is_backward { from } else { to }
}

fn shortened(step: Int, distance: Int) -> Int {
  require distance > radius
  claim result.abs() <= step.abs() and result * step >= 0
  claim result * result * distance * distance <= step * step * radius * radius

  step * radius / distance
}
