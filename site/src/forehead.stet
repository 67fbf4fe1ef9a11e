// The part of the picture where beads may be: a disc with its bottom cut off above the eyebrows.
import ./geometry { Point, distance_squared }
import ./position { Position }

pub const middle = Point { x: 400, y: 420 }
pub const radius = 340
pub const lowest = 470

pub fn has(spot: Point) -> Bool {
  spot.y <= lowest and distance_squared(spot, middle) <= radius * radius
}

// Pulls a spot that's off the forehead back to its edge.
pub fn pull_inside(wanted: Point) -> Point {
  raised = Point { x: wanted.x, y: min(wanted.y, lowest) }
  if has(raised) { return raised }

  // Stopping one short leaves room for the rounding.
  share = F64(radius - 1) / F64(distance_squared(raised, middle)).sqrt()
  Position.of(middle).toward(Position.of(raised), share).rounded()
}
