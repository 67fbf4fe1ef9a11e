// Approximate geometry, for drawing and for the pointer. No crossing is ever decided by it.
import ./geometry { Point, grid_size }

// The picture's size, in its own units. app.css and beads.css have the width too.
pub const stage_width = 800.0
pub const stage_height = 860.0

pub data Position { x: F64, y: F64 }

pub fn Position.of(point: Point) -> Position { Position { x: F64(point.x), y: F64(point.y) } }

pub fn Position.rounded(self) -> Point {
  Point {
    x: @x.round().to_int_clamped(0, grid_size - 1),
    y: @y.round().to_int_clamped(0, grid_size - 1),
  }
}

pub fn blend(from: F64, to: F64, share: F64) -> F64 { from + (to - from) * share }

pub fn Position.toward(self, other: Position, share: F64) -> Position {
  Position { x: blend(@x, other.x, share), y: blend(@y, other.y, share) }
}

pub fn Position.distance_to(self, other: Position) -> F64 { (@x - other.x).hypot(@y - other.y) }

pub fn Position.distance_to_segment(self, a: Position, b: Position) -> F64 {
  if a == b { return @distance_to(a) }
  (across, down) = (b.x - a.x, b.y - a.y)
  share = ((@x - a.x) * across + (@y - a.y) * down) / (across * across + down * down)
  @distance_to(a.toward(b, share.clamp(0.0, 1.0)))
}

pub fn Position.shifted(self, across: F64, down: F64) -> Position {
  Position { x: @x + across, y: @y + down }
}
