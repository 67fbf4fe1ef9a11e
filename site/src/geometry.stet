// Exact geometry on whole numbers. Nothing here divides or rounds, so no answer is a near miss.
part proofs/geometry

pub const grid_size = 1000

pub type Coordinate = Int where 0 <= it < grid_size
pub data Point { x: Coordinate, y: Coordinate }

// A place on each of two segments: `first / whole` of the way along one, and `second / whole` of
// the way along the other.
pub spec data Along { first: Int, second: Int, whole: Int }

// Whether those places on the segments ab and cd are one and the same point.
pub spec fn coincide(a: Point, b: Point, c: Point, d: Point, at: Along) -> Bool {
  at.whole > 0
    and 0 <= at.first <= at.whole
    and 0 <= at.second <= at.whole
    and at.whole * a.x + at.first * (b.x - a.x) == at.whole * c.x + at.second * (d.x - c.x)
    and at.whole * a.y + at.first * (b.y - a.y) == at.whole * c.y + at.second * (d.y - c.y)
}

pub fn distance_squared(a: Point, b: Point) -> Int {
  (a.x - b.x) * (a.x - b.x) + (a.y - b.y) * (a.y - b.y)
}

// The sign says which side of the line from a to b has p, and is zero if p is on that line.
pub fn turn(a: Point, b: Point, p: Point) -> Int {
  (b.x - a.x) * (p.y - a.y) - (b.y - a.y) * (p.x - a.x)
}

// Numbers the points column by column, which puts those of any straight line in order along it.
pub fn rank(p: Point) -> Int { p.x * grid_size + p.y }

pub fn lies_on(p: Point, a: Point, b: Point) -> Bool {
  turn(a, b, p) == 0 and (rank(a) <= rank(p) <= rank(b) or rank(b) <= rank(p) <= rank(a))
}

// Whether the line through a and b has c on one side and d on the other.
fn separates(a: Point, b: Point, c: Point, d: Point) -> Bool {
  turn(a, b, c) < 0 < turn(a, b, d) or turn(a, b, d) < 0 < turn(a, b, c)
}

// Whether the segments ab and cd have any point in common, even if they only touch.
pub fn meet(a: Point, b: Point, c: Point, d: Point) -> Bool {
  (separates(a, b, c, d) and separates(c, d, a, b))
    or lies_on(a, c, d)
    or lies_on(b, c, d)
    or lies_on(c, a, b)
    or lies_on(d, a, b)
}

// Whether two segments that both start at `hub` touch in any other way.
pub fn overlap(hub: Point, a: Point, b: Point) -> Bool { lies_on(a, hub, b) or lies_on(b, hub, a) }

pub proof fn meeting_is_exact(a: Point, b: Point, c: Point, d: Point) {
  claim meet(a, b, c, d) == any at: Along { coincide(a, b, c, d, at) }

  prove every at: Along {
    if coincide(a, b, c, d, at) { meet(a, b, c, d) }
  } by {
    common_point_is_found(a, b, c, d, at)
  }

  if meet(a, b, c, d) { meeting_has_a_point(a, b, c, d) }
}

pub proof fn overlap_is_exact(hub: Point, a: Point, b: Point) {
  claim overlap(hub, a, b)
    == any at: Along { coincide(hub, a, hub, b, at) and at.first + at.second > 0 }

  if overlap(hub, a, b) { overlap_has_a_point(hub, a, b) }
}
