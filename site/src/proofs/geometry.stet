part of geometry

// A point p of the segment ab is `progress(p, a) / span(a, b)` of the way along it.
spec fn progress(p: Point, a: Point) -> Int { (rank(p) - rank(a)).abs() }
spec fn span(a: Point, b: Point) -> Int { max(progress(b, a), 1) }

proof fn place_on_segment(p: Point, a: Point, b: Point) {
  require lies_on(p, a, b)
  claim 0 <= progress(p, a) <= span(a, b)
  claim span(a, b) * p.x == span(a, b) * a.x + progress(p, a) * (b.x - a.x)
  claim span(a, b) * p.y == span(a, b) * a.y + progress(p, a) * (b.y - a.y)
}

proof fn meeting_has_a_point(a: Point, b: Point, c: Point, d: Point) {
  require meet(a, b, c, d)
  claim any at: Along { coincide(a, b, c, d, at) }

  if lies_on(a, c, d) {
    place_on_segment(a, c, d)
    prove coincide(a, b, c, d, Along { first: 0, second: progress(a, c), whole: span(c, d) })
  } else if lies_on(b, c, d) {
    place_on_segment(b, c, d)
    whole = span(c, d)
    prove coincide(a, b, c, d, Along { first: whole, second: progress(b, c), whole })
  } else if lies_on(c, a, b) {
    place_on_segment(c, a, b)
    prove coincide(a, b, c, d, Along { first: progress(c, a), second: 0, whole: span(a, b) })
  } else if lies_on(d, a, b) {
    place_on_segment(d, a, b)
    whole = span(a, b)
    prove coincide(a, b, c, d, Along { first: progress(d, a), second: whole, whole })
  } else {
    // This is Cramer's rule.
    (first, second, whole) = (turn(c, d, a), -turn(a, b, c), turn(a, b, d) - turn(a, b, c))
    if whole > 0 {
      prove coincide(a, b, c, d, Along { first, second, whole })
    } else {
      prove coincide(a, b, c, d, Along { first: -first, second: -second, whole: -whole })
    }
  }
}

// A weighted average of two numbers lies between them.
proof fn average_is_between(from: Int, to: Int, share: Int, whole: Int) {
  require 0 <= share <= whole
  claim whole * min(from, to) <= whole * from + share * (to - from) <= whole * max(from, to)
}

proof fn zero_is_between(from: Int, to: Int, share: Int, whole: Int) {
  require 0 <= share <= whole and whole > 0 and (whole - share) * from + share * to == 0
  claim from <= 0 <= to or to <= 0 <= from
}

proof fn common_point_is_found(a: Point, b: Point, c: Point, d: Point, at: Along) {
  require coincide(a, b, c, d, at)
  claim meet(a, b, c, d)

  // Neither segment is wholly on one side of the other.
  prove (at.whole - at.second) * turn(a, b, c) + at.second * turn(a, b, d) == 0

  zero_is_between(turn(a, b, c), turn(a, b, d), at.second, at.whole)
  zero_is_between(turn(c, d, a), turn(c, d, b), at.first, at.whole)

  // Nor does one end before the other begins.
  prove at.whole * rank(a) + at.first * (rank(b) - rank(a))
    == at.whole * rank(c) + at.second * (rank(d) - rank(c))

  average_is_between(rank(a), rank(b), at.first, at.whole)
  close_segments_meet(a, b, c, d)
}

// Whether the segment cd touches or crosses the line through a and b.
spec fn reaches_line(a: Point, b: Point, c: Point, d: Point) -> Bool {
  turn(a, b, c) <= 0 <= turn(a, b, d) or turn(a, b, d) <= 0 <= turn(a, b, c)
}

proof fn end_on_line(a: Point, b: Point, c: Point, d: Point) {
  require turn(a, b, c) == 0 and turn(a, b, d) != 0 and reaches_line(c, d, a, b)
  claim lies_on(c, a, b)
}

proof fn close_segments_meet(a: Point, b: Point, c: Point, d: Point) {
  require reaches_line(a, b, c, d) and reaches_line(c, d, a, b)
  require min(rank(a), rank(b)) <= max(rank(c), rank(d))
  require min(rank(c), rank(d)) <= max(rank(a), rank(b))
  claim meet(a, b, c, d)

  // Unless the segments are on one line, an end that's on the other's line is on the other itself.
  if turn(a, b, c) != turn(a, b, d) {
    if turn(a, b, c) == 0 { end_on_line(a, b, c, d) }
    if turn(a, b, d) == 0 { end_on_line(a, b, d, c) }
    if turn(c, d, a) == 0 { end_on_line(c, d, a, b) }
    if turn(c, d, b) == 0 { end_on_line(c, d, b, a) }
  }
}

proof fn overlap_has_a_point(hub: Point, a: Point, b: Point) {
  require overlap(hub, a, b)
  claim any at: Along { coincide(hub, a, hub, b, at) and at.first + at.second > 0 }

  if lies_on(a, hub, b) {
    place_on_segment(a, hub, b)
    whole = span(hub, b)
    prove coincide(hub, a, hub, b, Along { first: whole, second: progress(a, hub), whole })
  } else {
    place_on_segment(b, hub, a)
    whole = span(hub, a)
    prove coincide(hub, a, hub, b, Along { first: progress(b, hub), second: whole, whole })
  }
}
