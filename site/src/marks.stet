// Where to mark the crossings. Those that are too close to tell apart share a numbered mark.
import ./crossings { Crossing, Layout }
import ./geometry { lies_on, turn }
import ./position { Position }

pub data Disc { middle: Position, radius: F64 }

// A mark's shape is all of its discs together. Its number, if it has one, is at `middle`.
pub data Mark { middle: Position, count: Int, discs: List<Disc> }

const numbered_radius = 11.0
const largest_lone_radius = 7.0
const merging_distance = 11.0
const room_for_lone_mark = numbered_radius + largest_lone_radius

// A crossing is at least this far inside the edge of its mark.
const margin = 3.0

// A mark that bulges halfway to another's number still stops short of its disc.
const number_spacing = 2.0 * (numbered_radius + margin)

pub fn mark_crossings(found: [Crossing], layout: Layout) -> List<Mark> {
  claim result.sum(mark => mark.count) == found.size
  claim every mark in result { mark.count >= 1 }
  claim every crossing in found { is_covered(locate(crossing, layout), result) }

  // The last few are larger, so that they're easy to find.
  lone_radius = if found.size > 5 { 4.5 } else { largest_lone_radius }
  places = found.map(crossing => locate(crossing, layout))

  // The numbers are placed first, so that each other crossing can join the nearest.
  var marks = List<Mark>(), rest = List<Int>()
  for at, place in places {
    invariant marks.sum(mark => mark.count) + rest.size == at

    // In both loops, each crossing is either covered already or still waiting in `rest`.
    invariant every other in 0..at { rest.has(other) or is_covered(places[other], marks) }

    if nearest(marks, place, number_spacing) is none and is_crowded(at, places) {
      add_mark(edit marks, place, numbered_radius)
    } else {
      rest.push(at)
    }
  }

  numbers = marks.size
  for done, at in rest {
    invariant marks.sum(mark => mark.count) + rest.size == found.size + done
    invariant every other in 0..places.size {
      rest[done..].has(other) or is_covered(places[other], marks)
    }

    place = places[at]
    reach = if is_crowded(at, places) { number_spacing } else { room_for_lone_mark }
    match nearest(marks[..numbers], place, reach) {
      some(host) => take_in(edit marks, host, place)
      none => add_mark(edit marks, place, lone_radius)
    }
  }

  marks
}

// This is worded with `not` so that it needn't rule out a NaN, which no real crossing's place is.
spec fn is_covered(place: Position, marks: [Mark]) -> Bool {
  any mark in marks {
    any disc in mark.discs { not (disc.middle.distance_to(place) > disc.radius) }
  }
}

fn is_crowded(at: Int, places: [Position]) -> Bool {
  for other, place in places {
    if other != at and place.distance_to(places[at]) < merging_distance { return true }
  }

  false
}

// Returns the position in the list of the nearest mark that's within reach.
fn nearest(marks: [Mark], place: Position, reach: F64) -> Int? {
  claim if result is some(at) { 0 <= at < marks.size }

  var best: Int? = none, least = reach
  for at, mark in marks {
    distance = mark.middle.distance_to(place)
    if distance < least { (best, least) = (at, distance) }
  }

  best
}

fn add_mark(edit marks: List<Mark>, place: Position, radius: F64) {
  proved require radius >= margin
  claim is_covered(place, marks)
  claim every other: Position {
    if is_covered(other, old marks) { is_covered(other, marks) }
  }

  marks.push(Mark { middle: place, count: 1, discs: [Disc { middle: place, radius }] })
}

fn take_in(edit marks: List<Mark>, host: Int, place: Position) {
  claim is_covered(place, marks)
  claim every other: Position {
    if is_covered(other, old marks) { is_covered(other, marks) }
  }

  edit mark = marks[host]
  mark.count += 1
  if mark.discs.any(disc => disc.middle.distance_to(place) + margin <= disc.radius) { return }

  // A bulge that's centered here overlaps the number's disc, and ends just past the crossing.
  middle = mark.middle.toward(place, 2.0 / 3.0)
  mark.discs.push(Disc { middle, radius: middle.distance_to(place) + margin })
}

fn locate(crossing: Crossing, layout: Layout) -> Position {
  (one, other) = (crossing.first, crossing.second)
  for (bead, under) in [(one.from, other), (one.to, other), (other.from, one), (other.to, one)] {
    if not under.holds(bead) and lies_on(layout[bead], layout[under.from], layout[under.to]) {
      return Position.of(layout[bead])
    }
  }

  // No end touches the other thread, so the first one's ends are on opposite sides of it.
  (a, b, c, d) = (layout[one.from], layout[one.to], layout[other.from], layout[other.to])
  Position.of(a).toward(Position.of(b), F64(turn(c, d, a)) / F64(turn(c, d, a) - turn(c, d, b)))
}
