// Where to mark the crossings. Those that are too close to tell apart share a numbered mark.
import ./crossings { Crossing, Layout }
import ./geometry { lies_on, turn }
import ./position { Position }

pub data Mark { spot: Position, count: Int }

pub const numbered_radius = 11.0
pub const largest_lone_radius = 7.0

const merging_distance = 11.0

pub fn mark_crossings(found: [Crossing], layout: Layout) -> List<Mark> {
  claim result.sum(mark => mark.count) == found.size
  claim every mark in result { mark.count >= 1 }

  var marks = List<Mark>()
  for crossing in found {
    spot = locate(crossing, layout)
    match marks.find_where(mark => mark.spot.distance_to(spot) < merging_distance) {
      some(at) => marks[at].count += 1
      none => marks.push(Mark { spot, count: 1 })
    }
  }

  uncover_numbers(marks)
}

// A numbered mark is larger than the rest, so it takes in any that it would overlap.
fn uncover_numbers(marks: [Mark]) -> List<Mark> {
  proved require every mark in marks { mark.count >= 1 }
  claim result.sum(mark => mark.count) == marks.sum(mark => mark.count)
  claim every mark in result { mark.count >= 1 }

  var kept = List<Mark>()
  for mark in marks.sorted_by(other => other.count == 1) {
    room = numbered_radius + if mark.count > 1 { numbered_radius } else { largest_lone_radius }
    match kept.find_where(other => other.count > 1 and other.spot.distance_to(mark.spot) < room) {
      some(at) => kept[at].count += mark.count
      none => kept.push(mark)
    }
  }

  kept
}

fn locate(crossing: Crossing, layout: Layout) -> Position {
  (one, other) = (crossing.first, crossing.second)
  for (bead, under) in [(one.from, other), (one.to, other), (other.from, one), (other.to, one)] {
    if not under.holds(bead) and lies_on(layout[bead], layout[under.from], layout[under.to]) {
      return Position.of(layout[bead])
    }
  }

  // No end touches the other thread, so the first one's ends are on opposite sides of it.
  (a, b, c, d) = (layout[one.from], layout[one.to], layout[other.from], layout[other.to])
  Position.of(a).toward(Position.of(b), F64(turn(c, d, a)) / F64(turn(c, d, a) - turn(c, d, b)))
}
