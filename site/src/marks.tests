import ./crossings { Thread, find_crossings, max_beads }
import ./deal { deal }

// With so few places, most layouts have piles, and threads that run along each other.
type Cramped = Int where 0 <= it <= 4

const largest_web = deal(12, 1).web

// Each two places are the ends of a thread.
fn marks_for(places: [(Int, Int)]) -> List<(F64, F64, Int)> {
  var layout = [geometry.Point { x: 0, y: 0 }; max_beads]
  for bead, place in places { layout[bead] = geometry.Point { x: place.0, y: place.1 } }
  threads = List.filled_by(places.size / 2, at => Thread.between(2 * at, 2 * at + 1))
  mark_crossings(find_crossings(threads, layout), layout)
    .map(mark => (mark.spot.x, mark.spot.y, mark.count))
}

test "a mark goes where threads cross, or where a bead lies on a thread" {
  expect marks_for([(0, 50), (100, 50), (25, 0), (25, 90)]) == [(25.0, 50.0, 1)]
  expect marks_for([(0, 50), (100, 50), (70, 50), (80, 50)]) == [(70.0, 50.0, 1)]
}

test "three threads through one point get a mark that says three" {
  expect marks_for([(0, 50), (100, 50), (50, 0), (50, 100), (0, 0), (100, 100)])
    == [(50.0, 50.0, 3)]
}

// A numbered mark may have taken in another that touched it, whose middle was up to 22 away.
fn is_beside(mark: Mark, thread: Thread, layout: Layout) -> Bool {
  (from, to) = (Position.of(layout[thread.from]), Position.of(layout[thread.to]))
  mark.spot.distance_to_segment(from, to) <= if mark.count > 1 { 11.0 + 22.0 } else { 11.0 }
}

test "every crossing has a mark beside both its threads" (places: [(Cramped, Cramped); max_beads]) {
  var layout = copy largest_web.solution
  for bead, place in places {
    layout[bead] = geometry.Point { x: 90 * place.0, y: 90 * place.1 }
  }

  found = find_crossings(largest_web.threads, layout)
  marks = mark_crossings(found, layout)
  for pair in found {
    expect marks.any(
      mark => is_beside(mark, pair.first, layout) and is_beside(mark, pair.second, layout)
    )
  }
}

// The radii are written out, so that they don't shrink along with the code's own.
test "no mark covers a number, however close the beads are" (
  places: [(Cramped, Cramped); max_beads],
  spacing: u8,
) {
  var layout = copy largest_web.solution
  for bead, place in places {
    step = 1 + Int(spacing) / 2
    layout[bead] = geometry.Point { x: step * place.0, y: step * place.1 }
  }

  marks = mark_crossings(find_crossings(largest_web.threads, layout), layout)
  for at, mark in marks {
    for other in marks[..at] {
      room = match (mark.count > 1, other.count > 1) {
        (true, true) => 22.0
        (false, false) => 11.0
        else => 18.0
      }

      expect mark.spot.distance_to(other.spot) >= room
    }
  }
}
