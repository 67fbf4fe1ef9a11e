import ./crossings { Thread, find_crossings, max_beads }

// Each two places are the ends of a thread.
fn marks_for(places: [(Int, Int)]) -> List<(F64, F64, Int)> {
  var layout = [geometry.Point { x: 0, y: 0 }; max_beads]
  for bead, place in places { layout[bead] = geometry.Point { x: place.0, y: place.1 } }
  threads = List.filled_by(places.size / 2, at => Thread.between(2 * at, 2 * at + 1))
  mark_crossings(find_crossings(threads, layout), layout)
    .map(mark => (mark.spot.x, mark.spot.y, mark.count))
}

test "a mark goes where threads cross, or where a bead lies on a thread" {
  expect marks_for([(0, 50), (100, 50), (25, 0), (25, 90)]) == [(25.0, 50.0, 1)]
  expect marks_for([(0, 50), (100, 50), (70, 50), (80, 50)]) == [(70.0, 50.0, 1)]
}

test "three threads through one point get a mark that says three" {
  expect marks_for([(0, 50), (100, 50), (50, 0), (50, 100), (0, 0), (100, 100)])
    == [(50.0, 50.0, 3)]
}
