import ./crossings { Thread, find_crossings, max_beads }
import ./deal { deal }
import ./helpers/games { touching_place }

// With so few places, most layouts have piles, and threads that run along each other.
type Cramped = Int where 0 <= it <= 4

const largest_web = deal(12, 1).web
const rounding = 0.000001

// Each two places are the ends of a thread.
fn marks_for(places: [(Int, Int)]) -> List<(F64, F64, Int)> {
  var layout = [geometry.Point { x: 0, y: 0 }; max_beads]
  for bead, place in places { layout[bead] = geometry.Point { x: place.0, y: place.1 } }
  threads = List.filled_by(places.size / 2, at => Thread.between(2 * at, 2 * at + 1))
  mark_crossings(find_crossings(threads, layout), layout)
    .map(mark => (mark.middle.x, mark.middle.y, mark.count))
}

test "a mark goes where threads cross, or where a bead lies on a thread" {
  expect marks_for([(0, 50), (100, 50), (25, 0), (25, 90)]) == [(25.0, 50.0, 1)]
  expect marks_for([(0, 50), (100, 50), (70, 50), (80, 50)]) == [(70.0, 50.0, 1)]
}

test "three threads through one point get a mark that says three" {
  expect marks_for([(0, 50), (100, 50), (50, 0), (50, 100), (0, 0), (100, 100)])
    == [(50.0, 50.0, 3)]
}

// How far a place is outside a mark, which is negative if it's under it.
fn gap(mark: Mark, place: Position) -> F64 {
  mark.discs.map(disc => disc.middle.distance_to(place) - disc.radius).min()
    else panic("a mark has no shape")
}

// The sizes are written out, so that they don't change along with the code's own.
fn expect_true_marks(threads: [Thread], layout: Layout) {
  found = find_crossings(threads, layout)
  places = found.map(pair => touching_place(pair, layout))
  marks = mark_crossings(found, layout)
  expect places.filter(place => marks.all(mark => gap(mark, place) > 0.0)) == []

  for at, mark in marks {
    expect places.count(place => gap(mark, place) <= 0.0) >= mark.count

    // A mark is in one piece, and is too small to hide where the threads go.
    for disc in mark.discs {
      expect disc.middle.distance_to(mark.middle) - disc.radius < 11.0
      expect disc.middle.distance_to(mark.middle) + disc.radius
        <= if mark.count > 1 { 31.0 } else { 7.0 }
    }

    // A number has a disc to itself, and a lone mark doesn't hide another.
    if mark.count > 1 { expect gap(mark, mark.middle) <= -11.0 }
    for other in marks[..at] + marks[at + 1..] {
      if mark.count > 1 { expect gap(other, mark.middle) >= 11.0 - rounding }
      expect mark.middle.distance_to(other.middle) >= match (mark.count > 1, other.count > 1) {
        (true, true) => 22.0
        (false, false) => 11.0
        else => 18.0
      }
    }
  }
}

test "every crossing of a deal lies under a mark, and no mark covers a number" {
  set_time_limit(120s)
  game = deal(12, each(0..30))
  expect_true_marks(game.threads(), game.layout)
}

test "every crossing lies under a mark, and no mark covers a number, however close the beads are" (
  places: [(Cramped, Cramped); max_beads],
  spacing: u8,
) {
  set_time_limit(120s)
  for step in [1 + Int(spacing) / 2, 90] {
    var layout = copy largest_web.woven_layout
    for bead, place in places {
      layout[bead] = geometry.Point { x: step * place.0, y: step * place.1 }
    }

    expect_true_marks(largest_web.threads, layout)
  }
}
