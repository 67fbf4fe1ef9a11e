import ./geometry { Point, distance_squared }
import ./helpers/games { dealt, layout_of, played }

// Eight beads in a square this small lie over each other in every way.
type Step = Int where 0 <= it <= 60
type Named = Int where 0 <= it < 8

fn heap_of(steps: [(Step, Step)]) -> Game {
  played(dealt, none, layout_of(steps.map(((x, y)) => (370 + Int(x), 270 + Int(y)))))
}

// This paints the beads from first to last, each 19.25 units in radius with its outline.
fn showing_at(place: Point, heap: Game) -> Bead? {
  var paint: Bead? = none
  for bead in heap.web.beads() {
    if distance_squared(place, heap.layout[bead]) <= 370 { paint = bead }
  }

  paint
}

test "a press takes the bead that shows there, or else the nearest in reach" (
  steps: [(Step, Step); 8],
) {
  heap = heap_of(steps)
  for x in 320..=480 by 5 {
    for y in 220..=380 by 5 {
      place = Point { x, y }
      gaps = heap.layout[..8].map(spot => distance_squared(place, spot))
      taken = bead_at(Position.of(place), heap, 44.0, none)
      if showing_at(place, heap) is some(top) {
        expect taken == top
      } else {
        expect taken.map(bead => gaps[bead]) == gaps.filter(gap => gap <= 44 * 44).min()
      }
    }
  }
}

test "no pile can bury the bead that a hint names" (steps: [(Step, Step); 8], named: Named) {
  heap = heap_of(steps)
  expect bead_at(Position.of(heap.layout[named]), heap, 44.0, Bead(named)) == Bead(named)
}

test "nor can a ring of beads that hides it all, though none lies on its middle" {
  ring = heap_of([(30, 30), (12, 30), (48, 30), (30, 12), (30, 48)])
  expect showing_at(ring.layout[0], ring) == 4
  expect bead_at(Position.of(ring.layout[0]), ring, 44.0, 0) == 0
}
