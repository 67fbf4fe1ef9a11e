// On a grid this small, most layouts have piles, and beads that lie on threads.
type Cramped = Int where 0 <= it <= 3

fn layout_of(places: [(Int, Int)]) -> Layout {
  var layout = [Point { x: 0, y: 0 }; max_beads]
  for bead, place in places { layout[bead] = Point { x: place.0, y: place.1 } }
  layout
}

fn all_threads(bead_count: Int) -> List<Thread> {
  var threads = List<Thread>()
  for to in 0..bead_count {
    for from in 0..to { threads.push(Thread { from, to }) }
  }

  threads
}

// Tries every fraction at which two threads on the cramped grid could touch.
fn touch_by_search(one: Thread, other: Thread, layout: Layout) -> Bool {
  for whole in 10..=18 {
    for first in 0..=whole {
      (x, y, bead) = place_along(one, first, whole, layout)
      for second in 0..=whole {
        (other_x, other_y, other_bead) = place_along(other, second, whole, layout)
        if x == other_x and y == other_y and (bead is none or bead != other_bead) { return true }
      }
    }
  }

  false
}

fn place_along(thread: Thread, share: Int, whole: Int, layout: Layout) -> (Int, Int, Bead?) {
  (a, b) = (layout[thread.from], layout[thread.to])
  bead: Bead? = if share == 0 { thread.from } else if share == whole { thread.to } else { none }
  (a.x * (whole - share) + b.x * share, a.y * (whole - share) + b.y * share, bead)
}

test "a square's diagonals cross, until a corner is moved inside" {
  expect find_crossings(all_threads(4), layout_of([(0, 0), (9, 0), (9, 9), (0, 9)]))
    == [Crossing { first: Thread { from: 0, to: 2 }, second: Thread { from: 1, to: 3 } }]
  expect find_crossings(all_threads(4), layout_of([(0, 0), (9, 0), (2, 2), (0, 9)])).is_empty()
}

test "three threads through one point are three crossings" {
  threads = [Thread.between(0, 1), Thread.between(2, 3), Thread.between(4, 5)]
  expect find_crossings(threads, layout_of([(0, 0), (4, 4), (0, 4), (4, 0), (2, 0), (2, 4)])).size
    == 3
}

test "with every bead in one pile, every pair of threads crosses" {
  expect find_crossings(all_threads(5), layout_of([])).size == 45
}

test "the count matches a search for common points" (places: [(Cramped, Cramped); 5]) {
  (threads, layout) = (all_threads(5), layout_of(places.map(((x, y)) => (Int(x), Int(y)))))
  var expected = 0
  for at, one in threads {
    expected += threads[..at].count(other => touch_by_search(one, other, layout))
  }

  expect find_crossings(threads, layout).size == expected
}
