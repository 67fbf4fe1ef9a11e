import ./crossings { find_crossings }
import ./deal { deal }
import ./geometry { distance_squared }
import ./knot_search { find_knot }
import ./web { BeadCount, without }

fn threads_between(ends: [(Bead, Bead)]) -> List<Thread> {
  ends.map(((a, b)) => Thread.between(a, b))
}

fn expect_laid_flat(threads: [Thread], bead_count: Int) {
  layout = find_flat_layout(threads, bead_count) else panic("it wasn't laid flat")
  expect find_crossings(threads, layout).is_empty() and layout.all(forehead.has)
  for at, point in layout[..bead_count] {
    expect layout[..at].all(other => distance_squared(point, other) >= 36 * 36)
  }
}

test "an icosahedron, which has as many threads as twelve beads can take, is laid flat" {
  var ends = List<(Bead, Bead)>()
  for at in 0..5 {
    next = (at + 1) % 5
    ends.extend([
      (at, next),
      (at + 5, next + 5),
      (at, at + 5),
      (at, next + 5),
      (at, 10),
      (at + 5, 11),
    ])
  }

  expect_laid_flat(threads_between(ends), 12)
}

test "two triangles that share only a bead are laid flat" {
  expect_laid_flat(threads_between([(0, 1), (1, 2), (0, 2), (2, 3), (3, 4), (2, 4)]), 5)
}

test "five beads that are all tied to each other can't be" {
  all = beads(5).flat_map(to => beads(to).map(from => Thread { from, to }))
  expect find_flat_layout(all, 5) is none
  expect_laid_flat(all[1..], 5)
}

test "after any snip of any web, just one of the two searches succeeds" (
  seed: Int,
  bead_count: BeadCount,
) {
  set_time_limit(120s)
  woven = deal(bead_count, seed).web
  for thread in woven.threads.filter(one => woven.knot.has(one)) {
    rest = without(woven.threads, thread)
    if find_knot(rest, bead_count) is none {
      expect_laid_flat(rest, bead_count)
    } else {
      expect find_flat_layout(rest, bead_count) is none
    }
  }
}
