// Two rings of five, joined by spokes. The inner ring joins each bead to the one `stride` along.
fn two_rings(stride: Int) -> List<Thread> {
  var threads = List<Thread>()
  for bead in 0..5 {
    threads.push(Thread.between(bead, (bead + 1) % 5))
    threads.push(Thread.between(bead, bead + 5))
    threads.push(Thread.between(bead + 5, (bead + stride) % 5 + 5))
  }

  threads
}

test "the Petersen graph has a knot, which needs three detours" {
  found = find_knot(two_rings(2), 10) else panic("there's no knot")
  expect found.is_in(two_rings(2))
}

test "a prism lies flat, so it has none" { expect find_knot(two_rings(1), 10) is none }
