// Beads 0 to 2 are each joined to beads 3 to 5, and the last strand goes by way of bead 6.
const sample = Knot {
  houses: [0, 1, 2],
  wells: [3, 4, 5],
  strands: [[[0, 3], [0, 4], [0, 5]], [[1, 3], [1, 4], [1, 5]], [[2, 3], [2, 4], [2, 6, 5]]],
}

const sample_threads = [
  (0, 3), (0, 4), (0, 5), (1, 3), (1, 4), (1, 5), (2, 3), (2, 4), (2, 6), (5, 6),
].map(((from, to)) => Thread { from, to })

test "a knot needs every one of its threads" {
  expect sample.is_in(sample_threads)
  for lost in sample_threads {
    expect not sample.is_in(sample_threads.filter(thread => thread != lost))
  }
}

test "two separate strands that share a bead are no knot" {
  var shared = copy sample
  shared.strands[0][0] = [0, 6, 3]
  expect not shared.is_in(sample_threads + [Thread.between(0, 6), Thread.between(3, 6)])
}
