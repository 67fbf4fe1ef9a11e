part of knot

// This is van Kampen's argument, which counts modulo two. Two strands that don't touch are
// *balanced*: they pass over each other's ends an odd number of times just when those ends
// interleave from left to right. Adding that up over the strands of any two houses shows that the
// houses have different parities. But three houses can't all differ, so some strands touch.

spec fn precedes(p: Point, q: Point) -> Bool { rank(p) < rank(q) }

spec fn spans(a: Point, b: Point, p: Point) -> Bool { precedes(a, p) != precedes(b, p) }

spec fn interleave(a: Point, b: Point, c: Point, d: Point) -> Bool {
  spans(a, b, c) != spans(a, b, d)
}

spec fn passes_over(a: Point, b: Point, p: Point) -> Bool {
  opaque
  spans(a, b, p) and (turn(a, b, p) > 0) == precedes(a, b)
}

spec fn passes_over_oddly(strand: [Bead], layout: Layout, p: Point) -> Bool {
  opaque
  if strand.size < 2 { return false }
  passes_over(layout[strand[0]], layout[strand[1]], p) != passes_over_oddly(strand[1..], layout, p)
}

proof fn segments_balance(a: Point, b: Point, c: Point, d: Point) {
  require not meet(a, b, c, d)
  claim interleave(a, b, c, d)
    == ((passes_over(a, b, c) != passes_over(a, b, d))
      != (passes_over(c, d, a) != passes_over(c, d, b)))

  // Any of the four ends may be the leftmost, and the other segment may run either way.
  sides_agree(a, b, c, d)
  sides_agree(b, a, c, d)
  sides_agree(a, b, d, c)
  sides_agree(b, a, d, c)
  sides_agree(c, d, a, b)
  sides_agree(d, c, a, b)
  sides_agree(c, d, b, a)
  sides_agree(d, c, b, a)
}

// Where two segments that don't meet run side by side, the same one is on top at both ends.
proof fn sides_agree(a: Point, b: Point, c: Point, d: Point) {
  require not meet(a, b, c, d)
  claim rank(a) != rank(c)
  claim if rank(a) < rank(c) <= rank(d) < rank(b) { (turn(a, b, c) > 0) == (turn(a, b, d) > 0) }
  claim if rank(a) < rank(c) < rank(b) < rank(d) { (turn(a, b, c) > 0) != (turn(c, d, b) > 0) }
}

proof fn thread_balances_strand(
  a: Bead,
  b: Bead,
  strand: [Bead],
  threads: [Thread],
  layout: Layout,
) {
  require is_flat(threads, layout) and are_joined(threads, a, b)
  require strand.size > 0 and follows(strand, threads) and not strand.has(a) and not strand.has(b)

  spec start = layout[strand[0]]
  spec end = layout[strand[strand.size - 1]]
  claim interleave(layout[a], layout[b], start, end)
    == ((passes_over(layout[a], layout[b], start) != passes_over(layout[a], layout[b], end))
      != (passes_over_oddly(strand, layout, layout[a])
        != passes_over_oddly(strand, layout, layout[b])))

  if strand.size > 1 {
    separate_threads_miss(a, b, strand[0], strand[1], threads, layout)
    segments_balance(layout[a], layout[b], start, layout[strand[1]])
    thread_balances_strand(a, b, strand[1..], threads, layout)
  }
}

proof fn separate_threads_miss(
  a: Bead,
  b: Bead,
  c: Bead,
  d: Bead,
  threads: [Thread],
  layout: Layout,
) {
  require is_flat(threads, layout) and are_joined(threads, a, b) and are_joined(threads, c, d)
  require a != c and a != d and b != c and b != d
  claim not meet(layout[a], layout[b], layout[c], layout[d])

  prove not cross(Thread.between(a, b), Thread.between(c, d), layout)
}

// Whether the strand passes over p and q an odd number of times in all.
spec fn parts(strand: [Bead], layout: Layout, p: Point, q: Point) -> Bool {
  passes_over_oddly(strand, layout, p) != passes_over_oddly(strand, layout, q)
}

proof fn strands_balance(one: [Bead], other: [Bead], threads: [Thread], layout: Layout) {
  require is_flat(threads, layout) and are_apart(one, other)
  require one.size > 0 and follows(one, threads) and other.size > 0 and follows(other, threads)

  spec a = layout[one[0]]
  spec b = layout[one[one.size - 1]]
  spec c = layout[other[0]]
  spec d = layout[other[other.size - 1]]
  claim interleave(a, b, c, d) == (parts(one, layout, c, d) != parts(other, layout, a, b))

  if one.size > 1 {
    thread_balances_strand(one[0], one[1], other, threads, layout)
    strands_balance(one[1..], other, threads, layout)
  }
}

spec fn is_balanced(
  knot: Knot,
  layout: Layout,
  house: Corner,
  well: Corner,
  other_house: Corner,
  other_well: Corner,
) -> Bool {
  (a, b) = (layout[knot.houses[house]], layout[knot.wells[well]])
  (c, d) = (layout[knot.houses[other_house]], layout[knot.wells[other_well]])
  interleave(a, b, c, d)
    == (parts(knot.strands[house][well], layout, c, d)
      != parts(knot.strands[other_house][other_well], layout, a, b))
}

spec fn is_balanced_at(knot: Knot, layout: Layout, house: Corner, well: Corner) -> Bool {
  is_balanced(knot, layout, house, well, (house + 1) % 3, (well + 1) % 3)
    and is_balanced(knot, layout, house, well, (house + 1) % 3, (well + 2) % 3)
}

proof fn flat_knot_is_balanced(
  knot: Knot,
  threads: [Thread],
  layout: Layout,
  house: Corner,
  well: Corner,
) {
  require is_tied(knot, threads) and is_flat(threads, layout)
  claim is_balanced_at(knot, layout, house, well)

  // This strand is apart from the two that join the next house to the other wells.
  prove is_strand_tied(knot, threads, house, well)
  prove is_strand_tied(knot, threads, (house + 1) % 3, (well + 1) % 3)
  prove is_strand_tied(knot, threads, (house + 1) % 3, (well + 2) % 3)

  strands_balance(
    knot.strands[house][well],
    knot.strands[(house + 1) % 3][(well + 1) % 3],
    threads,
    layout,
  )
  strands_balance(
    knot.strands[house][well],
    knot.strands[(house + 1) % 3][(well + 2) % 3],
    threads,
    layout,
  )
}

spec fn is_clear_of_next_well(knot: Knot, layout: Layout, well: Corner) -> Bool {
  rank(layout[knot.wells[well]]) != rank(layout[knot.wells[(well + 1) % 3]])
}

proof fn flat_wells_are_apart(knot: Knot, threads: [Thread], layout: Layout, well: Corner) {
  require is_tied(knot, threads) and is_flat(threads, layout)
  claim is_clear_of_next_well(knot, layout, well)

  prove is_strand_tied(knot, threads, 0, well) and is_strand_tied(knot, threads, 1, (well + 1) % 3)

  (one, other) = (knot.strands[0][well], knot.strands[1][(well + 1) % 3])
  (a, b) = (one[one.size - 2], one[one.size - 1])
  (c, d) = (other[other.size - 2], other[other.size - 1])
  separate_threads_miss(a, b, c, d, threads, layout)
}

// Whether a house's strands pass over the other wells an odd number of times in all.
spec fn parity(knot: Knot, layout: Layout, house: Corner) -> Bool {
  (p, q, r) = (layout[knot.wells[0]], layout[knot.wells[1]], layout[knot.wells[2]])
  strands = knot.strands[house]
  (parts(strands[0], layout, q, r) != parts(strands[1], layout, r, p))
    != parts(strands[2], layout, p, q)
}

proof fn balanced_houses_differ(knot: Knot, layout: Layout, house: Corner) {
  require every well in 0..3 {
    is_clear_of_next_well(knot, layout, well) and is_balanced_at(knot, layout, house, well)
  }

  claim parity(knot, layout, house) != parity(knot, layout, (house + 1) % 3)
}

proof fn flat_houses_differ(knot: Knot, threads: [Thread], layout: Layout, house: Corner) {
  require is_tied(knot, threads) and is_flat(threads, layout)
  claim parity(knot, layout, house) != parity(knot, layout, (house + 1) % 3)

  prove every well in 0..3 {
    is_clear_of_next_well(knot, layout, well) and is_balanced_at(knot, layout, house, well)
  } by {
    flat_wells_are_apart(knot, threads, layout, well)
    flat_knot_is_balanced(knot, threads, layout, house, well)
  }

  balanced_houses_differ(knot, layout, house)
}

pub proof fn knot_outlasts_other_snips(
  knot: Knot,
  threads: [Thread],
  snipped: Thread,
  rest: [Thread],
) {
  require is_tied(knot, threads) and not knot.has(snipped)
  require every thread in threads { thread == snipped or rest.has(thread) }
  claim is_tied(knot, rest)

  prove every house in 0..3 {
    every well in 0..3 { is_strand_tied(knot, rest, house, well) }
  } by {
    prove is_strand_tied(knot, threads, house, well)
    prove not passes_along(knot.strands[house][well], snipped)
  }
}
