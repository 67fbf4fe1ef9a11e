// A knot is the part of a web that no arrangement can flatten: three beads, each joined to three
// others by strands of thread. It's the puzzle of three houses and three wells.
import ./crossings { Bead, Layout, Thread, cross, is_flat }
import ./geometry { Point, meet, rank, turn }

part proofs/knot

// The beads that a run of threads passes through, in order.
pub type Strand = List<Bead>

// Which of the three houses, or of the three wells.
pub type Corner = Int where 0 <= it < 3

// `strands[i][j]` runs from `houses[i]` to `wells[j]`.
pub data Knot { houses: [Bead; 3], wells: [Bead; 3], strands: [[Strand; 3]; 3] }

pub fn are_joined(threads: [Thread], a: Bead, b: Bead) -> Bool {
  a != b and threads.has(Thread.between(a, b))
}

pub spec fn follows(strand: [Bead], threads: [Thread]) -> Bool {
  every at in 1..strand.size { are_joined(threads, strand[at - 1], strand[at]) }
}

pub spec fn runs(strand: [Bead], from: Bead, to: Bead, threads: [Thread]) -> Bool {
  strand.size >= 2
    and strand[0] == from
    and strand[strand.size - 1] == to
    and follows(strand, threads)
}

pub spec fn are_apart(one: [Bead], other: [Bead]) -> Bool {
  every bead in one { not other.has(bead) }
}

// All nine strands are in the web, and those with neither end in common share no bead.
pub spec fn is_tied(knot: Knot, threads: [Thread]) -> Bool {
  every house in 0..3 {
    every well in 0..3 { is_strand_tied(knot, threads, house, well) }
  }
}

pub spec fn is_strand_tied(knot: Knot, threads: [Thread], house: Corner, well: Corner) -> Bool {
  strand = knot.strands[house][well]
  runs(strand, knot.houses[house], knot.wells[well], threads)
    and are_apart(strand, knot.strands[(house + 1) % 3][(well + 1) % 3])
    and are_apart(strand, knot.strands[(house + 1) % 3][(well + 2) % 3])
}

pub proof fn knot_never_lies_flat(knot: Knot, threads: [Thread], layout: Layout) {
  require is_tied(knot, threads)
  claim not is_flat(threads, layout)

  if is_flat(threads, layout) {
    // Each house would differ in parity from the next, which three houses in a ring can't do.
    flat_houses_differ(knot, threads, layout, 0)
    flat_houses_differ(knot, threads, layout, 1)
    flat_houses_differ(knot, threads, layout, 2)
  }
}

pub fn Knot.has(self, thread: Thread) -> Bool {
  claim result == any row in @strands {
    any strand in row {
      any at in 1..strand.size { thread.holds(strand[at - 1]) and thread.holds(strand[at]) }
    }
  }

  @strands.any(row => row.any(strand => passes_along(strand, thread)))
}

fn passes_along(strand: [Bead], thread: Thread) -> Bool {
  claim result
    == any at in 1..strand.size { thread.holds(strand[at - 1]) and thread.holds(strand[at]) }

  for at in 1..strand.size {
    if thread.holds(strand[at - 1]) and thread.holds(strand[at]) { return true }
  }

  false
}

pub fn Knot.is_in(self, threads: [Thread]) -> Bool {
  claim result == is_tied(self, threads)

  for house in 0..3 {
    for well in 0..3 {
      if not @has_strand(threads, house, well) { return false }
    }
  }

  true
}

fn Knot.has_strand(self, threads: [Thread], house: Corner, well: Corner) -> Bool {
  claim result == is_strand_tied(self, threads, house, well)

  strand = @strands[house][well]
  if strand.size < 2 or strand.first() != @houses[house] or strand.last() != @wells[well] {
    return false
  }

  for at in 1..strand.size {
    if not are_joined(threads, strand[at - 1], strand[at]) { return false }
  }

  next = @strands[(house + 1) % 3]
  strand.all(bead => not next[(well + 1) % 3].has(bead) and not next[(well + 2) % 3].has(bead))
}
