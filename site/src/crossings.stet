// What a crossing is, and how they're counted.
import ./geometry { Along, Point, coincide, distance_squared, lies_on, meet, overlap }

part proofs/crossings

pub const max_beads = 12
pub const bead_radius = 18
const bead_width = 2 * bead_radius

pub type Bead = Int where 0 <= it < max_beads

// Where each bead is. A smaller web leaves the last few places unused.
pub type Layout = [Point; max_beads]

pub data Thread { from: Bead, to: Bead } where from < to
pub data Crossing { first: Thread, second: Thread }

pub fn beads(count: Int) -> List<Bead> { List.filled_by(count, bead => Bead(bead)) }

// Whether a bead overlaps none of the others.
pub fn stands_clear(bead: Bead, layout: Layout, bead_count: Int) -> Bool {
  require bead_count <= max_beads

  // A bead's radius is written out, so that it doesn't shrink along with the constant.
  claim result == every other in 0..bead_count {
    other == bead or distance_squared(layout[bead], layout[other]) >= (18 + 18) * (18 + 18)
  }

  for other in 0..bead_count {
    is_near = distance_squared(layout[bead], layout[other]) < bead_width * bead_width
    if other != bead and is_near { return false }
  }

  true
}

pub fn Thread.between(a: Bead, b: Bead) -> Thread {
  require a != b

  Thread { from: min(a, b), to: max(a, b) }
}

pub fn Thread.holds(self, bead: Bead) -> Bool { @from == bead or @to == bead }

// Whether there's a thread between each two beads, for searches that ask often.
pub type Joins = [[Bool; max_beads]; max_beads]

pub fn joins_of(threads: [Thread]) -> Joins {
  var joins: Joins = [[false; max_beads]; max_beads]
  for thread in threads {
    joins[thread.from][thread.to] = true
    joins[thread.to][thread.from] = true
  }

  joins
}

// Two threads cross if they touch anywhere but at a bead that both are tied to.
pub fn cross(one: Thread, other: Thread, layout: Layout) -> Bool {
  (a, b) = (layout[one.from], layout[one.to])
  (c, d) = (layout[other.from], layout[other.to])
  if one.from == other.from { return overlap(a, b, d) }
  if one.from == other.to { return overlap(a, b, c) }
  if one.to == other.from { return overlap(b, a, d) }
  if one.to == other.to { return overlap(b, a, c) }
  meet(a, b, c, d)
}

pub spec fn is_flat(threads: [Thread], layout: Layout) -> Bool {
  every one in threads {
    every other in threads { one == other or not cross(one, other, layout) }
  }
}

// How often a list has this pair of threads, either way round.
pub spec fn times_listed(one: Thread, other: Thread, found: [Crossing]) -> Int {
  found.count_of(Crossing { first: one, second: other })
    + found.count_of(Crossing { first: other, second: one })
}

// Lists each pair of threads that cross, once. Three threads through one point are three pairs.
pub fn find_crossings(threads: [Thread], layout: Layout) -> List<Crossing> {
  claim result.size
    == threads.sum(first => threads.count(second => is_listed(first, second, layout)))
  claim every pair in result {
    threads.has(pair.first) and threads.has(pair.second) and cross(pair.first, pair.second, layout)
  }

  claim every pair: Crossing {
    result.count_of(pair) == listings(pair, threads, threads, layout)
  }

  claim result.is_empty() == is_flat(threads, layout)

  var found = List<Crossing>()
  for row, first in threads {
    invariant every pair: Crossing {
      found.count_of(pair) == listings(pair, threads[..row], threads, layout)
    }

    spec earlier = found
    for column, second in threads {
      invariant every pair: Crossing {
        found.count_of(pair)
          == earlier.count_of(pair) + listings(pair, [first], threads[..column], layout)
      }

      if is_listed(first, second, layout) { found.push(Crossing { first, second }) }
    }
  }

  proof none_listed_means_flat(threads, layout)
  found
}

// A pair that crosses is listed in just one of its two orders.
fn is_listed(first: Thread, second: Thread, layout: Layout) -> Bool {
  (first.from, first.to) < (second.from, second.to) and cross(first, second, layout)
}

// The meaning of a crossing, with no geometry in it: these places on the two threads are the same
// point, and they aren't just the two ends that are tied to one bead.
pub spec fn touch_at(one: Thread, other: Thread, layout: Layout, at: Along) -> Bool {
  is_shared_bead = (at.first == 0 and at.second == 0 and one.from == other.from)
    or (at.first == 0 and at.second == at.whole and one.from == other.to)
    or (at.first == at.whole and at.second == 0 and one.to == other.from)
    or (at.first == at.whole and at.second == at.whole and one.to == other.to)
  coincide(layout[one.from], layout[one.to], layout[other.from], layout[other.to], at)
    and not is_shared_bead
}

pub proof fn crossing_is_exact(one: Thread, other: Thread, layout: Layout) {
  require one != other
  claim cross(one, other, layout) == any at: Along { touch_at(one, other, layout, at) }

  prove every at: Along {
    if touch_at(one, other, layout, at) { cross(one, other, layout) }
  } by {
    touch_is_found(one, other, layout, at)
  }

  if cross(one, other, layout) { crossing_has_a_touch(one, other, layout) }
}

pub proof fn each_pair_is_listed_once(one: Thread, other: Thread, layout: Layout) {
  claim not (is_listed(one, other, layout) and is_listed(other, one, layout))
  claim (is_listed(one, other, layout) or is_listed(other, one, layout))
    == (one != other and cross(one, other, layout))
}

// If a bead is put on a thread that it isn't tied to, each of its own threads crosses that one.
pub proof fn bead_on_thread_hides_nothing(bead: Bead, own: Thread, under: Thread, layout: Layout) {
  require own.holds(bead) and not under.holds(bead)
  require lies_on(layout[bead], layout[under.from], layout[under.to])
  claim cross(own, under, layout)
}

// If two beads are piled up, each thread of one crosses each thread of the other.
pub proof fn pile_hides_nothing(
  top: Bead,
  bottom: Bead,
  one: Thread,
  other: Thread,
  layout: Layout,
) {
  require top != bottom and layout[top] == layout[bottom]
  require one.holds(top) and other.holds(bottom)
  claim cross(one, other, layout)
}
