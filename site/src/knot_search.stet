// Looks for a knot among some threads. Nothing relies on this search being right, since a web is
// only made from a knot that passes `Knot.is_in`.
import ./crossings { Bead, Joins, Thread, joins_of }
import ./knot { Knot, Strand }

type Trio = [Bead; 3]

// A detour is a strand of more than one thread.
data Candidate { houses: Trio, wells: Trio, detours: Int }

// A knot with more detours is slow to find and makes a poor hint, so the search overlooks it.
const most_detours = 3

pub fn find_knot(threads: [Thread], bead_count: Int) -> Knot? {
  joins = joins_of(threads)
  for candidate in candidates(joins, bead_count) {
    (houses, wells) = (candidate.houses, candidate.wells)
    var found = Knot { houses, wells, strands: [[[], [], []], [[], [], []], [[], [], []]] }
    spare = crossings.beads(bead_count).filter(bead => not houses.has(bead) and not wells.has(bead))
    if lay_strands(edit found, 0, spare, joins) { return found }
  }

  none
}

// Each choice of houses and wells that needs few enough detours, with the fewest first.
fn candidates(joins: Joins, bead_count: Int) -> List<Candidate> {
  beads = crossings.beads(bead_count)
  all = trios(bead_count).filter(trio => has_three_ways_out(trio, beads, joins))
  limit = min(most_detours, bead_count - 6)
  var found = List<Candidate>()
  for at, houses in all {
    // A house can't be a well too, so it's given more detours than the limit.
    detours_to = beads.map(bead => if houses.has(bead) {
      limit + 1
    } else {
      houses.count(house => not joins[house][bead])
    })

    for wells in all[..at] {
      detours = detours_to[wells[0]] + detours_to[wells[1]] + detours_to[wells[2]]
      if detours <= limit { found.push(Candidate { houses, wells, detours }) }
    }
  }

  found.sorted_by(candidate => candidate.detours)
}

fn trios(bead_count: Int) -> List<Trio> {
  var all = List<Trio>()
  for c in 0..bead_count {
    for b in 0..c {
      for a in 0..b { all.push([a, b, c]) }
    }
  }

  all
}

fn has_three_ways_out(trio: Trio, beads: [Bead], joins: Joins) -> Bool {
  trio.all(bead => beads.count(other => joins[bead][other] and not trio.has(other)) >= 3)
}

// Lays all the strands after the first `laid`, by way of spare beads that are each used once.
fn lay_strands(edit found: Knot, laid: Int, spare: [Bead], joins: Joins) -> Bool {
  if laid == 9 { return true }
  start: Strand = [found.houses[laid / 3]]
  finish_strand(edit found, laid, start, spare, joins)
}

fn finish_strand(edit found: Knot, laid: Int, so_far: [Bead], spare: [Bead], joins: Joins) -> Bool {
  (tip, well) = (so_far[so_far.size - 1], found.wells[laid % 3])
  if joins[tip][well] {
    found.strands[laid / 3][laid % 3] = so_far + [well]
    return lay_strands(edit found, laid + 1, spare, joins)
  }

  for next in spare {
    if not joins[tip][next] { continue }
    rest = spare.filter(bead => bead != next)
    if finish_strand(edit found, laid, so_far + [next], rest, joins) { return true }
  }

  false
}
