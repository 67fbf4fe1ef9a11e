// Looks for a knot among some threads. Nothing relies on this search being right, since a web is
// only made from a knot that passes `Knot.is_in`.
import ./crossings { Bead, Thread, max_beads }
import ./knot { Knot, Strand }

type Trio = [Bead; 3]
type Joins = [[Bool; max_beads]; max_beads]

// Prefers a knot that needs few detours, since a small knot makes the best hint.
pub fn find_knot(threads: [Thread], bead_count: Int) -> Knot? {
  var joins: Joins = [[false; max_beads]; max_beads]
  for thread in threads {
    joins[thread.from][thread.to] = true
    joins[thread.to][thread.from] = true
  }

  for (houses, wells) in candidates(joins, bead_count) {
    var found = Knot { houses, wells, strands: [[[], [], []], [[], [], []], [[], [], []]] }
    spare = crossings.beads(bead_count).filter(bead => not houses.has(bead) and not wells.has(bead))
    if lay_strands(edit found, 0, spare, joins) { return found }
  }

  none
}

// Each choice of houses and wells that leaves enough spare beads for its detours.
fn candidates(joins: Joins, bead_count: Int) -> List<(Trio, Trio)> {
  all = trios(bead_count)
  var pairs = List<(Trio, Trio)>()
  for at, houses in all {
    for wells in all[..at] {
      if houses.any(bead => wells.has(bead)) { continue }
      if detours(houses, wells, joins) <= bead_count - 6 { pairs.push((houses, wells)) }
    }
  }

  pairs.sorted_by(((houses, wells)) => detours(houses, wells, joins))
}

fn trios(bead_count: Int) -> List<Trio> {
  var all = List<Trio>()
  for c in 0..bead_count {
    for b in 0..c {
      for a in 0..b { all.push([a, b, c]) }
    }
  }

  all
}

fn detours(houses: Trio, wells: Trio, joins: Joins) -> Int {
  houses.sum(house => wells.count(well => not joins[house][well]))
}

// Lays all the strands after the first `laid`, by way of spare beads that are each used once.
fn lay_strands(edit found: Knot, laid: Int, spare: [Bead], joins: Joins) -> Bool {
  if laid == 9 { return true }
  start: Strand = [found.houses[laid / 3]]
  finish_strand(edit found, laid, start, spare, joins)
}

fn finish_strand(edit found: Knot, laid: Int, so_far: Strand, spare: [Bead], joins: Joins) -> Bool {
  (tip, well) = (so_far[so_far.size - 1], found.wells[laid % 3])
  if joins[tip][well] {
    found.strands[laid / 3][laid % 3] = so_far + [well]
    return lay_strands(edit found, laid + 1, spare, joins)
  }

  for next in spare {
    if not joins[tip][next] { continue }
    rest = spare.filter(bead => bead != next)
    if finish_strand(edit found, laid, so_far + [next], rest, joins) { return true }
  }

  false
}
