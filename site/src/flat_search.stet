// Looks for a way to lay some threads flat. Nothing relies on this search being right, since a web
// is only made from layouts that pass `Web.checked`.
//
// It's the method of de Fraysseix, Pach and Pollack. The beads are heaped one at a time on the rim
// of a triangular mound, which widens so that each new bead can see those that it's tied to.
import ./crossings { Bead, Joins, Layout, Thread, beads, joins_of, max_beads }
import ./forehead
import ./position { Position }

// A bead that has been covered moves sideways with `anchor`, which is on the rim.
data Heaped { bead: Bead, across: Int, up: Int, anchor: Bead }

// The rim runs from left to right.
data Mound { heaped: List<Heaped>, rim: List<Bead>, waiting: List<Bead> }

// A rim and the beads that were waiting, from which there was no way to finish.
type DeadEnds = Set<(List<Bead>, List<Bead>)>

// The mound is stretched to a triangle of this size, which stands on the bottom of the forehead.
const width = 660.0
const height = 385.0

pub fn find_flat_layout(threads: [Thread], bead_count: Int) -> Layout? {
  base = try threads.first()
  start = Mound {
    heaped: [base.from, base.to].map(bead => Heaped { bead, across: 0, up: 0, anchor: bead }),
    rim: [base.from, base.to],
    waiting: beads(bead_count).filter(bead => not base.holds(bead)),
  }

  var dead_ends: DeadEnds = Set(), layout = [forehead.middle; max_beads]
  mound = try finish(start, joins_of(threads), edit dead_ends)
  for one in mound.heaped {
    x = F64(forehead.middle.x) + width * (F64(one.across) / F64(2 * bead_count - 4) - 0.5)
    y = F64(forehead.lowest) - height * F64(one.up) / F64(bead_count - 2)
    layout[one.bead] = Position { x, y }.rounded()
  }

  layout
}

// A bead with many threads to the rim is tried first, since it has the least choice.
fn finish(mound: Mound, joins: Joins, edit dead_ends: DeadEnds) -> Mound? {
  if mound.waiting.is_empty() { return mound }
  state = (copy mound.rim, copy mound.waiting)
  if dead_ends.has(state) { return none }
  for bead in mound.waiting.sorted_by(next => -mound.rim.count(other => joins[next][other])) {
    for (left, right) in mound.footings(bead, joins) {
      next = mound.topped_with(bead, left, right)
      is_cut_off =
        mound.rim[left + 1..right].any(covered => next.waiting.any(other => joins[covered][other]))
      if not is_cut_off and finish(next, joins, edit dead_ends) is some(done) { return done }
    }
  }

  dead_ends.add(state)
  none
}

// The pairs of places on the rim that a bead could stand on, so as to see all that it's tied to.
fn Mound.footings(self, bead: Bead, joins: Joins) -> List<(Int, Int)> {
  first = @rim.find_where(other => joins[bead][other]) else return []
  last = @rim.find_last_where(other => joins[bead][other]) else return []
  if first < last { return [(first, last)] }
  [(first, first + 1), (first - 1, first)].filter(
    ((left, right)) => 0 <= left and right < @rim.size
  )
}

fn Mound.topped_with(self, bead: Bead, left: Int, right: Int) -> Mound {
  var heaped = copy @heaped
  for edit one in heaped {
    if @rim[right..].has(one.anchor) {
      one.across += 2
    } else if @rim[left + 1..right].has(one.anchor) {
      one.across += 1
      one.anchor = bead
    }
  }

  // The bead goes where the two diagonals that rise from its footing meet.
  a = heaped.first_where(one => one.bead == @rim[left]) else panic("the rim isn't on the mound")
  b = heaped.first_where(one => one.bead == @rim[right]) else panic("the rim isn't on the mound")
  across = (a.across + b.across + b.up - a.up) / 2
  top = Heaped { bead, across, up: a.up + across - a.across, anchor: bead }

  Mound {
    heaped: heaped + [top],
    rim: @rim[..=left] + [bead] + @rim[right..],
    waiting: @waiting.filter(other => other != bead),
  }
}
