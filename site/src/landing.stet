// Where one bead can land while the others stay put.
import ./crossings { Bead, Layout, Thread, bead_width, beads, cross, is_flat, stands_clear }
import ./forehead
import ./game { Game }
import ./geometry { Point, distance_squared }
import ./position { Position }

pub data Carry { bead: Bead, to: Point }

// The search first tries the middle of each square of this size. A patch that's as wide as a bead
// always covers the middle of the square that its own middle is in.
const square = 12

// More room than this is no better to look at.
pub const ample_room = 30.0

pub fn with_carry(layout: Layout, carry: Carry) -> Layout {
  var carried = layout
  carried[carry.bead] = carry.to
  carried
}

pub spec fn wins_by(game: Game, carry: Carry) -> Bool {
  carry.bead < game.web.bead_count and is_flat(game.threads(), with_carry(game.layout, carry))
}

// Finds a carry that wins and overlaps no bead, if there's one with a clear patch to land in. It
// may miss one that has only a sliver.
pub fn find_winning_carry(game: Game) -> Carry? {
  claim if result is some(carry) { wins_by(game, carry) and can_land(carry, game) }

  found = game.crossings()
  suspects = game.web.beads()
    .filter(bead => found.all(pair => pair.first.holds(bead) or pair.second.holds(bead)))
  threads = game.threads()
  carries = suspects.flat_map(bead => winning_carries(game, threads, bead))
  carries.min_by(
    carry => (
      -room_around(carry.bead, threads, with_carry(game.layout, carry), game.web.bead_count),
      distance_squared(game.layout[carry.bead], carry.to),
    )
  )
}

fn winning_carries(game: Game, threads: [Thread], bead: Bead) -> List<Carry> {
  uncrossed = middles_of_squares().filter(to => uncrosses(Carry { bead, to }, threads, game.layout))
  clear = uncrossed.map(to => Carry { bead, to }).filter(carry => can_land(carry, game))
  if not clear.is_empty() { return clear }

  // A patch between other beads, or at the forehead's edge, may only be clear at its very middle.
  uncrossed
    .flat_map(middle => points_of_square(middle))
    .map(to => Carry { bead, to })
    .filter(carry => can_land(carry, game) and uncrosses(carry, threads, game.layout))
}

fn can_land(carry: Carry, game: Game) -> Bool {
  forehead.has(carry.to)
    and stands_clear(carry.bead, with_carry(game.layout, carry), game.web.bead_count)
}

// Whether a carry leaves none of its bead's threads crossed.
fn uncrosses(carry: Carry, threads: [Thread], layout: Layout) -> Bool {
  carried = with_carry(layout, carry)
  threads.all(
    own => not own.holds(carry.bead)
      or threads.all(other => other == own or not cross(own, other, carried))
  )
}

// These cover the forehead.
fn middles_of_squares() -> List<Point> {
  var middles = List<Point>()
  for x in 60..=744 by square {
    for y in 72..=468 by square { middles.push(Point { x, y }) }
  }

  middles
}

fn points_of_square(middle: Point) -> List<Point> {
  var points = List<Point>()
  for x in middle.x - square / 2..middle.x + square / 2 {
    for y in middle.y - square / 2..middle.y + square / 2 { points.push(Point { x, y }) }
  }

  points
}

// The narrowest gap between a bead or its threads and the rest of the web.
pub fn room_around(bead: Bead, threads: [Thread], layout: Layout, bead_count: Int) -> F64 {
  (spots, others) = (layout.map(Position.of), beads(bead_count).filter(other => other != bead))
  radius = F64(bead_width) / 2.0
  var room = ample_room
  for other in others {
    room = min(room, spots[bead].distance_to(spots[other]) - 2.0 * radius)
  }

  for thread in threads {
    for near in if thread.holds(bead) { others } else { [bead] } {
      if thread.holds(near) { continue }
      room =
        min(room, spots[near].distance_to_segment(spots[thread.from], spots[thread.to]) - radius)
    }
  }

  room
}
