// Where one bead can land while the others stay put.
import ./crossings { Bead, Layout, Thread, bead_radius, beads, cross, is_flat, stands_clear }
import ./forehead
import ./game { Game }
import ./geometry { Point, distance_squared }
import ./position { Position }

part proofs/landing

pub data Carry { bead: Bead, to: Point }

// The search first tries the middle of each square of this size. A patch that's as wide as a bead
// always covers the middle of the square that its own middle is in.
const square = 12

// The squares cover the forehead.
const first_middle = Point { x: 60, y: 84 }
const columns = 58
const rows = 33

// More room than this is no better to look at.
pub const ample_room = 30.0

pub fn with_carry(layout: Layout, carry: Carry) -> Layout {
  var carried = layout
  carried[carry.bead] = carry.to
  carried
}

pub spec fn wins_by(game: Game, carry: Carry) -> Bool {
  carry.bead < game.web.bead_count and is_flat(game.threads(), with_carry(game.layout, carry))
}

// Whether a carry lands clear of the other beads, and would win anywhere within a bead's radius.
pub spec fn has_clear_patch(game: Game, carry: Carry) -> Bool {
  can_land(carry, game) and every to: Point {
    if distance_squared(to, carry.to) <= 18 * 18 { wins_by(game, Carry { bead: carry.bead, to }) }
  }
}

// Finds a carry that wins and overlaps no bead, if there's one with a clear patch to land in. It
// may miss one that has only a sliver.
pub fn find_winning_carry(game: Game) -> Carry? {
  claim if result is some(carry) { wins_by(game, carry) and can_land(carry, game) }
  claim every carry: Carry {
    if has_clear_patch(game, carry) { result is not none }
  }

  threads = game.threads()
  var carries = List<Carry>()
  for bead in 0..game.web.bead_count {
    invariant every carry in carries { wins_by(game, carry) and can_land(carry, game) }
    invariant every carry: Carry {
      if carry.bead < bead and has_clear_patch(game, carry) { not carries.is_empty() }
    }

    carries.append(winning_carries(game, bead))
  }

  carries.min_by(
    carry => (
      -room_around(carry.bead, threads, with_carry(game.layout, carry), game.web.bead_count),
      distance_squared(game.layout[carry.bead], carry.to),
    )
  )
}

fn winning_carries(game: Game, bead: Bead) -> List<Carry> {
  require bead < game.web.bead_count
  claim every carry in result { wins_by(game, carry) and can_land(carry, game) }
  claim every to: Point {
    if has_clear_patch(game, Carry { bead, to }) { not result.is_empty() }
  }

  threads = game.threads()
  prove every to: Point {
    wins_by(game, Carry { bead, to })
      == (is_in_every_crossing(bead, threads, game.layout)
        and uncrosses(Carry { bead, to }, threads, game.layout))
  } by {
    what_one_carry_needs(Carry { bead, to }, threads, game.layout)
  }

  if not is_in_every_crossing(bead, threads, game.layout) { return [] }
  uncrossed = middles_of_squares().filter(to => uncrosses(Carry { bead, to }, threads, game.layout))
  clear = uncrossed.map(to => Carry { bead, to }).filter(carry => can_land(carry, game))
  if not clear.is_empty() { return clear }

  // A patch between other beads, or at the forehead's edge, may only be clear at its very middle.
  nearby = uncrossed.flat_map(middle => points_of_square(middle))
  prove every to: Point {
    if has_clear_patch(game, Carry { bead, to }) {
      nearby.has(to) and wins_by(game, Carry { bead, to })
    }
  } by {
    if has_clear_patch(game, Carry { bead, to }) {
      patch_covers_a_middle(game, Carry { bead, to })
      prove uncrossed.has(middle_of_square(to))
    }
  }

  nearby
    .map(to => Carry { bead, to })
    .filter(carry => can_land(carry, game) and uncrosses(carry, threads, game.layout))
}

pub fn can_land(carry: Carry, game: Game) -> Bool {
  forehead.has(carry.to)
    and stands_clear(carry.bead, with_carry(game.layout, carry), game.web.bead_count)
}

fn is_in_every_crossing(bead: Bead, threads: [Thread], layout: Layout) -> Bool {
  threads.all(
    one => one.holds(bead)
      or threads.all(other => other == one or other.holds(bead) or not cross(one, other, layout))
  )
}

// Whether a carry leaves none of its bead's threads crossed.
fn uncrosses(carry: Carry, threads: [Thread], layout: Layout) -> Bool {
  carried = with_carry(layout, carry)
  threads.all(
    own => not own.holds(carry.bead)
      or threads.all(other => other == own or not cross(own, other, carried))
  )
}

fn middles_of_squares() -> List<Point> {
  List.filled_by(columns * rows, at => Point {
    x: first_middle.x + at / rows * square,
    y: first_middle.y + at % rows * square,
  })
}

fn points_of_square(middle: Point) -> List<Point> {
  require 60 <= middle.x <= 744 and 84 <= middle.y <= 468
  claim never panics

  List.filled_by(square * square, at => Point {
    x: middle.x - square / 2 + at / square,
    y: middle.y - square / 2 + at % square,
  })
}

// The narrowest gap between a bead or its threads and the rest of the web.
pub fn room_around(bead: Bead, threads: [Thread], layout: Layout, bead_count: Int) -> F64 {
  (middles, others) = (layout.map(Position.of), beads(bead_count).filter(other => other != bead))
  radius = F64(bead_radius)
  var room = ample_room
  for other in others {
    room = min(room, middles[bead].distance_to(middles[other]) - 2.0 * radius)
  }

  for thread in threads {
    for near in if thread.holds(bead) { others } else { [bead] } {
      if thread.holds(near) { continue }
      room = min(
        room,
        middles[near].distance_to_segment(middles[thread.from], middles[thread.to]) - radius,
      )
    }
  }

  room
}
