// Which bead or thread a press takes. That goes by distance and not by what the browser finds under
// the pointer, so a target can be as large as a finger without stealing its neighbor's presses.
import ./crossings { Bead, Thread, bead_radius }
import ./game { Game }
import ./position { Position }

// This is the glass as it's drawn, with the outer half of its outline in beads.css.
const glass_radius = F64(bead_radius) + 1.25

const thread_reach = 26.0

// With the scissors out, a bead leaves room to reach a short thread.
pub fn bead_reach(has_scissors: Bool) -> F64 {
  if has_scissors { 22.0 } else { 44.0 }
}

// `named` is the bead that a hint names. The later a bead is, the higher it lies in a pile.
pub fn bead_at(at: Position, game: Game, reach: F64, named: Bead?) -> Bead? {
  // A press on a bead's glass takes a bead that's under it, and none that lies beneath that one.
  claim every pressed in game.web.beads() {
    if is_on_glass(at, pressed, game) {
      result is some(taken)
        and (taken == named or (taken >= pressed and is_on_glass(at, taken, game)))
    }
  }

  beads = game.web.beads()
  nearest = try beads.reversed().min_by(bead => at.distance_to(game.position_of(bead)))
  top = beads.last_where(bead => is_on_glass(at, bead, game))
  if top is none and at.distance_to(game.position_of(nearest)) > reach { return none }
  chosen = top else nearest

  // The bead that a hint names has to come out of a pile, however deep it lies. Others can hide it
  // all from around its edge, but it's still the nearest to a press on its middle.
  buried = named else return chosen
  if are_piled(buried, chosen, game) or are_piled(buried, nearest, game) { buried } else { chosen }
}

fn is_on_glass(at: Position, bead: Bead, game: Game) -> Bool {
  at.distance_to(game.position_of(bead)) <= glass_radius
}

fn are_piled(one: Bead, other: Bead, game: Game) -> Bool {
  game.position_of(one).distance_to(game.position_of(other)) < F64(bead_radius)
}

pub fn thread_at(at: Position, game: Game) -> Thread? {
  nearest = try game.threads().min_by(thread => distance(at, thread, game))
  if distance(at, nearest, game) <= thread_reach { nearest } else { none }
}

fn distance(from: Position, to: Thread, game: Game) -> F64 {
  from.distance_to_segment(game.position_of(to.from), game.position_of(to.to))
}
