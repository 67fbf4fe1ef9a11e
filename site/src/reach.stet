// Which bead a press takes.
import ./crossings { Bead, bead_width }
import ./game { Game }
import ./position { Position }

// This is the glass as it's drawn, with the outer half of its outline in beads.css.
const glass_radius = 18.0 + 1.25

// `named` is the bead that a hint names. The later a bead is, the higher it lies in a pile.
pub fn bead_at(at: Position, game: Game, reach: F64, named: Bead?) -> Bead? {
  // A press on a bead's glass takes a bead that's under it, and none that lies beneath that one.
  claim every pressed in game.web.beads() {
    if is_on_glass(at, pressed, game) {
      result is some(taken)
        and (taken == named or (taken >= pressed and is_on_glass(at, taken, game)))
    }
  }

  beads = game.web.beads()
  nearest = try beads.reversed().min_by(bead => at.distance_to(spot_of(bead, game)))
  top = beads.last_where(bead => is_on_glass(at, bead, game))
  if top is none and at.distance_to(spot_of(nearest, game)) > reach { return none }
  chosen = top else nearest

  // The bead that a hint names has to come out of a pile, however deep it lies. Others can hide it
  // all from around its edge, but it's still the nearest to a press on its middle.
  buried = named else return chosen
  if are_piled(buried, chosen, game) or are_piled(buried, nearest, game) { buried } else { chosen }
}

fn is_on_glass(at: Position, bead: Bead, game: Game) -> Bool {
  at.distance_to(spot_of(bead, game)) <= glass_radius
}

fn are_piled(one: Bead, other: Bead, game: Game) -> Bool {
  spot_of(one, game).distance_to(spot_of(other, game)) < F64(bead_width) / 2.0
}

fn spot_of(bead: Bead, game: Game) -> Position { Position.of(game.layout[bead]) }
