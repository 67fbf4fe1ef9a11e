// Turns the pointer's events into moves. It always acts on whatever is nearest, so targets can be
// as large as a finger without one stealing a press that's meant for another.
import ./crossings { Bead }
import ./play
import ./position { Position }

const bead_reach = 44.0

// This is in the stage's coordinates.
pub var spot: Position? = none

pub live bead: Bead? = if play.hold is some(hold) { hold.bead } else { bead_near(@spot) }

fn bead_near(place: Position?) -> Bead? {
  at = try place

  // Of beads in a pile, the last is on top.
  nearest =
    try play.game.web.beads().reversed().min_by(other => at.distance_to(play.spot_of(other)))
  if at.distance_to(play.spot_of(nearest)) <= bead_reach { nearest } else { none }
}

pub fn press(id: Int, at: Position) {
  @spot = at
  if @bead is some(bead) { play.pick_up(bead, id, at) }
}

pub fn move(id: Int, to: Position) {
  @spot = to
  play.drag(id, to)
}

pub fn lift(id: Int) {
  if play.hold?.pointer == id { play.put_down() }
}

pub fn leave() { @spot = none }
