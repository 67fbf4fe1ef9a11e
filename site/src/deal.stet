// Starts a game, with a new web in a thorough tangle.
import math { tau }
import random { Rng }
import ./crossings { Layout, find_crossings, max_beads }
import ./forehead
import ./game { Game }
import ./position { Position }
import ./weave { weave }
import ./web { BeadCount, Web }

const shuffles = 4

pub fn deal(bead_count: BeadCount, seed: Int) -> Game {
  claim result.web.bead_count == bead_count and result.snipped is none

  var rng = random.new(seed)
  woven = weave(bead_count, edit rng)
  layouts = List.filled_by(shuffles, _ => shuffled_ring(woven, edit rng))
  worst = layouts.max_by(layout => find_crossings(woven.threads, layout).size)
    else panic("there are no shuffles")
  Game(woven, worst)
}

fn shuffled_ring(woven: Web, edit rng: Rng) -> Layout {
  claim every point in result { forehead.has(point) }

  var layout = [forehead.middle; max_beads]
  for place, bead in rng.sample(woven.beads(), woven.bead_count) {
    // On an even ring, many threads would cross at the very same point.
    angle = tau * (F64(place) + 0.35 + 0.3 * rng.float()) / F64(woven.bead_count)
    layout[bead] = forehead.pull_inside(on_ring(angle).rounded())
  }

  layout
}

// The ring is an oval that's wider at the bottom, as the forehead is.
fn on_ring(angle: F64) -> Position {
  Position {
    x: F64(forehead.middle.x) + (265.0 + 30.0 * angle.sin()) * angle.cos(),
    y: 290.0 + 170.0 * angle.sin(),
  }
}
