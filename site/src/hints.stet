// The hints, each of which gives away a little more than the last.
import ./crossings { Bead }
import ./game { Game }

pub type Hint = hidden | knot | thread | places

// The places are only known for the web without its culprit.
pub fn next_hint(hint: Hint, game: Game) -> Hint? {
  match hint {
    :hidden => :knot
    :knot => :thread
    :thread if game.snipped == game.web.culprit => :places
    :thread | :places => none
  }
}

pub fn first_misplaced(game: Game) -> Bead? {
  game.web.beads().first_where(bead => game.layout[bead] != game.web.solution[bead])
}
