// The hints, each of which gives away a little more than the last.
import ./crossings { Bead }
import ./game { Game, planned_solution_wins }

pub type Hint = hidden | knot | thread | places

// The places are only known for the web without its culprit.
pub fn next_hint(hint: Hint, game: Game) -> Hint? {
  claim if result == :places { game.snipped == game.web.culprit }
  claim match result {
    some(next) => Int(next) == Int(hint) + 1
    none => hint == :places or (hint == :thread and game.snipped != game.web.culprit)
  }

  match hint {
    :hidden => :knot
    :knot => :thread
    :thread if game.snipped == game.web.culprit => :places
    :thread | :places => none
  }
}

pub fn first_misplaced(game: Game) -> Bead? {
  claim every bead in 0..(result else game.web.bead_count) {
    game.layout[bead] == game.web.solution[bead]
  }

  claim if result is some(bead) {
    bead < game.web.bead_count and game.layout[bead] != game.web.solution[bead]
  }

  game.web.beads().first_where(bead => game.layout[bead] != game.web.solution[bead])
}

// Each bead that's carried to its place moves the last hint on to a later one, until the game is
// won.
pub proof fn last_hint_leads_to_a_win(game: Game) {
  require game.snipped == game.web.culprit
  claim match first_misplaced(game) {
    some(bead) => (first_misplaced(after_carrying(game, bead)) else game.web.bead_count) > bead
    none => game.is_won()
  }

  if first_misplaced(game) is none { planned_solution_wins(game) }
}

spec fn after_carrying(game: Game, bead: Bead) -> Game {
  var played = game
  played.move(bead, game.web.solution[bead])
  played
}
