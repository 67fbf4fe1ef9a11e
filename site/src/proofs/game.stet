// The page calls nothing here. It's all for the sake of its claims.
part of game

// Wins from any point in a game, by the player's own moves.
pub fn any_game_can_be_won(edit game: Game) {
  claim game.is_won() and identical(game.web, old game.web)

  game.tie_back()
  game.snip(game.web.culprit)
  for bead in 0..game.web.bead_count { game.move(bead, game.web.solution[bead]) }
  proof planned_solution_wins(game)
}

// The places that a smaller web leaves unused don't matter, which is as well, since the player
// can't move those.
pub proof fn planned_solution_wins(game: Game) {
  require game.snipped == game.web.culprit
  require every bead in 0..game.web.bead_count { game.layout[bead] == game.web.solution[bead] }
  claim game.is_won()
}
