// The page calls nothing here. It's all for the sake of its claims.
part of game

// Wins from any point in a game, by the player's own moves.
pub fn any_game_can_be_won(edit game: Game) {
  claim game.is_won() and identical(game.web, old game.web)

  game.tie_back()
  game.snip(game.web.added_thread)
  for bead in 0..game.web.bead_count { game.move(bead, game.web.woven_layout[bead]) }
  proof woven_layout_wins(game)
}

// The places that a smaller web leaves unused don't matter, which is as well, since the player
// can't move those.
pub proof fn woven_layout_wins(game: Game) {
  require game.snipped == game.web.added_thread
  require every bead in 0..game.web.bead_count { game.layout[bead] == game.web.woven_layout[bead] }
  claim game.is_won()
}
