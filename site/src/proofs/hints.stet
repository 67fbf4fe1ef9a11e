// The page calls nothing here. It's all for the sake of its claims.
part of hints

// Takes both hints after a good snip, and does as they say by the player's own moves. Returns the
// beads that were carried.
pub fn following_the_hints_wins(edit game: Game) -> List<Bead> {
  proved require game.snipped is some(cut) and game.web.can_lie_flat_without(cut)
  claim game.is_won() and game.snipped == old game.snipped and identical(game.web, old game.web)
  claim every bead in result {
    result.count_of(bead) == 1 and stands_clear(bead, game.layout, game.web.bead_count)
  }

  var hint = Hint.hidden.next(game).next(game), carried = List<Bead>()
  spec first = hint
  while hint.carry() is some(carry) {
    invariant game.snipped == old game.snipped and identical(game.web, old game.web)
    invariant first is :spots(whole)
      and hint is :spots(plan)
      and plan.suits(game)
      and plan.is_current(game)
      and plan.goal == whole.goal
      and carried + plan.waiting == whole.waiting

    game.move(carry.bead, carry.to)
    carried.push(carry.bead)
    hint = hint.after_letting_go(game)
  }

  if hint is :spots(finished) {
    proof finished_plan_has_won(finished, game)
  }

  carried
}
