// The page calls nothing here. It's all for the sake of its claims, which are about whole moves and
// not single steps.
part of history

pub fn whole_drag_is_one_move(edit history: History, bead: Bead, path: [Point]) {
  proved require history.held is none
  claim history.is_one_move_after(old history) and history.held is none

  history.pick_up(bead)
  for to in path {
    invariant history.held?.before == old history.game.standing()

    history.move(bead, to)
  }

  history.put_down()
}

pub fn whole_run_is_one_move(edit history: History, bead: Bead, path: [Point]) {
  proved require history.held is none and history.moves.last()?.run != bead
  claim history.is_one_move_after(old history) and history.held is none

  for to in path {
    invariant history.held is none and history.is_partway_through_run(bead, old history)

    history.move(bead, to)
  }
}

// Whether the moves are those of `start`, and a run of this bead if anything has changed.
spec fn History.is_partway_through_run(self, bead: Bead, start: History) -> Bool {
  before = start.game.standing()
  identical(@dealt, start.dealt)
    and if @game.standing() == before {
      @moves == start.moves
    } else {
      @moves == start.moves + [Move { before, run: bead }]
    }
}

// The moves before it are still there to take back, so this holds for the next press too.
pub fn taking_back_restores_the_game(edit history: History, earlier: History) {
  proved require history.is_one_move_after(earlier) and history.held is none
  proved require history.game.standing() != earlier.game.standing()
  claim history.game.layout == earlier.game.layout and history.game.snipped == earlier.game.snipped
  claim identical(history.game.web, earlier.game.web) and history.way_back() == earlier.way_back()

  history.take_back()
}

pub fn taking_back_every_move_gives_the_deal(edit history: History) {
  claim terminates
  claim identical(history.game, old history.dealt)

  history.put_down()
  while history.can_take_back() { history.take_back() }
}
