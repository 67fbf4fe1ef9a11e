// Deals a new web, and offers to bring back the game that it replaced.
import widgets/toasts
import ./deal { deal }
import ./hints { Hint }
import ./history { History }
import ./play
import ./web { BeadCount }
import ./worries

data Replaced { history: History, hint: Hint }

// This is kept for as long as Undo is offered.
var replaced: Replaced? = none

pub fn deal_again(bead_count: BeadCount) {
  play.put_down()
  if play.can_take_back and not play.game.is_won() {
    @replaced = Replaced { history: play.history, hint: play.hint }
  }

  play.set_out(History(deal(bead_count, play.random_seed())), :hidden)
}

pub fn start_over() {
  deal_again(play.game.web.bead_count)
  worries.make_up_afresh()
  play.open_form()
}

// An action might fail to move the focus, since the button that started it may have gone.
task offer_undo {
  run while @replaced is some(earlier)

  if await toasts.show_with_button("Here’s a new web.", "Undo") {
    play.set_out(earlier.history, earlier.hint)

    // The toast hands the focus back, perhaps to a field or to a button that's now disabled.
    Window.focus(if play.is_writing { "question" } else { "count" })
  }

  @replaced = none
}
