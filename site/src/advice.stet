// What the panel says about the game as it stands.
import ./hints { first_misplaced }
import ./play
import ./pointer
import ./quotes { Ends, Quoted }

const nearly_flat = 3

pub view Advice() {
  if play.crossings.is_empty() {
    "Nothing crosses. You can let go now."
  } else if pointer.thread is some(thread) {
    "Snip between " <Ends thread={thread}/> "?"
  } else if play.hint == :knot {
    {knot_advice()}
  } else if play.hint == :thread {
    <ThreadAdvice/>
  } else if play.hint == :places and first_misplaced(play.game) is some(bead) {
    "Carry " <Quoted bead={bead}/> " to the golden spot."
  } else if play.has_scissors {
    "Choose the thread to let go. If it’s the wrong one, you can tie it back."
  } else if play.game.snipped is some(cut) {
    "You snipped between " <Ends thread={cut}/>
    ". If the rest won’t lie flat, tie it back and try another."
  } else if play.crossings.size <= nearly_flat {
    "Nearly there, but dragging alone can never finish this. Which thread is always in the way?"
  } else {
    "Drag the beads so that fewer threads cross. One knot won’t come out, and for that you have one snip."
  }
}

fn knot_advice() -> Text {
  match play.game.snipped {
    none => "This is a knot: three circles, each tied to three squares. It can never lie flat, so your snip has to be one of its threads."
    some(cut) if play.game.web.knot.has(cut) =>
      "Your snip undid this knot, though there may be another."
    else => "Your snip missed this knot, which can never lie flat. Tie it back, and try one of these threads."
  }
}

view ThreadAdvice() {
  culprit = play.game.web.culprit

  if play.game.snipped == culprit {
    "That was a good snip. The rest can lie flat."
  } else {
    "The golden thread, between " <Ends thread={culprit}/> ", is sure to work."
    if play.game.snipped is not none { " Tie yours back to try it." }
  }
}
