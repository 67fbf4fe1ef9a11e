// What the panel says about the game as it stands.
import ./crossings { Thread }
import ./play
import ./pointer
import ./quotes { Ends, Quoted }

const nearly_flat = 3

pub view Advice() {
  if play.crossings.is_empty() {
    "Nothing crosses. You can let go now."
  } else if pointer.thread is some(thread) {
    "Snip between " <Ends thread={thread}/> "?"
  } else if play.hint is :knot(_) {
    {knot_advice()}
  } else if play.hint is :golden(thread) {
    <GoldenAdvice thread={thread}/>
  } else if play.hint == :good {
    "That was a good snip. The rest can lie flat."
  } else if play.hint.carry() is some(carry) {
    "Carry " <Quoted bead={carry.bead}/> " to the golden spot."
  } else if play.has_scissors {
    "Choose the thread to let go. If it’s the wrong one, you can tie it back."
  } else if play.game.snipped is some(cut) {
    "You snipped between " <Ends thread={cut}/>
    ". If the rest won’t lie flat, tie it back and try another."
  } else if play.crossings.size <= nearly_flat {
    "Nearly there, but dragging alone can never finish this. Which thread is always in the way?"
  } else {
    "Drag the beads so that fewer threads cross. One knot won’t come out, and for that you have one snip."
  }
}

fn knot_advice() -> Text {
  if play.game.snipped is none {
    "This is a knot: three circles, each tied to three squares. It can never lie flat, so your snip has to be one of its threads."
  } else {
    "The rest can’t lie flat. This knot is still there: three circles, each tied to three squares."
  }
}

view GoldenAdvice(thread: Thread) {
  if play.game.snipped is none {
    "The golden thread, between " <Ends thread={thread}/> ", is sure to work."
  } else {
    "The rest can’t lie flat. Tie yours back, and snip the golden thread, between "
    <Ends thread={thread}/> "."
  }
}
