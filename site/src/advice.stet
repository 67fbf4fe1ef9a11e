// What the panel says about the game as it stands.
import ./hints { first_misplaced }
import ./play
import ./pointer
import ./worries

const nearly_flat = 3

pub fn advice() -> Text {
  if play.crossings.is_empty() { return "Nothing crosses. You can let go now." }
  if pointer.thread is some(thread) { return "Snip between {worries.ends_of(thread)}?" }
  if hint_advice() is some(text) { return text }
  if play.has_scissors {
    return "Choose the thread to let go. If it’s the wrong one, you can tie it back."
  }

  if play.game.snipped is some(cut) {
    return "You snipped between {worries.ends_of(cut)}. If the rest won’t lie flat, tie it back and try another."
  }

  if play.crossings.size <= nearly_flat {
    "Nearly there, but dragging alone can never finish this. Which thread is always in the way?"
  } else {
    "Drag the beads so that fewer threads cross. One knot won’t come out, and for that you have one snip."
  }
}

fn hint_advice() -> Text? {
  match play.hint {
    :hidden => none
    :knot => knot_advice()
    :thread => thread_advice()
    :places => "Carry “{worries.names[try first_misplaced(play.game)].label}” to the golden spot."
  }
}

fn knot_advice() -> Text {
  match play.game.snipped {
    none => "This is a knot: three circles, each tied to three squares. It can never lie flat, so your snip has to be one of its threads."
    some(cut) if play.game.web.knot.has(cut) =>
      "Your snip undid this knot, though there may be another."
    else => "Your snip missed this knot, which can never lie flat. Tie it back, and try one of these threads."
  }
}

fn thread_advice() -> Text {
  culprit = play.game.web.culprit
  if play.game.snipped == culprit { return "That was a good snip. The rest can lie flat." }
  promise = "The golden thread, between {worries.ends_of(culprit)}, is sure to work."
  if play.game.snipped is none { promise } else { "{promise} Tie yours back to try it." }
}
