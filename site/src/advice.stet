// What the panel says about the game as it stands.
import ./play
import ./pointer
import ./worries

const nearly_flat = 3

pub fn advice() -> Text {
  if play.crossings.is_empty() { return "Nothing crosses. You can let go now." }
  if pointer.thread is some(thread) { return "Snip between {worries.ends_of(thread)}?" }
  if play.has_scissors {
    return "Choose the thread to let go. If it’s the wrong one, you can tie it back."
  }

  if play.game.snipped is some(cut) {
    return "You snipped between {worries.ends_of(cut)}. If the rest won’t lie flat, tie it back and try another."
  }

  if play.crossings.size <= nearly_flat {
    "Nearly there, but dragging alone can never finish this. Which thread is always in the way?"
  } else {
    "Drag the beads so that fewer threads cross. One knot won’t come out, and for that you have one snip."
  }
}
