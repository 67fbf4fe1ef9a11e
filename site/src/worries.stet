// What each bead is called. Nothing that's typed is saved or sent anywhere.
import random
import unicode
import ./crossings { Bead, Thread, max_beads }

pub const longest = 24

const stock: List<Text> = [
  "that email", "the rent", "what I said", "Monday", "the dentist", "that odd noise",
  "the deadline", "the laundry", "getting older", "the news", "the oven", "not sleeping",
  "the missed call", "the fern", "taxes", "being late", "small talk", "the future",
  "my passport", "the leaky tap", "that birthday", "the big decision", "my knee", "reply-all",
]

pub var typed: List<Text> = List.filled(max_beads, "")
pub var made_up = make_up()

fn make_up() -> List<Text> {
  var rng = random.new(Random.below(1_000_000_000))
  rng.sample(stock, max_beads)
}

pub fn write(bead: Bead, text: Str) { @typed[bead] = text }

pub fn name(bead: Bead) -> Text {
  own = unicode.trim(@typed[bead])
  if own.is_empty() { @made_up[bead] } else { own }
}

pub fn ends_of(thread: Thread) -> Text { "“{name(thread.from)}” and “{name(thread.to)}”" }
