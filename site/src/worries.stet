// What each bead is called. Nothing that's typed is saved or sent anywhere.
import random
import unicode
import ./crossings { Bead, beads, max_beads }
import ./names { name_beads }

pub const longest = 60

const stock: List<Text> = [
  "that email", "the rent", "what I said", "Monday", "the dentist", "that odd noise",
  "the deadline", "the laundry", "getting older", "the news", "the oven", "not sleeping",
  "the missed call", "the fern", "taxes", "being late", "small talk", "the future",
  "my passport", "the leaky tap", "that birthday", "the big decision", "my knee", "reply-all",
]

pub var typed: List<Text> = List.filled(max_beads, "")
pub var made_up = make_up()

fn make_up() -> List<Text> {
  var rng = random.new(Random.below(1_000_000_000))
  rng.sample(stock, max_beads)
}

// Chance alone would now and then leave a bead with the worry that it had.
pub fn make_up_afresh() {
  before = copy @made_up
  while beads(max_beads).any(bead => @made_up[bead] == before[bead]) { @made_up = make_up() }
}

// Every bead that a web can have is named, so a name doesn't change with the web's size.
pub live names = name_beads(beads(max_beads).map(bead => worry_of(bead)))

pub live has_typed = not @typed.all(text => is_blank(text))

fn is_blank(text: Str) -> Bool { unicode.trim(text).is_empty() }

fn worry_of(bead: Bead) -> Text {
  if is_blank(@typed[bead]) { @made_up[bead] } else { @typed[bead] }
}

pub fn is_full(bead: Bead) -> Bool { unicode.grapheme_count(@typed[bead]) >= longest }

// What was just put in ends at the caret, so any excess is taken from there. Returns the text
// that's left before the caret.
pub fn write(bead: Bead, text: Str, caret: Int) -> Text {
  after = unicode.first_graphemes(text[caret..], longest)
  before = unicode.first_graphemes(text[..caret], longest - unicode.grapheme_count(after))
  @typed[bead] = before + after
  before
}
