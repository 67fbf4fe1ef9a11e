// What the beads are called. A character here is what a reader sees as one, such as an emoji or a
// letter with its accents.
import unicode

const longest_label = 24

// The picture and the advice use `label`, and the farewell and a screen reader use `whole`.
pub data Name { label: Text, whole: Text }

pub fn name_beads(worries: [Text]) -> List<Name> {
  claim result.size == worries.size
  claim every later in 0..result.size {
    every earlier in 0..later {
      result[earlier].label != result[later].label and result[earlier].whole != result[later].whole
    }
  }

  worries.map(worry => {
    whole = unicode.words(worry).join(" ")
    Name { label: shorten(whole), whole }
  })
}

fn shorten(worry: Str) -> Text {
  if unicode.grapheme_count(worry) <= longest_label { return worry }

  // The ellipsis takes the last place, so a word fits if the space after it comes no later.
  (words, cut_word) = unicode.first_graphemes(worry, longest_label).cut_last(' ')
  kept = if cut_word is none { unicode.first_graphemes(worry, longest_label - 1) } else { words }
  "{kept}…"
}
