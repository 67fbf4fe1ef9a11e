// What the beads are called. A character here is what a reader sees as one, such as an emoji or a
// letter with its accents.
import unicode

const longest_label = 24

// Whole words that are shorter than this say too little of a worry, so the next word is cut
// instead.
const shortest_words = 12

// The picture and the advice use `label`, and the farewell and a screen reader use `whole`.
pub data Name { label: Text, whole: Text }

// A name that would read like an earlier one gets the first number that sets it apart.
pub fn name_beads(worries: [Text]) -> List<Name> {
  claim result.size == worries.size
  claim every later in 0..result.size {
    every earlier in 0..later {
      result[earlier].label != result[later].label and result[earlier].whole != result[later].whole
    }
  }

  var names = List<Name>(), labels = Set<Text>(), wholes = Set<Text>()
  for worry in worries {
    invariant every earlier in names {
      labels.has(reading(earlier.label)) and wholes.has(reading(earlier.whole))
    }

    whole = unicode.words(worry).join(" ")
    label = shorten(whole)
    var name = Name { label, whole }, number = 1
    while labels.has(reading(name.label)) or wholes.has(reading(name.whole)) {
      number += 1
      name = Name { label: "{label} ({number})", whole: "{whole} ({number})" }
    }

    labels.add(reading(name.label))
    wholes.add(reading(name.whole))
    names.push(name)
  }

  names
}

// Two names read the same if they differ only in ways that can't be seen, or can't be heard.
fn reading(name: Str) -> Text {
  visible = unicode.split_where(name, letter => unicode.is_default_ignorable(letter)).join("")
  unicode.fold_simple(unicode.words(unicode.nfkd(visible)).join(" ")).replace("’", "'")
}

fn shorten(worry: Str) -> Text {
  if unicode.grapheme_count(worry) <= longest_label { return worry }

  // The ellipsis takes the last place, so a word fits if the space after it comes no later.
  (words, cut_word) = unicode.first_graphemes(worry, longest_label).cut_last(' ')
  are_words_enough = cut_word is not none and unicode.grapheme_count(words) >= shortest_words
  kept = if are_words_enough { words } else { unicode.first_graphemes(worry, longest_label - 1) }
  "{kept}…"
}
