import test_tabs { css, open_tab, wait }
import ./helpers/games { dealt }
import ./helpers/reading { expect_on_screen }
import ./helpers/steps { arrange, press_all, snip, take_both_hints }

with test_tabs

const full_notice = "60 characters is the most."

test "a long worry is shortened on its label, and is whole in the farewell" {
  set_time_limit(120s)
  (tab, added_thread) = (open_tab("/?web=7"), dealt.web.added_thread)
  tab.paste("Worry {added_thread.from + 1}", "Mum's scan results on Thursday")
  tab.paste("Worry {added_thread.to + 1}", "money")
  expect tab.value("Worry {added_thread.from + 1}") == "Mum's scan results on Thursday"
  expect tab.texts(css(".label"))[added_thread.from] == "Mum's scan results on…"

  // In this arrangement, the added thread is the one that turns golden.
  arrange(tab, dealt.web.woven_layout)
  take_both_hints(tab)
  expect tab.is_visible(
    "The golden thread, between “Mum's scan results on…” and “money”, is sure to work."
  )
  tab.click("Snip a thread")
  tab.press_in("Snip between “Mum's scan results on Thursday” and “money”", "enter")
  expect tab.is_visible(
    "You let go of the thread between “Mum's scan results on Thursday” and “money”."
  )
}

test "24 characters are shown whole, and the form says when a worry reaches 60" {
  tab = open_tab("/")
  tab.paste("Worry 1", "Sam hasn't called me yet")
  tab.paste("Worry 2", "Sam hasn't called me back")
  tab.paste("Worry 3", "M".repeat(59))
  expect not tab.is_visible(full_notice)
  tab.paste("Worry 4", "W".repeat(61))
  expect tab.value("Worry 4") == "W".repeat(60) and tab.is_visible(full_notice)
  expect tab.texts(css(".label"))[..4] == [
    "Sam hasn't called me yet",
    "Sam hasn't called me…",
    "M".repeat(23) + "…",
    "W".repeat(23) + "…",
  ]
}

test "a long word after a short one is cut, and not dropped" {
  set_time_limit(120s)
  tab = open_tab("/?web=7")
  tab.resize(375, 553)
  for bead, worry in [
    "die Einkommensteuererklärung",
    "die Nebenkostenabrechnung",
    "my knee and gastroenterologist",
    "my knees and gastroenterologist",
    "I 不知道明天的考试能不能通过也不知道该怎么跟家里人说这件事",
  ] {
    tab.paste("Worry {bead + 1}", worry)
  }

  expect tab.texts(css(".label"))[..5] == [
    "die Einkommensteuererkl…",
    "die Nebenkostenabrechnu…",
    "my knee and gastroenter…",
    "my knees and…",
    "I 不知道明天的考试能不能通过也不知道该怎么跟…",
  ]

  tab.click("Start untangling")
  wait(1s)
  expect_on_screen(tab, (375, 553), css(".label"), count: 8)
}

// Each of these is one character to a reader, however many code points it takes.
table Character | text: Str {
  space         | " "
  letter        | "w"
  accented      | "e\u{301}"
  kanji         | "越"
  emoji         | "😟"
  flag          | "🇳🇿"
  family        | "👨\u{200d}👩\u{200d}👧"
}

type Run = Int where 1 <= it <= 30

fn spell(characters: [Character]) -> Text { characters.map(one => Text(one.text)).join("") }

// This follows the rule word by word, for a worry with single spaces and none at its ends.
fn label_of(worry: [Character]) -> Text {
  if worry.size <= 24 { return spell(worry) }
  var end = 23
  for at in 1..=23 {
    if worry[at] == :space { end = at }
  }

  spell(worry[..if end < 12 { 23 } else { end }]) + "…"
}

fn expect_kept(characters: [Character]) {
  tab = open_tab("/")
  tab.paste("Worry 1", spell(characters))
  kept = characters[..min(characters.size, 60)]
  expect tab.value("Worry 1") == spell(kept)
  expect tab.is_visible(full_notice) == (characters.size >= 60)
  worry = if kept.last() == :space { kept[..kept.size - 1] } else { kept }
  expect tab.texts(css(".label"))[0] == label_of(worry)
  expect tab.name_of(css("#bead-0")) == spell(worry)
  tab.close()
}

test "every kind of character counts as one, and is never split" {
  set_time_limit(120s)
  character = each(Character.all[1..])
  for size in [24, 25, 59, 60, 61] { expect_kept(List.filled(size, character)) }
}

test "a label ends with the last word that fits" {
  set_time_limit(120s)
  for first_word in 21..=25 {
    expect_kept(
      List.filled(first_word, Character.letter) + [:space, :letter, :space, :emoji, :flag]
    )
  }
}

test "whole words have to keep 12 characters, however many bytes those take" {
  set_time_limit(120s)
  character = each(Character.letter, Character.family)
  for first_word in 11..=12 {
    expect_kept(List.filled(first_word, character) + [:space] + List.filled(20, character))
  }
}

test "any worry keeps its first 60 characters, and is labeled by the rule" (
  runs: [(Character, Run); 6],
) {
  set_time_limit(120s)
  expect_kept(
    [Character.letter] + runs.flat_map(
      ((character, size)) => List.filled(if character == :space { 1 } else { size }, character)
        + [:letter]
    )
  )
}

test "a full field takes no more, and loses nothing, wherever the caret is" {
  tab = open_tab("/")
  worry = "0123456789".repeat(6)
  tab.paste("Worry 1", worry[1..])
  for key in ["home", "0", "x", "y"] { tab.press(key) }
  expect tab.value("Worry 1") == worry
  tab.press("backspace")
  expect tab.value("Worry 1") == worry[1..] and not tab.is_visible(full_notice)
  for key in ["end", "a", "b"] { tab.press(key) }
  expect tab.value("Worry 1") == worry[1..] + "a" and tab.is_visible(full_notice)
}

test "Untangle another draws the made-up worries afresh and keeps the typed, and New web keeps all" {
  set_time_limit(120s)
  tab = open_tab("/?web=7")
  tab.set_frame_rate(4)
  for (field, worry) in [("Worry 2", "the move"), ("Worry 5", "Sam")] { tab.paste(field, worry) }
  before = tab.texts(css(".label"))
  arrange(tab, dealt.web.woven_layout)
  snip(tab, dealt.web.added_thread)
  tab.click("Untangle another")
  after = tab.texts(css(".label"))
  expect dealt.web.beads().filter(bead => after[bead] == before[bead]) == [1, 4]
  expect tab.value("Worry 2") == "the move" and tab.attribute("Worry 1", "placeholder") == after[0]
  press_all(tab, ["Start untangling", "New web"])
  expect tab.texts(css(".label")) == after
}
