import test_tabs { BrowserTab, css, open_tab }
import ./crossings { Thread }
import ./helpers/games { dealt }
import ./helpers/reading { clear_point, drawn_beads }
import ./helpers/steps { arrange, click_thread, point_to }

fn spoken_names(tab: BrowserTab) -> List<Text> {
  drawn_beads(tab).map(bead => tab.name_of(css("#bead-{bead}")))
}

test "a second bead with the same worry is numbered, from the question to the farewell"
    with test_tabs {
  set_time_limit(120s)
  tab = open_tab("/?web=7")
  typed = ["Mum's scan results on Thursday", "money", "money"]
  for bead, worry in typed { tab.paste("Worry {bead + 1}", worry) }
  expect tab.texts(css(".label"))[..3] == ["Mum's scan results on…", "money", "money (2)"]
  for bead, worry in typed { expect tab.value("Worry {bead + 1}") == worry }

  arrange(tab, dealt.web.woven_layout)
  tab.click("Snip a thread")
  point_to(tab, clear_point(tab, Thread.between(0, 2)))
  expect tab.is_visible("Snip between “Mum's scan results on…” and “money (2)”?")
  click_thread(tab, Thread.between(0, 2))
  expect tab.is_visible(
    "You let go of the thread between “Mum's scan results on Thursday” and “money (2)”."
  )
}

test "a typed number or a made-up worry doesn't give two beads one name" with test_tabs {
  tab = open_tab("/?web=7")
  made_up = tab.texts(css(".label"))
  for bead, worry in ["money", "money", "money (2)", made_up[4]] {
    tab.paste("Worry {bead + 1}", worry)
  }

  expected = ["money", "money (2)", "money (2) (2)", made_up[4], "{made_up[4]} (2)"] + made_up[5..]
  expect tab.texts(css(".label")) == expected and spoken_names(tab) == expected
}

// The first seven read the same. The rest clash with a numbered name, or only once they're
// shortened.
table Lookalike | typed: Str {
  plain         | "mum's café"
  capitals      | "MUM'S CAFÉ"
  two_part      | "mum's cafe\u{301}"
  curly         | "mum’s café"
  spaced        | " mum's \u{a0}café "
  invisible     | "mum's \u{200b} ca\u{ad}fé"
  full_width    | "ｍum's café"
  numbered      | "mum's café (2)"
  long          | "the thing that I said on Monday"
  other_long    | "the thing that I said on Friday"
  long_two      | "the thing that I said on Friday (2)"
  its_label     | "the thing that I said…"
}

// This knows only the spellings above, and shares nothing with the code's own comparison.
fn heard(name: Str) -> Text {
  var plain = name.lower_ascii()
  for (odd, usual) in [
    ("É", "é"),
    ("e\u{301}", "é"),
    ("’", "'"),
    ("\u{a0}", " "),
    ("\u{200b}", ""),
    ("\u{ad}", ""),
    ("ｍ", "m"),
  ] {
    plain = plain.replace(odd, usual)
  }

  plain.words().list().join(" ")
}

test "no two beads read the same, however alike their worries are" (worries: [Lookalike; 12]) {
  names = name_beads(worries.map(worry => Text(worry.typed)))
  expect Set.of(names.map(name => heard(name.label))).size == 12
  expect Set.of(names.map(name => heard(name.whole))).size == 12
  for at, name in names {
    expect heard(name.whole).starts_with(heard(worries[at].typed))
  }
}

test "only a worry that reads like an earlier one is numbered, and the numbers count up" {
  worries: List<Text> = ["rent", "résumé", "rent", "resume", "rent", "rents", "rent"]
  expect name_beads(worries).map(name => name.label)
    == ["rent", "résumé", "rent (2)", "resume", "rent (3)", "rents", "rent (4)"]
}

type WordSize = Int where 1 <= it <= 30

test "a label keeps at least the first 12 characters of its worry, and shows at most 24" (
  sizes: List<WordSize>,
) {
  letter = each("w", "e\u{301}", "越", "🇳🇿")
  worry = sizes.map(size => letter.repeat(size)).join(" ")
  label = name_beads([worry])[0].label
  expect label.starts_with(unicode.first_graphemes(worry, 12))
  expect worry.starts_with(label.replace("…", "")) and unicode.grapheme_count(label) <= 24
}
