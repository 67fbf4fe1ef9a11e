import test_tabs { BrowserTab, css, open_tab }
import ./crossings { Thread }
import ./helpers { arrange, clear_point, click_thread, dealt, drawn_beads, point_to }

fn spoken_names(tab: BrowserTab) -> List<Text> {
  drawn_beads(tab).map(bead => tab.name_of(css("#bead-{bead}")))
}

test "a second bead with the same worry is numbered, from the question to the farewell"
    with test_tabs {
  set_time_limit(120s)
  tab = open_tab("/?web=7")
  typed = ["Mum's scan results on Thursday", "money", "money"]
  for bead, worry in typed { tab.paste("Worry {bead + 1}", worry) }
  expect tab.texts(css(".label"))[..3] == ["Mum's scan results on…", "money", "money (2)"]
  for bead, worry in typed { expect tab.value("Worry {bead + 1}") == worry }

  arrange(tab, dealt.web.solution)
  tab.click("Snip a thread")
  point_to(tab, clear_point(tab, Thread.between(0, 2)))
  expect tab.is_visible("Snip between “Mum's scan results on…” and “money (2)”?")
  click_thread(tab, Thread.between(0, 2))
  expect tab.is_visible(
    "You let go of the thread between “Mum's scan results on Thursday” and “money (2)”."
  )
}

test "a typed number or a made-up worry doesn't give two beads one name" with test_tabs {
  tab = open_tab("/?web=7")
  made_up = tab.texts(css(".label"))
  for bead, worry in ["money", "money", "money (2)", made_up[4]] {
    tab.paste("Worry {bead + 1}", worry)
  }

  expected = ["money", "money (2)", "money (2) (2)", made_up[4], "{made_up[4]} (2)"] + made_up[5..]
  expect tab.texts(css(".label")) == expected and spoken_names(tab) == expected
}
