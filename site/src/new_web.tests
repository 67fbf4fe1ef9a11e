import test_tabs { BrowserTab, css, wait }
import ./geometry { Point }
import ./helpers/games { dealt, layout_of, one_snip_from_winning }
import ./helpers/reading { drawn_layout, drawn_threads, named_bead }
import ./helpers/steps { arrange, drag_bead, open_game, press_all, snip, take_both_hints }

with test_tabs

type Progress = dragged | snipped | golden | hinted

// The golden thread, or the trail from a bead to its spot.
fn hinted_line(tab: BrowserTab) -> Text? {
  line = css(".golden-thread, .trail")
  if tab.count(line) == 0 { none } else { tab.attribute(line, "d") }
}

test "whatever replaces a game that's been played, it can be brought back just as it was" {
  set_time_limit(120s)
  tab = open_game()
  tab.set_frame_rate(4)
  match each(Progress.all) {
    :dragged => drag_bead(tab, 0, Point { x: 400, y: 300 })
    :snipped => snip(tab, dealt.web.threads[3])
    :hinted => {
      snip(tab, dealt.web.added_thread)
      take_both_hints(tab)

      // Spots that were worked out afresh would be different now.
      drag_bead(tab, named_bead(tab), Point { x: 400, y: 300 })
    }
    :golden => {
      take_both_hints(tab)
      arrange(tab, layout_of(one_snip_from_winning))
    }
  }

  wait(3s)
  (layout, threads) = (drawn_layout(tab), drawn_threads(tab))
  (words, mouth) = (tab.texts(css("section")), tab.attribute(css(".mouth"), "d"))
  hinted = hinted_line(tab)
  match each(0..3) {
    0 => tab.click("New web")
    1 => press_all(tab, ["New web", "New web", "Snip a thread"])
    else => press_all(tab, ["Change worries", "A lot", "Everything", "Start untangling"])
  }

  expect drawn_layout(tab) != layout
  tab.click("Undo")
  wait(3s)
  expect drawn_layout(tab) == layout and drawn_threads(tab) == threads
  expect tab.texts(css("section")) == words and tab.attribute(css(".mouth"), "d") == mouth
  expect hinted_line(tab) == hinted
}

test "Undo is still offered after nine seconds, and is gone after eleven" {
  set_time_limit(120s)
  tab = open_game()
  tab.set_frame_rate(4)
  drag_bead(tab, 0, Point { x: 400, y: 300 })
  tab.click("New web")
  wait(9s)
  expect tab.is_visible("Undo")
  wait(2s)
  expect not tab.is_visible("Undo")
}

test "replacing a second game starts the offer afresh, and Undo brings that one back" {
  tab = open_game()
  tab.set_frame_rate(4)
  var latest = dealt.layout
  for _ in 0..2 {
    tab.press_in(css("#bead-0"), "up")
    latest = drawn_layout(tab)
    tab.click("New web")
    wait(8s)
  }

  tab.click("Undo")
  expect drawn_layout(tab) == latest and not tab.is_visible("Undo")
}

test "there's nothing to bring back of a game that's untouched, or won" {
  set_time_limit(120s)
  tab = open_game()
  if each(true, false) {
    tab.click("New web")
  } else {
    snip(tab, dealt.web.added_thread)
    arrange(tab, dealt.web.woven_layout)
    tab.click("Untangle another")
  }

  expect not tab.is_visible("Undo")
}
