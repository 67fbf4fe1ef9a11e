import test_tabs { BrowserTab, css, wait }
import ./geometry { Point }
import ./helpers { dealt, drag_bead, drawn_layout, drawn_threads, open_game, snip }

with test_tabs

type Progress = dragged | snipped | hinted

fn press_all(tab: BrowserTab, buttons: [Text]) {
  for button in buttons { tab.click(button) }
}

test "whatever replaces a game that's been played, it can be brought back just as it was" {
  set_time_limit(120s)
  tab = open_game()
  tab.set_frame_rate(4)
  match each(Progress.all) {
    :dragged => drag_bead(tab, 0, Point { x: 400, y: 300 })
    :snipped => snip(tab, dealt.web.threads[3])
    :hinted => {
      snip(tab, dealt.web.culprit)
      press_all(tab, ["Hint", "Another hint", "Another hint"])
    }
  }

  wait(3s)
  (layout, threads) = (drawn_layout(tab), drawn_threads(tab))
  (words, mouth) = (tab.texts(css("section")), tab.attribute(css(".mouth"), "d"))
  match each(0..3) {
    0 => tab.click("New web")
    1 => press_all(tab, ["New web", "New web", "Snip a thread"])
    else => press_all(tab, ["Change worries", "A lot", "Everything", "Start untangling"])
  }

  expect drawn_layout(tab) != layout
  tab.click("Undo")
  wait(3s)
  expect drawn_layout(tab) == layout and drawn_threads(tab) == threads
  expect tab.texts(css("section")) == words and tab.attribute(css(".mouth"), "d") == mouth
}

test "there's nothing to bring back of a game that's untouched, or won" {
  set_time_limit(120s)
  tab = open_game()
  if each(true, false) {
    tab.click("New web")
  } else {
    snip(tab, dealt.web.culprit)
    helpers.arrange(tab, dealt.web.solution)
    tab.click("Untangle another")
  }

  expect not tab.is_visible("Undo")
}

test "on a phone, the offer to undo covers none of the panel" {
  tab = open_game()
  tab.resize(360, 720)
  drag_bead(tab, 0, Point { x: 400, y: 300 })
  tab.click("New web")
  wait(1s)
  expect not tab.bounding_box(css(".toast")).overlaps(tab.bounding_box(css(".panel")))
}
