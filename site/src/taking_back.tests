import test_tabs { css, wait }
import ./geometry { Point }
import ./helpers/games { between, dealt, here, there }
import ./helpers/reading { drawn_point, expect_as_dealt, shown_count }
import ./helpers/steps {
  drag_bead, leave_window, open_game, press_all, press_all_by_keys, slide_to, snip, take_back,
  touch,
}

with test_tabs

test "drags are taken back one at a time, as far as the deal, and the face follows" {
  set_time_limit(120s)
  tab = open_game()
  tab.set_frame_rate(4)
  scowl = tab.attribute(css(".mouth"), "d")
  expect_as_dealt(tab)
  drag_bead(tab, 0, dealt.layout[0])
  expect_as_dealt(tab)

  for (bead, to) in [(0, here), (1, there), (0, Point { x: 400, y: 700 })] {
    drag_bead(tab, bead, to)
  }

  wait(3s)
  expect drawn_point(tab, 0) == Point { x: 400, y: 470 } and shown_count(tab) == 28
  expect tab.attribute(css(".mouth"), "d") != scowl
  take_back(tab, 25)
  expect drawn_point(tab, 0) == here
  take_back(tab, 30)
  expect drawn_point(tab, 1) == Point { x: 643, y: 237 } and tab.is_focused("Take back")
  take_back(tab, 37)
  expect drawn_point(tab, 0) == Point { x: 324, y: 129 }
  expect_as_dealt(tab)
  wait(3s)
  expect tab.attribute(css(".mouth"), "d") == scowl
  expect tab.is_focused(css("#advice")) and tab.is_visible(css("#advice"))
}

test "a snip is taken back, and so is tying back" {
  set_time_limit(120s)
  tab = open_game()
  snip(tab, between(4, 5))
  tab.click("Tie it back")
  snip(tab, between(4, 6))
  expect shown_count(tab) == 31
  take_back(tab, 37)
  take_back(tab, 34, cut: between(4, 5))
  take_back(tab, 37)
  expect_as_dealt(tab)
}

test "a run of arrow presses on one bead is one move" {
  tab = open_game()
  for key in ["right", "right", "right", "shift+down"] { tab.press_in(css("#bead-2"), key) }
  expect drawn_point(tab, 2) == Point { x: 196, y: 233 }
  tab.press_in(css("#bead-5"), "down")
  expect drawn_point(tab, 5) == Point { x: 137, y: 348 }
  tab.press_in(css("#bead-2"), "up")
  expect drawn_point(tab, 2) == Point { x: 196, y: 221 }
  for (bead, x, y) in [(2, 196, 233), (5, 137, 336), (2, 160, 232)] {
    tab.click("Take back")
    expect drawn_point(tab, bead) == Point { x, y }
  }

  expect_as_dealt(tab)
}

test "taking back puts the scissors away, and changing a worry is no move and loses none" {
  set_time_limit(120s)
  tab = open_game()
  drag_bead(tab, 0, here)
  tab.click("Snip a thread")
  take_back(tab, 37)
  expect_as_dealt(tab)

  drag_bead(tab, 0, here)
  tab.click("Change worries")
  tab.type("Worry 1", "the move")
  tab.click("Start untangling")
  take_back(tab, 37)
  expect_as_dealt(tab)
  expect tab.texts(css(".label"))[0] == "the move"
}

test "a new web has nothing to take back, and Undo brings the old moves back" {
  set_time_limit(120s)
  tab = open_game()
  drag_bead(tab, 0, here)
  snip(tab, between(4, 5))
  expect shown_count(tab) == 27
  tab.click("New web")
  expect tab.is_disabled("Take back")
  tab.click("Undo")
  take_back(tab, 30)
  take_back(tab, 37)
  expect_as_dealt(tab)
}

test "Undo is offered for a game that looks as it was dealt, just if it has moves" {
  set_time_limit(120s)
  (tab, has_moves) = (open_game(), each(true, false))
  snip(tab, between(4, 5))
  tab.click(if has_moves { "Tie it back" } else { "Take back" })
  tab.click("New web")
  expect tab.is_visible("Undo") == has_moves
  if has_moves {
    tab.click("Undo")
    take_back(tab, 34, cut: between(4, 5))
  }
}

test "a run goes on through all that isn't a move" {
  set_time_limit(120s)
  tab = open_game()
  tab.press_in(css("#bead-2"), "right")
  drag_bead(tab, 0, dealt.layout[0])
  for key in ["down", "up"] { tab.press_in(css("#bead-5"), key) }
  press_all(tab, ["Hint", "Snip a thread", "Change worries", "Start untangling", "New web", "Undo"])

  tab.press_in(css("#bead-2"), "right")
  take_back(tab, 37)
  expect_as_dealt(tab)
}

type Ending = lifted | canceled | window_left | web_replaced

test "however a drag ends, it's a move of its own" {
  set_time_limit(120s)
  (tab, start) = (open_game(), dealt.layout[0])
  touch(tab, start)
  slide_to(tab, here)
  ending = each(Ending.all)
  match ending {
    :lifted => tab.finger_up()
    :canceled => tab.cancel_touch()
    :window_left => leave_window(tab)
    :web_replaced => press_all_by_keys(tab, ["New web", "Undo"])
  }

  drag_bead(tab, 0, there)
  take_back(tab, 30)
  expect drawn_point(tab, 0) == here
  take_back(tab, 37)
  expect_as_dealt(tab)
}
