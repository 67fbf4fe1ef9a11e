import test_tabs { BrowserTab, css, wait }
import ./crossings { Thread }
import ./geometry { Point }
import ./helpers/games { between, dealt }
import ./helpers/reading {
  drawn_beads, drawn_layout, drawn_point, drawn_threads, expect_true_count, shown_count,
  snip_button,
}
import ./helpers/steps {
  arrange, drag_bead, hold_bead_at, leave_window, open_game, point_to, press_all, press_all_by_keys,
  slide_to, snip, take_both_hints, touch,
}
import ./web { without }

with test_tabs

const here = Point { x: 400, y: 300 }
const there = Point { x: 300, y: 200 }

fn take_back(tab: BrowserTab, crossings: Int, cut: Thread? = none) {
  tab.click("Take back")
  expect shown_count(tab) == crossings and drawn_threads(tab) == without(dealt.web.threads, cut)
  expect tab.is_visible(if cut is none { "Snip a thread" } else { "Tie it back" })
  expect_true_count(tab)
}

fn expect_as_dealt(tab: BrowserTab) {
  expect drawn_layout(tab) == dealt.layout and drawn_threads(tab) == dealt.web.threads
  expect tab.is_disabled("Take back")
}

test "drags are taken back one at a time, as far as the deal, and the face follows" {
  set_time_limit(120s)
  tab = open_game()
  tab.set_frame_rate(4)
  scowl = tab.attribute(css(".mouth"), "d")
  expect_as_dealt(tab)
  drag_bead(tab, 0, dealt.layout[0])
  expect_as_dealt(tab)

  for (bead, to) in [(0, here), (1, there), (0, Point { x: 400, y: 700 })] {
    drag_bead(tab, bead, to)
  }

  wait(3s)
  expect drawn_point(tab, 0) == Point { x: 400, y: 470 } and shown_count(tab) == 28
  expect tab.attribute(css(".mouth"), "d") != scowl
  take_back(tab, 25)
  expect drawn_point(tab, 0) == here
  take_back(tab, 30)
  expect drawn_point(tab, 1) == Point { x: 643, y: 237 } and tab.is_focused("Take back")
  take_back(tab, 37)
  expect drawn_point(tab, 0) == Point { x: 324, y: 129 }
  expect_as_dealt(tab)
  wait(3s)
  expect tab.attribute(css(".mouth"), "d") == scowl
  expect tab.is_focused(css("#advice")) and tab.is_visible(css("#advice"))
}

test "a snip is taken back, and so is tying back" {
  set_time_limit(120s)
  tab = open_game()
  snip(tab, between(4, 5))
  tab.click("Tie it back")
  snip(tab, between(4, 6))
  expect shown_count(tab) == 31
  take_back(tab, 37)
  take_back(tab, 34, cut: between(4, 5))
  take_back(tab, 37)
  expect_as_dealt(tab)
}

test "a run of arrow presses on one bead is one move" {
  tab = open_game()
  for key in ["right", "right", "right", "shift+down"] { tab.press_in(css("#bead-2"), key) }
  expect drawn_point(tab, 2) == Point { x: 196, y: 233 }
  tab.press_in(css("#bead-5"), "down")
  expect drawn_point(tab, 5) == Point { x: 137, y: 348 }
  tab.press_in(css("#bead-2"), "up")
  expect drawn_point(tab, 2) == Point { x: 196, y: 221 }
  for (bead, x, y) in [(2, 196, 233), (5, 137, 336), (2, 160, 232)] {
    tab.click("Take back")
    expect drawn_point(tab, bead) == Point { x, y }
  }

  expect_as_dealt(tab)
}

test "taking back puts the scissors away, and changing a worry is no move and loses none" {
  set_time_limit(120s)
  tab = open_game()
  drag_bead(tab, 0, here)
  tab.click("Snip a thread")
  take_back(tab, 37)
  expect_as_dealt(tab)

  drag_bead(tab, 0, here)
  tab.click("Change worries")
  tab.type("Worry 1", "the move")
  tab.click("Start untangling")
  take_back(tab, 37)
  expect_as_dealt(tab)
  expect tab.texts(css(".label"))[0] == "the move"
}

test "a new web has nothing to take back, and Undo brings the old moves back" {
  set_time_limit(120s)
  tab = open_game()
  drag_bead(tab, 0, here)
  snip(tab, between(4, 5))
  expect shown_count(tab) == 27
  tab.click("New web")
  expect tab.is_disabled("Take back")
  tab.click("Undo")
  take_back(tab, 30)
  take_back(tab, 37)
  expect_as_dealt(tab)
}

test "Undo is offered for a game that looks as it was dealt, just if it has moves" {
  set_time_limit(120s)
  (tab, has_moves) = (open_game(), each(true, false))
  snip(tab, between(4, 5))
  tab.click(if has_moves { "Tie it back" } else { "Take back" })
  tab.click("New web")
  expect tab.is_visible("Undo") == has_moves
  if has_moves {
    tab.click("Undo")
    take_back(tab, 34, cut: between(4, 5))
  }
}

test "a run goes on through all that isn't a move" {
  set_time_limit(120s)
  tab = open_game()
  tab.press_in(css("#bead-2"), "right")
  drag_bead(tab, 0, dealt.layout[0])
  for key in ["down", "up"] { tab.press_in(css("#bead-5"), key) }
  press_all(tab, ["Hint", "Snip a thread", "Change worries", "Start untangling", "New web", "Undo"])

  tab.press_in(css("#bead-2"), "right")
  take_back(tab, 37)
  expect_as_dealt(tab)
}

test "the button does nothing while a bead is held, and leaves the scissors out" {
  set_time_limit(120s)
  tab = open_game()
  drag_bead(tab, 0, here)
  tab.click("Snip a thread")
  hold_bead_at(tab, 1, each(there, dealt.layout[1]))
  held = drawn_layout(tab)
  tab.press_in("Take back", "enter")
  expect drawn_layout(tab) == held and tab.is_visible("Not yet")
  point_to(tab, there)
  tab.pointer_up()
  take_back(tab, 30)
  expect drawn_point(tab, 0) == here and drawn_point(tab, 1) == dealt.layout[1]
}

type Ending = lifted | canceled | window_left | web_replaced

test "however a drag ends, it's a move of its own" {
  set_time_limit(120s)
  (tab, start) = (open_game(), dealt.layout[0])
  touch(tab, start)
  slide_to(tab, here)
  ending = each(Ending.all)
  match ending {
    :lifted => tab.finger_up()
    :canceled => tab.cancel_touch()
    :window_left => leave_window(tab)
    :web_replaced => press_all_by_keys(tab, ["New web", "Undo"])
  }

  drag_bead(tab, 0, there)
  take_back(tab, 30)
  expect drawn_point(tab, 0) == here
  take_back(tab, 37)
  expect_as_dealt(tab)
}

test "an arrow on another bead does nothing while one is held, even before that has moved" {
  set_time_limit(120s)
  tab = open_game()
  hold_bead_at(tab, 0, dealt.layout[0])
  tab.press_in(css("#bead-2"), "down")
  expect drawn_point(tab, 2) == Point { x: 160, y: 232 }
  point_to(tab, here)
  tab.pointer_up()
  expect shown_count(tab) == 30
  take_back(tab, 37)
  expect_as_dealt(tab)
}

test "tying back does nothing while a bead is held, so a drag there and back is no move" {
  set_time_limit(120s)
  tab = open_game()
  snip(tab, between(4, 5))
  expect shown_count(tab) == 34
  hold_bead_at(tab, 0, here)
  expect shown_count(tab) == 27
  tab.press_in("Tie it back", "enter")
  expect drawn_threads(tab) == without(dealt.web.threads, between(4, 5))
  point_to(tab, Point { x: 324, y: 129 })
  tab.pointer_up()
  take_back(tab, 37)
  expect_as_dealt(tab)
}

type Screen = form | scissors | spots

test "while a bead is held, an arrow elsewhere, a snip or tying back changes nothing on the page" {
  set_time_limit(120s)
  (tab, screen) = (open_game(), each(Screen.all))
  match screen {
    :form => tab.click("Change worries")
    :scissors => press_all(tab, ["Hint", "Snip a thread"])
    :spots => {
      snip(tab, dealt.web.added_thread)
      take_both_hints(tab)
    }
  }

  point_to(tab, dealt.layout[0])
  tab.pointer_down()
  if each(false, true) { point_to(tab, here) }
  var tries = drawn_beads(tab)[1..].map(bead => (css("#bead-{bead}"), Text("down")))
  if screen == :scissors { tries.push((snip_button(tab, between(4, 5)), "enter")) }

  if screen == :spots { tries.push(("Tie it back", "enter")) }
  before = (drawn_layout(tab), drawn_threads(tab), tab.texts(css(".panel")))
  for (target, key) in tries {
    tab.press_in(target, key)
    expect tab.is_focused(target)
  }

  expect (drawn_layout(tab), drawn_threads(tab), tab.texts(css(".panel"))) == before
}

type Meanwhile = arrow_on_it | arrow_on_another | snip

test "whatever the keys do during a drag, it's all one move, or none if it ends where it began" {
  set_time_limit(120s)
  tab = open_game()
  hold_bead_at(tab, 0, here)
  match each(Meanwhile.all) {
    :arrow_on_it => {
      tab.press("down")
      expect drawn_point(tab, 0) == Point { x: 400, y: 312 }
    }
    :arrow_on_another => tab.press_in(css("#bead-2"), "down")
    :snip => {
      tab.press_in("Snip a thread", "enter")
      tab.press_in(snip_button(tab, between(4, 5)), "enter")
    }
  }

  end = each(there, dealt.layout[0])
  point_to(tab, end)
  tab.pointer_up()
  if end == there { take_back(tab, 37) }
  expect_as_dealt(tab)
}

test "a held bead that has won can't be robbed of it by tying back" {
  set_time_limit(120s)
  (tab, woven_layout) = (open_game(), dealt.web.woven_layout)
  tab.set_frame_rate(4)
  arrange(tab, woven_layout)
  drag_bead(tab, 7, dealt.layout[7])
  snip(tab, dealt.web.added_thread)
  hold_bead_at(tab, 7, woven_layout[7])
  tab.press_in("Tie it back", "enter")
  tab.pointer_up()
  expect tab.is_focused(css("h2", text: "All quiet."))
}
