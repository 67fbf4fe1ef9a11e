// While the pointer holds a bead, no other move can be made.
import test_tabs { css }
import ./geometry { Point }
import ./helpers/games { between, dealt, here, there }
import ./helpers/reading {
  drawn_beads, drawn_layout, drawn_point, drawn_threads, expect_as_dealt, shown_count, snip_button,
}
import ./helpers/steps {
  arrange, drag_bead, hold_bead_at, open_game, point_to, press_all, snip, take_back,
  take_both_hints,
}
import ./web { without }

with test_tabs

test "Take back does nothing while a bead is held, and leaves the scissors out" {
  set_time_limit(120s)
  tab = open_game()
  drag_bead(tab, 0, here)
  tab.click("Snip a thread")
  hold_bead_at(tab, 1, each(there, dealt.layout[1]))
  held = drawn_layout(tab)
  tab.press_in("Take back", "enter")
  expect drawn_layout(tab) == held and tab.is_visible("Not yet")
  point_to(tab, there)
  tab.pointer_up()
  take_back(tab, 30)
  expect drawn_point(tab, 0) == here and drawn_point(tab, 1) == dealt.layout[1]
}

test "an arrow on another bead does nothing while one is held, even before that has moved" {
  set_time_limit(120s)
  tab = open_game()
  hold_bead_at(tab, 0, dealt.layout[0])
  tab.press_in(css("#bead-2"), "down")
  expect drawn_point(tab, 2) == Point { x: 160, y: 232 }
  point_to(tab, here)
  tab.pointer_up()
  expect shown_count(tab) == 30
  take_back(tab, 37)
  expect_as_dealt(tab)
}

test "tying back does nothing while a bead is held, so a drag there and back is no move" {
  set_time_limit(120s)
  tab = open_game()
  snip(tab, between(4, 5))
  expect shown_count(tab) == 34
  hold_bead_at(tab, 0, here)
  expect shown_count(tab) == 27
  tab.press_in("Tie it back", "enter")
  expect drawn_threads(tab) == without(dealt.web.threads, between(4, 5))
  point_to(tab, Point { x: 324, y: 129 })
  tab.pointer_up()
  take_back(tab, 37)
  expect_as_dealt(tab)
}

type Screen = form | scissors | spots

test "while a bead is held, an arrow elsewhere, a snip or tying back changes nothing on the page" {
  set_time_limit(120s)
  (tab, screen) = (open_game(), each(Screen.all))
  match screen {
    :form => tab.click("Change worries")
    :scissors => press_all(tab, ["Hint", "Snip a thread"])
    :spots => {
      snip(tab, dealt.web.added_thread)
      take_both_hints(tab)
    }
  }

  point_to(tab, dealt.layout[0])
  tab.pointer_down()
  if each(false, true) { point_to(tab, here) }
  var tries = drawn_beads(tab)[1..].map(bead => (css("#bead-{bead}"), Text("down")))
  if screen == :scissors { tries.push((snip_button(tab, between(4, 5)), "enter")) }

  if screen == :spots { tries.push(("Tie it back", "enter")) }
  before = (drawn_layout(tab), drawn_threads(tab), tab.texts(css(".panel")))
  for (target, key) in tries {
    tab.press_in(target, key)
    expect tab.is_focused(target)
  }

  expect (drawn_layout(tab), drawn_threads(tab), tab.texts(css(".panel"))) == before
}

type Meanwhile = arrow_on_it | arrow_on_another | snip

test "whatever the keys do during a drag, it's all one move, or none if it ends where it began" {
  set_time_limit(120s)
  tab = open_game()
  hold_bead_at(tab, 0, here)
  match each(Meanwhile.all) {
    :arrow_on_it => {
      tab.press("down")
      expect drawn_point(tab, 0) == Point { x: 400, y: 312 }
    }
    :arrow_on_another => tab.press_in(css("#bead-2"), "down")
    :snip => {
      tab.press_in("Snip a thread", "enter")
      tab.press_in(snip_button(tab, between(4, 5)), "enter")
    }
  }

  end = each(there, dealt.layout[0])
  point_to(tab, end)
  tab.pointer_up()
  if end == there { take_back(tab, 37) }
  expect_as_dealt(tab)
}

test "a held bead that has won can't be robbed of it by tying back" {
  set_time_limit(120s)
  (tab, woven_layout) = (open_game(), dealt.web.woven_layout)
  tab.set_frame_rate(4)
  arrange(tab, woven_layout)
  drag_bead(tab, 7, dealt.layout[7])
  snip(tab, dealt.web.added_thread)
  hold_bead_at(tab, 7, woven_layout[7])
  tab.press_in("Tie it back", "enter")
  tab.pointer_up()
  expect tab.is_focused(css("h2", text: "All quiet."))
}
