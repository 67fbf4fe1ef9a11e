import test_tabs { BrowserTab, css, wait }
import ./crossings { Thread }
import ./geometry { Point }
import ./helpers/games { dealt }
import ./helpers/reading { drawn_point, ends_of, shown_count, snip_button }
import ./helpers/steps {
  arrange, click_thread, drag_bead, hold_bead_at, open_game, point_to, snip, snip_by_keys,
}

with test_tabs

const scowl = "M-58 744Q0 700 58 744"
const smile = "M-40 722Q0 754 40 722"
const woven_layout = dealt.web.woven_layout

fn mouth(tab: BrowserTab) -> Text? { tab.attribute(css(".mouth"), "d") }

fn shut_eyes(tab: BrowserTab) -> Int { tab.count(css(".lashes[opacity='1']")) }

test "dragging eases the frown, the snip brings sleep, and another web wakes the moon" {
  set_time_limit(120s)
  tab = open_game()
  tab.set_frame_rate(4)
  expect mouth(tab) == scowl
  arrange(tab, woven_layout)
  wait(3s)
  expect shown_count(tab) == 2 and mouth(tab) != scowl and mouth(tab) != smile

  ends = ends_of(tab, dealt.web.added_thread)
  snip(tab, dealt.web.added_thread)
  wait(7s)
  expect tab.is_visible("You let go of the thread between {ends}.")
  expect mouth(tab) == smile and shut_eyes(tab) == 2
  expect tab.count(css(".bead, .thread, .mark")) == 0 and tab.count(css(".star")) == 8
  expect tab.bounding_boxes(css(".brow-line")).all(piece => piece.height < 25.0)

  tab.click("Untangle another")
  wait(3s)
  expect mouth(tab) == scowl and shut_eyes(tab) == 0 and tab.count(css(".bead")) == 8
  tab.click("Start untangling")
  expect tab.is_visible("Snip a thread")
}

test "a good snip wins even if it isn't of the thread that the weaver added" {
  set_time_limit(120s)
  (tab, other) = (open_game(), Thread.between(4, 7))
  expect other != dealt.web.added_thread
  snip(tab, other)
  for bead, place in [
    (400, 250), (550, 200), (350, 300), (250, 350), (300, 350), (200, 250), (250, 450), (550, 350),
  ] {
    drag_bead(tab, bead, Point { x: place.0, y: place.1 })
  }

  expect tab.count(css("#released")) == 1
}

test "the game ends when the last bead is let go, and not as it passes by" {
  set_time_limit(120s)
  tab = open_game()
  snip(tab, dealt.web.added_thread)
  for bead in 0..7 { drag_bead(tab, bead, woven_layout[bead]) }
  hold_bead_at(tab, 7, woven_layout[7])
  expect shown_count(tab) == 0 and tab.is_visible("Nothing crosses. You can let go now.")

  // Dropping it on another bead is no way to win.
  point_to(tab, woven_layout[1])
  tab.pointer_up()
  expect shown_count(tab) > 0

  drag_bead(tab, 7, woven_layout[7])
  expect tab.count(css("#released")) == 1

  // Nor can the beads be pulled back into a tangle as they fade.
  drag_bead(tab, 7, woven_layout[3])
  expect tab.count(css("#released")) == 1
}

test "one crossing is enough to keep the moon awake" {
  set_time_limit(120s)
  tab = open_game()
  tab.set_frame_rate(4)
  arrange(tab, woven_layout)
  snip(tab, Thread.between(4, 6))
  wait(7s)
  expect tab.texts(css("#count")) == ["1 crossing"] and tab.count(css(".mark")) == 1
  expect mouth(tab) != smile and shut_eyes(tab) == 0
}

test "the keys can't move a bead once the moon is asleep" {
  set_time_limit(120s)
  tab = open_game()
  arrange(tab, woven_layout)
  snip(tab, dealt.web.added_thread)
  tab.press_in(css("#bead-0"), "left")
  expect drawn_point(tab, 0) == woven_layout[0]
}

test "a snip by the keys that wins leaves the focus on the farewell" {
  set_time_limit(120s)
  tab = open_game()
  arrange(tab, woven_layout)
  snip_by_keys(tab, dealt.web.added_thread)
  expect tab.is_focused(css("h2"))
}

type LastMove = drag | arrows | snip_by_pointer | snip_by_key | snip_by_screen_reader

test "however a game is won, the focus stays on the farewell, and Tab goes to its button" {
  set_time_limit(120s)
  (tab, added_thread) = (open_game(), dealt.web.added_thread)
  tab.set_frame_rate(4)
  for bead in 0..7 { drag_bead(tab, bead, woven_layout[bead]) }
  last_move = each(LastMove.all)
  if last_move is :drag | :arrows {
    drag_bead(tab, 7, woven_layout[1])
    snip(tab, added_thread)
  } else {
    drag_bead(tab, 7, woven_layout[7])
    tab.click("Snip a thread")
  }

  button = snip_button(tab, added_thread)
  match last_move {
    :drag => drag_bead(tab, 7, woven_layout[7])
    :arrows => {
      while tab.count(css("#released")) == 0 { tab.press_in(css("#bead-7"), "right") }
    }
    :snip_by_pointer => click_thread(tab, added_thread)
    :snip_by_key => tab.press_in(button, "space")
    :snip_by_screen_reader => tab.fire_event(button, "click")
  }

  wait(2s)
  expect tab.is_focused(css("h2", text: "All quiet."))
  tab.press("tab")
  expect tab.is_focused("Untangle another")
}

test "with reduced motion, the moon is asleep at once" {
  set_time_limit(120s)
  tab = open_game()
  tab.set_reduced_motion(true)
  snip(tab, dealt.web.added_thread)
  arrange(tab, woven_layout)
  wait(100ms)
  expect shut_eyes(tab) == 2
}
