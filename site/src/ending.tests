import test_tabs { BrowserTab, css, wait }
import ./crossings { Thread }
import ./geometry { Point }
import ./helpers {
  arrange, carry_bead, click_thread, dealt, drag_bead, drawn_spot, ends_of, open_game, point_to,
  shown_count, snip,
}

with test_tabs

const scowl = "M-58 744Q0 700 58 744"
const smile = "M-40 722Q0 754 40 722"
const solution = dealt.web.solution

fn mouth(tab: BrowserTab) -> Text? { tab.attribute(css(".mouth"), "d") }

fn shut_eyes(tab: BrowserTab) -> Int { tab.count(css(".lashes[opacity='1']")) }

test "dragging eases the frown, the snip brings sleep, and another web wakes the moon" {
  set_time_limit(120s)
  tab = open_game()
  tab.set_frame_rate(4)
  expect mouth(tab) == scowl
  arrange(tab, solution)
  wait(3s)
  expect shown_count(tab) == 2 and mouth(tab) != scowl and mouth(tab) != smile

  ends = ends_of(tab, dealt.web.culprit)
  snip(tab, dealt.web.culprit)
  wait(7s)
  expect tab.is_visible("You let go of the thread between {ends}.")
  expect mouth(tab) == smile and shut_eyes(tab) == 2
  expect tab.count(css(".bead, .thread, .mark")) == 0 and tab.count(css(".star")) == 8
  expect tab.bounding_boxes(css(".brow-line")).all(piece => piece.height < 25.0)

  tab.click("Untangle another")
  wait(3s)
  expect mouth(tab) == scowl and shut_eyes(tab) == 0 and tab.count(css(".bead")) == 8
  tab.click("Start untangling")
  expect tab.is_visible("Snip a thread")
}

test "a snip that the dealer didn't plan wins too" {
  set_time_limit(120s)
  (tab, unplanned) = (open_game(), Thread.between(4, 7))
  expect unplanned != dealt.web.culprit
  snip(tab, unplanned)
  for bead, place in [
    (400, 250), (550, 200), (350, 300), (250, 350), (300, 350), (200, 250), (250, 450), (550, 350),
  ] {
    drag_bead(tab, bead, Point { x: place.0, y: place.1 })
  }

  expect tab.count(css("#released")) == 1
}

test "the game ends when the last bead is let go, and not as it passes by" {
  set_time_limit(120s)
  tab = open_game()
  snip(tab, dealt.web.culprit)
  for bead in 0..7 { drag_bead(tab, bead, solution[bead]) }
  carry_bead(tab, 7, solution[7])
  expect shown_count(tab) == 0 and tab.is_visible("Nothing crosses. You can let go now.")

  // Dropping it on another bead is no way to win.
  point_to(tab, solution[1])
  tab.pointer_up()
  expect shown_count(tab) > 0

  drag_bead(tab, 7, solution[7])
  expect tab.count(css("#released")) == 1

  // Nor can the beads be pulled back into a tangle as they fade.
  drag_bead(tab, 7, solution[3])
  expect tab.count(css("#released")) == 1
}

test "one crossing is enough to keep the moon awake" {
  set_time_limit(120s)
  tab = open_game()
  tab.set_frame_rate(4)
  arrange(tab, solution)
  snip(tab, Thread.between(4, 6))
  wait(7s)
  expect tab.texts(css("#count")) == ["1 crossing"] and tab.count(css(".mark")) == 1
  expect mouth(tab) != smile and shut_eyes(tab) == 0
}

test "the keys can't move a bead once the moon is asleep" {
  set_time_limit(120s)
  tab = open_game()
  arrange(tab, solution)
  snip(tab, dealt.web.culprit)
  tab.press_in(css("#bead-0"), "left")
  expect drawn_spot(tab, 0) == solution[0]
}

test "a snip by the keys that wins leaves the focus on the farewell" {
  set_time_limit(120s)
  tab = open_game()
  arrange(tab, solution)
  tab.click("Snip a thread")
  tab.press_in("Snip between {ends_of(tab, dealt.web.culprit)}", "enter")
  expect tab.is_focused(css("h2"))
}

type LastMove = drag | arrows | snip_by_pointer | snip_by_key | snip_by_screen_reader

test "however a game is won, the focus stays on the farewell, and Tab goes to its button" {
  set_time_limit(120s)
  (tab, culprit) = (open_game(), dealt.web.culprit)
  tab.set_frame_rate(4)
  for bead in 0..7 { drag_bead(tab, bead, solution[bead]) }
  last_move = each(LastMove.all)
  if last_move is :drag | :arrows {
    drag_bead(tab, 7, solution[1])
    snip(tab, culprit)
  } else {
    drag_bead(tab, 7, solution[7])
    tab.click("Snip a thread")
  }

  button = "Snip between {ends_of(tab, culprit)}"
  match last_move {
    :drag => drag_bead(tab, 7, solution[7])
    :arrows => {
      while tab.count(css("#released")) == 0 { tab.press_in(css("#bead-7"), "right") }
    }
    :snip_by_pointer => click_thread(tab, culprit)
    :snip_by_key => tab.press_in(button, "space")
    :snip_by_screen_reader => tab.fire_event(button, "click")
  }

  wait(2s)
  expect tab.is_focused(css("h2", text: "All quiet."))
  tab.press("tab")
  expect tab.is_focused("Untangle another")
}

test "with reduced motion, the moon is asleep at once" {
  set_time_limit(120s)
  tab = open_game()
  tab.set_reduced_motion(true)
  snip(tab, dealt.web.culprit)
  arrange(tab, solution)
  wait(100ms)
  expect shut_eyes(tab) == 2
}
