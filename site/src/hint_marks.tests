import test_tabs { BrowserTab, css, open_tab }
import ./crossings { Thread }
import ./geometry { Point }
import ./helpers/games {
  between, dealt, layout_of, one_carry_from_winning, one_snip_from_winning, there,
}
import ./helpers/reading {
  advice, drawn_point, ends_of, golden_spot, golden_thread, lit_threads, named_bead, shown_count,
  thread_target,
}
import ./helpers/steps {
  arrange, drag_bead, follow_spots, hold_bead_at, leave_window, open_game, point_to, press_all,
  snip, snip_by_keys, take_both_hints,
}
import ./knot_search { find_knot }

with test_tabs

const good_advice = "That was a good snip. The rest can lie flat."

const hopeless_advice =
  "The rest can’t lie flat. This knot is still there: three circles, each tied to three squares."

test "the first hint shows the knot, and after a hopeless snip one that's still there" {
  tab = open_game()
  tab.click("Hint")

  // Beads 0, 3 and 6 are each tied to 2, 4 and 5, and 0 reaches 4 by way of 1 and 7.
  faded = dealt.web.threads.filter(
    thread => tab.attribute(thread_target(thread), "class")?.contains("outside-knot") == true
  )
  expect faded.map(thread => (thread.from, thread.to))
    == [(0, 6), (0, 7), (1, 5), (2, 4), (3, 6), (6, 7)]
  for (shape, bead) in [
    ("house", 0), ("house", 3), ("house", 6), ("well", 2), ("well", 4), ("well", 5),
  ] {
    expect tab.bounding_boxes(css(".{shape}"))
      .any(box => box.overlaps(tab.bounding_box(css("#bead-{bead}"))))
  }

  // The first of these misses that knot, and the second undoes it but leaves another.
  for thread in [Thread.between(2, 4), Thread.between(0, 1)] {
    snip(tab, thread)
    expect advice(tab) == hopeless_advice
    expect_a_knot(tab)
    tab.click("Tie it back")
  }
}

// The unfaded threads make a knot by themselves, and it has no thread to spare.
fn expect_a_knot(tab: BrowserTab) {
  lit = lit_threads(tab)
  knot = find_knot(lit, 8) else panic("those threads aren't a knot")
  expect knot.is_in(lit) and lit.all(thread => knot.has(thread))
  expect tab.count(css(".house")) == 3 and tab.count(css(".well")) == 3
}

test "the golden thread is the good one that's most crossed when it's asked for" {
  set_time_limit(120s)
  tab = open_game()
  take_both_hints(tab)
  expect golden_thread(tab) == between(5, 8)
  expect advice(tab) == "The golden thread, between {ends_of(tab, between(5, 8))}, is sure to work."
  arrange(tab, layout_of(one_snip_from_winning))
  expect shown_count(tab) == 2 and golden_thread(tab) == between(5, 8)
  tab.click("Hide the hint")
  expect golden_thread(tab) is none
  take_both_hints(tab)
  expect golden_thread(tab) == between(4, 6)
  snip(tab, between(4, 6))
  expect tab.count(css("#released")) == 1
}

test "of good threads that are equally crossed, the first in the form is golden" {
  tab = open_tab("/?web=1")
  tab.click("Start untangling")
  take_both_hints(tab)
  expect golden_thread(tab) == between(1, 7)
}

test "a hopeless snip is called so only when asked, and the golden thread outlasts it" {
  set_time_limit(120s)
  tab = open_game()
  for (thread, count) in [(between(4, 6), 31), (between(4, 5), 34)] {
    if thread == between(4, 5) { tab.click("Tie it back") }
    snip(tab, thread)
    expect shown_count(tab) == count
    expect advice(tab)
      == "You snipped between {ends_of(tab, thread)}. If the rest won’t lie flat, tie it back and try another."
  }

  tab.click("Hint")
  expect advice(tab) == hopeless_advice and golden_thread(tab) is none
  expect_a_knot(tab)
  tab.click("Another hint")
  expect golden_thread(tab) == between(5, 8) and tab.is_disabled("Another hint")
  expect advice(tab)
    == "The rest can’t lie flat. Tie yours back, and snip the golden thread, between {ends_of(tab, between(5, 8))}."
  tab.click("Tie it back")
  expect golden_thread(tab) == between(5, 8)
  snip(tab, between(5, 8))
  expect advice(tab) == good_advice and tab.count(css(".golden-spot, .golden-thread, .house")) == 0
  tab.click("Another hint")
  expect tab.count(css(".golden-spot")) == 1
}

test "any snip that's made while a hint shows is judged at once, and shows no spot" {
  set_time_limit(300s)
  tab = open_game()
  tab.set_frame_rate(4)
  is_golden = each(false, true)
  for thread in dealt.web.threads {
    tab.click("Hint")
    if is_golden { tab.click("Another hint") }
    snip_by_keys(tab, thread)
    if [between(1, 3), between(4, 6), between(5, 8)].has(thread) {
      expect advice(tab) == good_advice
        and tab.count(css(".golden-thread, .house, .outside-knot")) == 0
    } else {
      expect advice(tab).starts_with("The rest can’t lie flat.")
      expect tab.count(css(".golden-thread")) == Int(is_golden)
    }

    expect tab.count(css(".golden-spot")) == 0
    press_all(tab, ["Tie it back", "Hide the hint"])
  }
}

test "after any good snip, doing as the hints say wins with it, even with an unsteady hand" {
  set_time_limit(120s)
  (tab, thread) = (open_game(), each(between(1, 3), between(4, 6), between(5, 8)))
  ends = ends_of(tab, thread)
  snip(tab, thread)
  tab.click("Hint")
  expect advice(tab) == good_advice and tab.count(css(".golden-spot")) == 0
  tab.click("Another hint")
  expect follow_spots(tab).size <= 5
  expect tab.texts(css("#released")) == ["You let go of the thread between {ends}."]
}

test "a game that's one carry from winning is shown that carry" {
  set_time_limit(120s)
  tab = open_game()
  snip(tab, between(1, 3))
  arrange(tab, layout_of(one_carry_from_winning))
  take_both_hints(tab)
  expect shown_count(tab) == 5 and follow_spots(tab) == [1]
}

// The third bead is one carry from winning, and the hint says so.
fn open_with_a_stray() -> BrowserTab {
  tab = open_game()
  arrange(tab, layout_of(one_snip_from_winning))
  drag_bead(tab, 2, Point { x: 200, y: 200 })
  snip(tab, between(4, 6))
  take_both_hints(tab)
  expect shown_count(tab) == 10 and named_bead(tab) == 2
  tab
}

test "a spot holds still for its own bead, and is worked out afresh once another is let go" {
  set_time_limit(120s)
  tab = open_with_a_stray()
  spot = golden_spot(tab)
  for key in ["left", "up", "right", "down"] {
    tab.press_in(css("#bead-2"), key)
    expect golden_spot(tab) == spot
  }

  hold_bead_at(tab, 2, spot)
  expect golden_spot(tab) == spot
  point_to(tab, Point { x: 200, y: 200 })
  tab.pointer_up()
  hold_bead_at(tab, 1, Point { x: 700, y: 420 })
  expect golden_spot(tab) == spot and named_bead(tab) == 2
  tab.pointer_up()
  expect shown_count(tab) == 13 and follow_spots(tab).size == 2
}

type Release = key_up | tab_away | leave_window

test "a bead that the keys move is let go with the key, or with the focus" {
  set_time_limit(120s)
  tab = open_with_a_stray()
  spot = golden_spot(tab)
  tab.focus(css("#bead-1"))
  tab.key_down("left")
  for _ in 0..20 { tab.key_repeat("left") }
  expect golden_spot(tab) == spot and named_bead(tab) == 2
  match each(Release.all) {
    :key_up => tab.key_up("left")
    :tab_away => tab.focus("Hide the hint")
    :leave_window => leave_window(tab)
  }

  expect follow_spots(tab).sorted() == [1, 2]
}

test "tying back takes the spots away, and doesn't give a thread away" {
  tab = open_game()
  snip(tab, between(4, 6))
  take_both_hints(tab)
  expect tab.count(css(".golden-spot")) == 1
  tab.click("Tie it back")
  expect tab.count(css(".golden-spot, .golden-thread")) == 0
    and advice(tab).starts_with("This is a knot")
  snip(tab, between(4, 6))
  expect tab.count(css(".golden-spot")) == 0 and advice(tab) == good_advice
}

test "a new web starts with no hint" {
  tab = open_game()
  tab.click("Hint")
  tab.click("New web")
  expect tab.is_visible("Hint") and tab.count(css(".house")) == 0
}

test "a dragged bead settles on its spot from 29 units away, and not from 31" {
  set_time_limit(120s)
  (tab, spot) = (open_game(), Point { x: 382, y: 344 })
  snip(tab, between(4, 6))
  take_both_hints(tab)
  expect named_bead(tab) == 5 and golden_spot(tab) == spot
  drag_bead(tab, 5, Point { x: 351, y: 344 })
  expect drawn_point(tab, 5) == Point { x: 351, y: 344 } and named_bead(tab) == 5
  drag_bead(tab, 5, Point { x: 353, y: 344 })
  expect drawn_point(tab, 5) == spot
  expect named_bead(tab) == 4 and golden_spot(tab) == Point { x: 589, y: 470 }
}

test "the keys settle a bead on its golden spot, and can walk it off again" {
  tab = open_game()
  snip(tab, between(4, 6))
  take_both_hints(tab)
  (bead, spot) = (named_bead(tab), golden_spot(tab))
  (key, step) = if spot.x < 400 { ("left", -12) } else { ("right", 12) }
  drag_bead(tab, bead, Point { x: spot.x - 3 * step, y: spot.y })
  tab.focus(css("#bead-{bead}"))
  tab.key_down(key)
  expect drawn_point(tab, bead) == spot
  tab.key_repeat(key)
  expect drawn_point(tab, bead) == Point { x: spot.x + step, y: spot.y }
  tab.key_up(key)
  expect golden_spot(tab) == spot
  tab.press(if key == "left" { "right" } else { "left" })
  expect drawn_point(tab, bead) == spot and named_bead(tab) != bead
}

test "the keys' focus can be told from the circle that a hint puts round a bead" {
  tab = open_game()
  tab.click("Hint")
  tab.press_in("Hide the hint", "tab")
  expect tab.is_focused(css("#bead-0"))
  expect tab.bounding_box(css("#bead-0")).width >= tab.bounding_boxes(css(".house"))[0].width + 16.0
}

test "whichever bead has the focus, it alone reaches beyond all of the hint's shapes" {
  tab = open_game()
  tab.click("Hint")
  tab.focus("Hide the hint")
  shapes = tab.bounding_boxes(css(".house, .well"))
  for bead in dealt.web.beads() {
    tab.press("tab")
    for other, box in tab.bounding_boxes(css(".bead")) {
      expect shapes.all(shape => box.width >= shape.width + 16.0) == (other == bead)
    }
  }
}

test "a press on a pile takes the bead that the hint names, and a press beside it doesn't" {
  set_time_limit(120s)
  tab = open_with_a_stray()
  (offset, taken) = each((0, 2), (17, 2), (18, 7))
  drag_bead(tab, 2, Point { x: 500 - offset, y: 100 })
  expect named_bead(tab) == 2
  point_to(tab, drawn_point(tab, 7))
  expect tab.count(css("#bead-{taken}.touched")) == 1
  hold_bead_at(tab, 7, Point { x: 300, y: 200 })
  expect drawn_point(tab, taken).y == 200
}

test "a snip or a tying back that's taken back is judged like any other" {
  set_time_limit(120s)
  tab = open_game()
  for thread in [between(4, 6), between(4, 5)] {
    snip(tab, thread)
    tab.click("Tie it back")
  }

  take_both_hints(tab)
  for start in ["The rest can’t lie flat. Tie yours back", "The golden thread"] {
    tab.click("Take back")
    expect advice(tab).starts_with(start) and golden_thread(tab) == between(5, 8)
  }

  tab.click("Take back")
  expect advice(tab) == good_advice and tab.count(css(".golden-spot, .golden-thread")) == 0
  tab.click("Another hint")
  expect tab.count(css(".golden-spot")) == 1
  tab.click("Take back")
  expect tab.count(css(".golden-spot, .golden-thread")) == 0
    and advice(tab).starts_with("This is a knot")
}

test "a spot holds still as its own bead goes back, and is worked out afresh when another does" {
  set_time_limit(120s)
  tab = open_with_a_stray()
  spot = golden_spot(tab)
  drag_bead(tab, 2, Point { x: 250, y: 200 })
  tab.click("Take back")
  expect golden_spot(tab) == spot and named_bead(tab) == 2

  drag_bead(tab, 1, Point { x: 700, y: 420 })
  drag_bead(tab, named_bead(tab), golden_spot(tab))
  for _ in 0..2 { tab.click("Take back") }
  expect shown_count(tab) == 10 and follow_spots(tab) == [2]
}

test "a bead that goes back to just beside its spot doesn't settle on it" {
  set_time_limit(120s)
  tab = open_game()
  snip(tab, between(4, 6))
  take_both_hints(tab)
  (bead, spot) = (named_bead(tab), golden_spot(tab))
  hold_bead_at(tab, bead, spot)
  tab.press_in(css("#bead-{bead}"), "shift+up")
  tab.pointer_up()
  drag_bead(tab, bead, dealt.layout[bead])
  tab.click("Take back")
  expect drawn_point(tab, bead) == Point { x: spot.x, y: spot.y - 1 } and golden_spot(tab) == spot
}
