import test_tabs { BrowserTab, css, open_tab }
import ./crossings { Bead, Thread }
import ./geometry { Point }
import ./helpers/games { dealt }
import ./helpers/reading { drawn_layout, drawn_point, golden_spot, named_bead, thick_threads }
import ./helpers/steps {
  click_at, drag_bead, drag_from, hold_bead_at, open_game, point_to, slide_to, snip,
  take_both_hints, touch,
}

with test_tabs

table Arrow | x: Int | y: Int {
  left      | -1     | 0
  up        | 0      | -1
  right     | 1      | 0
  down      | 0      | 1
}

// Returns how far the bead went the way that the arrow points.
fn press_arrow(tab: BrowserTab, bead: Bead, arrow: Arrow, is_fine: Bool) -> Int {
  before = drawn_point(tab, bead)
  tab.press_in(css("#bead-{bead}"), if is_fine { "shift+{arrow.name}" } else { arrow.name })
  after = drawn_point(tab, bead)
  (after.x - before.x) * arrow.x + (after.y - before.y) * arrow.y
}

test "no arrow moves a bead the opposite way, anywhere round the forehead's edge" {
  set_time_limit(300s)
  tab = open_game()
  tab.set_frame_rate(4)
  for (x, y) in [(10, 600), (10, 420), (100, 100), (380, 10), (400, 10), (700, 100), (790, 420)] {
    for arrow in Arrow.all {
      drag_bead(tab, 0, Point { x, y })
      for is_fine in [true, true, true, false] { expect press_arrow(tab, 0, arrow, is_fine) >= 0 }
    }
  }
}

test "no arrow moves a bead the opposite way, even just beside its golden spot" {
  set_time_limit(120s)
  (arrow, is_fine) = (each(Arrow.all), each(true, false))
  tab = open_game()
  snip(tab, dealt.web.added_thread)
  take_both_hints(tab)
  (bead, spot) = (named_bead(tab), golden_spot(tab))

  // Keys that walk a bead off its spot are the only way to leave it so near.
  hold_bead_at(tab, bead, spot)
  tab.focus(css("#bead-{bead}"))
  for key in ["shift+right", "shift+down"] { tab.press(key) }
  tab.pointer_up()
  expect drawn_point(tab, bead) == Point { x: spot.x + 1, y: spot.y + 1 }
  expect golden_spot(tab) == spot and press_arrow(tab, bead, arrow, is_fine) >= 0
}

test "an arrow with Ctrl, Alt or Meta moves nothing" {
  (tab, modifier) = (open_game(), each("ctrl", "alt", "meta"))
  tab.press_in(css("#bead-0"), "{modifier}+down")
  expect drawn_point(tab, 0) == Point { x: 324, y: 129 } and tab.is_disabled("Take back")
}

fn threads_of(bead: Bead) -> List<Thread> { dealt.web.threads.filter(thread => thread.holds(bead)) }

test "a bead's threads are thickened for as long as the keys' focus is on it" {
  tab = open_game()
  tab.focus("Change worries")
  for bead in dealt.web.beads() {
    tab.press("tab")
    expect thick_threads(tab) == threads_of(bead)
  }

  tab.press("tab")
  expect thick_threads(tab) == []
}

test "a bead that the mouse has left isn't thickened by its focus, until a key is used" {
  set_time_limit(120s)
  tab = open_game()
  drag_bead(tab, 3, Point { x: 400, y: 300 })
  expect thick_threads(tab) == threads_of(3)
  point_to(tab, Point { x: 400, y: 700 })
  expect tab.is_focused(css("#bead-3")) and thick_threads(tab) == []
  tab.press("up")
  expect thick_threads(tab) == threads_of(3)
}

test "the arrows move the bead that was dragged, and not its neighbor" {
  set_time_limit(120s)
  tab = open_game()
  drag_bead(tab, 0, Point { x: 400, y: 200 })
  drag_bead(tab, 7, Point { x: 440, y: 200 })
  drag_from(tab, Point { x: 413, y: 200 }, Point { x: 413, y: 300 })
  tab.press("down")
  expect drawn_point(tab, 0) == Point { x: 400, y: 312 }
  expect drawn_point(tab, 7) == Point { x: 440, y: 200 }
}

test "the arrows move a bead that was taken from a little way outside it" {
  set_time_limit(120s)
  tab = open_game()
  drag_from(tab, Point { x: 324, y: 94 }, Point { x: 324, y: 120 })
  tab.press("down")
  expect drawn_point(tab, 0) == Point { x: 324, y: 167 }
  for y in [155, 129] {
    tab.click("Take back")
    expect drawn_point(tab, 0) == Point { x: 324, y }
  }
}

type Origin = nowhere | field | other_bead

test "whichever bead a press takes, it has the focus, and the keys' marks wait for a key" {
  set_time_limit(120s)
  (is_finger, slide, origin) = (each(false, true), each(0, 40), each(Origin.all))
  tab = open_tab("/?web=7")
  tab.set_frame_rate(4)

  // These are a bead's middle, its glass under a neighbor's halo, and a place beyond any halo.
  for (x, y) in [(0, 0), (13, 0), (0, -35)] {
    start = drawn_point(tab, 4)
    drag_bead(tab, 7, Point { x: start.x + 40, y: start.y })
    if origin == :field {
      tab.click("Change worries")
      tab.press_in("Worry 1", "a")
    } else if origin == :other_bead {
      tab.press_in(css("#bead-2"), "shift+up")
    } else {
      click_at(tab, Point { x: 400, y: 700 })
    }

    var expected = drawn_layout(tab)
    (from, to) =
      (Point { x: start.x + x, y: start.y + y }, Point { x: start.x + x, y: start.y + y + slide })
    if is_finger {
      touch(tab, from)
      if slide > 0 { slide_to(tab, to) }
      tab.finger_up()
    } else {
      drag_from(tab, from, to)
    }

    expect tab.is_focused(css("#bead-4")) and not tab.is_visible(css(".arrows"))
    tab.press("down")
    expected[4].y += slide + 12
    expect drawn_layout(tab) == expected and tab.is_visible(css("#bead-4 .arrows"))
  }
}

test "a second pointer doesn't take the focus from the bead that's held" {
  set_time_limit(120s)
  (tab, held, other) = (open_game(), dealt.layout[0], dealt.layout[1])
  touch(tab, held)
  if each(true, false) {
    touch(tab, other, finger: 2)
    tab.finger_up(finger: 2)
  } else {
    drag_from(tab, other, other)
  }

  tab.finger_up()
  expect tab.is_focused(css("#bead-0"))
}
