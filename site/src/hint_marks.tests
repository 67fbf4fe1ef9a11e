import test_tabs { BrowserTab, css, role }
import ./crossings { Thread }
import ./geometry { Point }
import ./helpers { dealt, drag_bead, drawn_spot, ends_of, number, open_game, snip, thread_target }

with test_tabs

const culprit = dealt.web.culprit

test "the first hint shows the knot, and says whether the snip missed it" {
  tab = open_game()
  tab.click("Hint")

  // Beads 0, 3 and 6 are each tied to 2, 4 and 5, and 0 reaches 4 by way of 1 and 7.
  faded = dealt.web.threads.filter(
    thread => tab.attribute(thread_target(thread), "class")?.contains("outside-knot") == true
  )
  expect faded.map(thread => (thread.from, thread.to))
    == [(0, 6), (0, 7), (1, 5), (2, 4), (3, 6), (6, 7)]
  for (shape, bead) in [
    ("house", 0), ("house", 3), ("house", 6), ("well", 2), ("well", 4), ("well", 5),
  ] {
    expect tab.bounding_boxes(css(".{shape}"))
      .any(box => box.overlaps(tab.bounding_box(css("#bead-{bead}"))))
  }

  snip(tab, Thread.between(2, 4))
  expect tab.has_text(css("section p"), "Your snip missed this knot")
  tab.click("Tie it back")
  snip(tab, Thread.between(1, 7))
  expect tab.has_text(css("section p"), "Your snip undid this knot")
}

test "doing as the hints say wins, even with an unsteady hand" {
  set_time_limit(120s)
  tab = open_game()
  tab.click("Hint")
  tab.click("Another hint")
  expect tab.is_visible("The golden thread, between {ends_of(tab, culprit)}, is sure to work.")
  expect tab.attribute(css(".culprit"), "d") == tab.attribute(thread_target(culprit), "d")
  snip(tab, culprit)
  tab.click("Another hint")
  for bead, name in tab.texts(css(".label")) {
    expect tab.is_visible("Carry “{name}” to the golden spot.")
    drag_bead(tab, bead, Point {
      x: number(tab, ".place", "cx") + 12,
      y: number(tab, ".place", "cy") - 9,
    })
  }

  expect tab.count(css("#released")) == 1
}

test "places are only shown for the snip that they belong to" {
  tab = open_game()
  snip(tab, culprit)
  for label in ["Hint", "Another hint", "Another hint"] { tab.click(label) }
  expect tab.count(css(".place")) == 1
  tab.click("Tie it back")
  snip(tab, Thread.between(2, 4))
  expect tab.count(css(".place")) == 0 and tab.has_text(css("section p"), "Tie yours back")
  expect tab.is_disabled("Another hint")
  tab.click("Hide the hint")
  expect tab.count(css(".culprit")) == 0
}

test "a new web starts with no hint" {
  tab = open_game()
  tab.click("Hint")
  tab.click("New web")
  expect tab.is_visible("Hint") and tab.count(css(".house")) == 0
}

test "the keys settle a bead on its hinted place, and can walk it off again" {
  (tab, place) = (open_game(), dealt.web.solution[0])
  snip(tab, culprit)
  drag_bead(tab, 0, Point { x: place.x + 35, y: place.y })
  for label in ["Hint", "Another hint", "Another hint"] { tab.click(label) }
  tab.press_in(css("#bead-0"), "left")
  expect drawn_spot(tab, 0) == place
  tab.press("left")
  expect drawn_spot(tab, 0) == Point { x: place.x - 12, y: place.y }
}

test "the keys' focus can be told from the circle that a hint puts round a bead" {
  tab = open_game()
  tab.click("Hint")
  tab.press_in("Hide the hint", "tab")
  expect tab.is_focused(css("#bead-0"))
  expect tab.bounding_box(css("#bead-0")).width >= tab.bounding_boxes(css(".house"))[0].width + 16.0
}

test "whichever bead has the focus, it alone reaches beyond all of the hint's shapes" {
  tab = open_game()
  tab.click("Hint")
  tab.focus("Hide the hint")
  shapes = tab.bounding_boxes(css(".house, .well"))
  for bead in dealt.web.beads() {
    tab.press("tab")
    for other, box in tab.bounding_boxes(css(".bead")) {
      expect shapes.all(shape => box.width >= shape.width + 16.0) == (other == bead)
    }
  }
}
