import test_tabs { css, open_tab }
import ./geometry { Point }
import ./helpers/games { dealt }
import ./helpers/reading { drawn_layout, drawn_point }
import ./helpers/steps { drag_bead, press_all }

with test_tabs

test "typed worries replace made-up ones on the beads, and blank ones don't" {
  tab = open_tab("/")
  made_up = tab.texts(css(".label"))
  expect Set.of(made_up).size == 8
  expect tab.attribute("Worry 4", "placeholder") == made_up[3]
  tab.type("Worry 1", "  the <b>exam</b> ")
  tab.type("Worry 2", "   ")
  tab.type("Worry 3", "引っ越し")
  tab.click("Start untangling")
  expect tab.texts(css(".label"))[..3] == ["the <b>exam</b>", made_up[1], "引っ越し"]
  expect tab.texts(css(".label"))[3..] == made_up[3..]
}

test "Enter goes on to the next worry" {
  tab = open_tab("/")
  tab.press_in("Worry 1", "enter")
  expect tab.is_focused("Worry 2")
  tab.press_in("Worry 8", "enter")
  expect tab.is_focused("Start untangling")
}

test "a heavier load has more beads, and keeps what was typed" {
  tab = open_tab("/?web=7")
  tab.type("Worry 2", "the move")
  tab.click("A little")
  expect drawn_layout(tab) == dealt.layout
  tab.click("Everything")
  expect tab.count(css(".bead")) == 12 and tab.count(css("input")) == 12
  tab.click("A lot")
  expect tab.count(css(".bead")) == 10 and tab.texts(css(".label"))[1] == "the move"
}

test "dragging a bead starts the game without the form" {
  tab = open_tab("/?web=7")
  drag_bead(tab, 0, Point { x: 400, y: 300 })
  expect tab.is_visible(css("#count")) and drawn_point(tab, 0) == Point { x: 400, y: 300 }
}

test "trying another size in the middle of a game doesn't lose that game" {
  tab = open_tab("/?web=7")
  drag_bead(tab, 0, Point { x: 400, y: 300 })
  played = drawn_layout(tab)
  press_all(tab, ["Change worries", "A lot", "Undo"])
  expect drawn_layout(tab) == played
}
