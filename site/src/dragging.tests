import test_tabs { css }
import ./crossings { Bead }
import ./geometry { Point }
import ./helpers/games { dealt }
import ./helpers/reading { drawn_layout, drawn_point, expect_true_count, shown_count }
import ./helpers/steps {
  arrange, drag_bead, drag_from, hold_bead_at, leave_window, open_game, point_to, press_all_by_keys,
  slide_to, touch,
}

with test_tabs

test "a bead follows the pointer without jumping to it, and stays where it's let go" {
  (tab, start) = (open_game(), dealt.layout[0])
  expect_true_count(tab)
  point_to(tab, Point { x: start.x + 10, y: start.y - 5 })
  tab.pointer_down()
  point_to(tab, Point { x: 410, y: 295 })
  tab.pointer_up()
  point_to(tab, Point { x: 450, y: 350 })
  expect drawn_point(tab, 0) == Point { x: 400, y: 300 }
  expect drawn_layout(tab)[1..] == dealt.layout[1..]
  expect_true_count(tab)
}

test "a press takes a bead from 43 units away, and not from 45" {
  set_time_limit(120s)
  tab = open_game()
  expect drawn_point(tab, 0) == Point { x: 324, y: 129 }
  drag_from(tab, Point { x: 324, y: 84 }, Point { x: 324, y: 64 })
  expect drawn_layout(tab) == dealt.layout
  drag_from(tab, Point { x: 324, y: 86 }, Point { x: 324, y: 66 })
  expect drawn_point(tab, 0) == Point { x: 324, y: 109 }
}

test "a bead can't be dragged over the eyes" {
  tab = open_game()
  drag_bead(tab, 2, Point { x: 380, y: 700 })
  expect drawn_point(tab, 2) == Point { x: 380, y: 470 }
}

test "piling every bead on one point makes every pair of threads cross" {
  tab = open_game()
  for bead in dealt.web.beads() { drag_bead(tab, bead, Point { x: 400, y: 300 }) }
  expect tab.count(css(".thread.crossed")) == 17 and shown_count(tab) == 17 * 16 / 2
  expect tab.texts(css(".mark")) == ["136"]

  // The pile comes apart from the top.
  drag_bead(tab, 0, Point { x: 200, y: 300 })
  expect drawn_point(tab, 7) == Point { x: 200, y: 300 }
}

test "a press on a pile takes the bead that shows there" {
  set_time_limit(120s)
  tab = open_game()
  (top, pressed, moved) = each((404, 401, 7), (412, 388, 0))
  var expected = dealt.layout
  for (bead, x) in [(0, 400), (7, top)] {
    expected[bead] = Point { x, y: 200 }
    drag_bead(tab, Bead(bead), expected[bead])
  }

  drag_from(tab, Point { x: pressed, y: 200 }, Point { x: pressed, y: 400 })
  expected[moved].y = 400
  expect drawn_layout(tab) == expected
}

test "two piles side by side don't hide each other's number" {
  set_time_limit(120s)
  tab = open_game()
  for bead in dealt.web.beads() {
    drag_bead(tab, bead, Point { x: 400 + 12 * (bead % 2), y: 300 })
  }

  expect tab.texts(css(".mark")) == ["{shown_count(tab)}"]
}

test "the arrow keys move a bead, and finely with Shift" {
  (tab, start) = (open_game(), dealt.layout[0])
  tab.press_in(css("#bead-0"), "down")
  tab.press("shift+right")
  expect drawn_point(tab, 0) == Point { x: start.x + 1, y: start.y + 12 }
}

test "at the top of the forehead, Shift+Up never moves a bead down" {
  tab = open_game()
  drag_bead(tab, 0, Point { x: 400, y: 10 })
  for _ in 0..6 {
    before = drawn_point(tab, 0)
    tab.press_in(css("#bead-0"), "shift+up")
    expect drawn_point(tab, 0).y <= before.y
  }

  expect drawn_point(tab, 0) == Point { x: 400, y: 80 }
}

test "a second finger neither takes a bead nor drops the first one's" {
  (tab, first, second) = (open_game(), dealt.layout[0], dealt.layout[1])
  touch(tab, first)
  touch(tab, second, finger: 2)
  slide_to(tab, Point { x: 300, y: 250 }, finger: 2)
  tab.finger_up(finger: 2)
  expect drawn_layout(tab) == dealt.layout
  slide_to(tab, Point { x: 400, y: 300 })
  expect drawn_point(tab, 0) == Point { x: 400, y: 300 }
}

test "a finger that lost its bead to a new web neither moves nor drops the next one's" {
  set_time_limit(120s)
  (tab, first, second) = (open_game(), dealt.layout[0], dealt.layout[1])
  touch(tab, first)
  slide_to(tab, Point { x: 400, y: 300 })
  press_all_by_keys(tab, ["New web", "Undo"])
  left = drawn_layout(tab)
  slide_to(tab, Point { x: 420, y: 320 })
  touch(tab, second, finger: 2)
  slide_to(tab, Point { x: 440, y: 340 })
  tab.finger_up()
  expect drawn_layout(tab) == left
  slide_to(tab, Point { x: 300, y: 250 }, finger: 2)
  expect drawn_point(tab, 1) == Point { x: 300, y: 250 }
}

test "an interrupted touch puts its bead down" {
  (tab, start) = (open_game(), dealt.layout[0])
  touch(tab, start)
  tab.cancel_touch()
  drag_bead(tab, 1, Point { x: 400, y: 300 })
  expect drawn_point(tab, 0) == start and drawn_point(tab, 1) == Point { x: 400, y: 300 }
}

test "leaving the window puts a bead down" {
  tab = open_game()
  hold_bead_at(tab, 0, Point { x: 400, y: 300 })
  leave_window(tab)
  point_to(tab, Point { x: 450, y: 350 })
  expect drawn_point(tab, 0) == Point { x: 400, y: 300 }
}

test "on a phone, a bead ends up under the finger" {
  (tab, start) = (open_game(), dealt.layout[0])
  tab.resize(360, 720)
  touch(tab, start)
  slide_to(tab, Point { x: 400, y: 300 })
  tab.finger_up()
  expect drawn_point(tab, 0) == Point { x: 400, y: 300 }
}

test "the crossed threads and their marks are where a pencil and paper put them" {
  set_time_limit(120s)
  tab = open_game()
  arrange(tab, dealt.web.woven_layout)
  expect tab.count(css(".crossed")) == 3
  expect tab.count(css("#thread-0-2.crossed, #thread-4-6.crossed, #thread-6-7.crossed")) == 3

  // The thread from (284, 290) to (567, 357) crosses the others at (451.8, 329.7) and (439.5,
  // 326.8).
  expect tab.count(css(".mark[transform^='translate(451.'][transform*=' 329.']")) == 1
  expect tab.count(css(".mark[transform^='translate(439.'][transform*=' 326.']")) == 1
}
