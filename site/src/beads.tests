import test_tabs { BrowserTab, css }
import ./geometry { Point }
import ./helpers { carry_bead, dealt, drag_bead, drawn_spot, open_game, snip }

with test_tabs

table Arrow | x: Int | y: Int {
  left      | -1     | 0
  up        | 0      | -1
  right     | 1      | 0
  down      | 0      | 1
}

// Returns how far the bead went the way that the arrow points.
fn press_arrow(tab: BrowserTab, arrow: Arrow, is_fine: Bool) -> Int {
  before = drawn_spot(tab, 0)
  tab.press_in(css("#bead-0"), if is_fine { "shift+{arrow.name}" } else { arrow.name })
  after = drawn_spot(tab, 0)
  (after.x - before.x) * arrow.x + (after.y - before.y) * arrow.y
}

test "no arrow moves a bead the opposite way, anywhere round the forehead's edge" {
  set_time_limit(300s)
  tab = open_game()
  tab.set_frame_rate(4)
  for (x, y) in [(10, 600), (10, 420), (100, 100), (380, 10), (400, 10), (700, 100), (790, 420)] {
    for arrow in Arrow.all {
      drag_bead(tab, 0, Point { x, y })
      for is_fine in [true, true, true, false] { expect press_arrow(tab, arrow, is_fine) >= 0 }
    }
  }
}

test "nor does a hinted place pull it back, even while the pointer holds another bead" {
  set_time_limit(120s)
  (tab, place) = (open_game(), dealt.web.solution[0])
  snip(tab, dealt.web.culprit)
  drag_bead(tab, 0, Point { x: place.x + 5, y: place.y + 5 })
  for label in ["Hint", "Another hint", "Another hint"] { tab.click(label) }
  if each(false, true) { carry_bead(tab, 1, Point { x: 400, y: 300 }) }
  for arrow in Arrow.all.reversed() {
    for is_fine in [true, false] { expect press_arrow(tab, arrow, is_fine) >= 0 }
  }
}
