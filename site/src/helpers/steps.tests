// These drive the page as a player would.
import test_tabs { BrowserTab, css, open_tab }
import ../crossings { Bead, Layout, Thread }
import ../geometry { Point }
import ../position { Position }
import ../web { without }
import ./games { dealt }
import ./reading {
  clear_point, drawn_beads, drawn_point, drawn_threads, expect_true_count, golden_spot, named_bead,
  shown_count, snip_button, stage,
}

pub fn open_game() -> BrowserTab {
  tab = open_tab("/?web=7")
  tab.click("Start untangling")
  tab
}

pub fn press_all(tab: BrowserTab, buttons: [Text]) {
  for button in buttons { tab.click(button) }
}

// This leaves the pointer alone, so it can be done in the middle of a press.
pub fn press_all_by_keys(tab: BrowserTab, buttons: [Text]) {
  for button in buttons { tab.press_in(button, "enter") }
}

pub fn take_both_hints(tab: BrowserTab) { press_all(tab, ["Hint", "Another hint"]) }

pub fn point_to(tab: BrowserTab, to: Point) { tab.point_at(stage(), F64(to.x), F64(to.y)) }

pub fn click_at(tab: BrowserTab, at: Point) {
  point_to(tab, at)
  tab.pointer_down()
  tab.pointer_up()
}

// This leaves the mouse's button down.
pub fn hold_bead_at(tab: BrowserTab, bead: Bead, to: Point) {
  point_to(tab, drawn_point(tab, bead))
  tab.pointer_down()
  point_to(tab, to)
}

pub fn drag_bead(tab: BrowserTab, bead: Bead, to: Point) {
  hold_bead_at(tab, bead, to)
  tab.pointer_up()
}

pub fn drag_from(tab: BrowserTab, from: Point, to: Point) {
  point_to(tab, from)
  tab.pointer_down()
  point_to(tab, to)
  tab.pointer_up()
}

pub fn arrange(tab: BrowserTab, layout: Layout) {
  for bead in drawn_beads(tab) { drag_bead(tab, bead, layout[bead]) }
}

pub fn touch(tab: BrowserTab, at: Point, finger: Int = 1) {
  tab.finger_down(stage(), F64(at.x), F64(at.y), finger: finger)
}

pub fn slide_to(tab: BrowserTab, to: Point, finger: Int = 1) {
  tab.finger_move(stage(), F64(to.x), F64(to.y), finger: finger)
}

// Goes to another window, and comes back.
pub fn leave_window(tab: BrowserTab) {
  tab.hide()
  tab.show()
}

pub fn click_thread(tab: BrowserTab, thread: Thread) { click_at(tab, clear_point(tab, thread)) }

pub fn snip(tab: BrowserTab, thread: Thread) {
  tab.click("Snip a thread")
  click_thread(tab, thread)
}

pub fn snip_by_keys(tab: BrowserTab, thread: Thread, key: Str = "enter") {
  tab.click("Snip a thread")
  tab.press_in(snip_button(tab, thread), key)
}

// Plays to the end with an unsteady hand, and returns the beads that were carried.
pub fn follow_spots(tab: BrowserTab) -> List<Bead> {
  var carried = List<Bead>()
  while tab.count(css("#released")) == 0 {
    (bead, spot) = (named_bead(tab), golden_spot(tab))
    expect not carried.has(bead)
    drag_bead(tab, bead, Point { x: spot.x + 12, y: spot.y - 9 })
    expect drawn_point(tab, bead) == spot
    carried.push(bead)
  }

  middles = drawn_beads(tab).map(bead => Position.of(drawn_point(tab, bead)))
  for bead in carried {
    expect middles.count(other => other.distance_to(middles[bead]) < 36.0) == 1
  }

  carried
}

// Presses the button on the web that was dealt, and expects this count and this thread cut.
pub fn take_back(tab: BrowserTab, crossings: Int, cut: Thread? = none) {
  tab.click("Take back")
  expect shown_count(tab) == crossings and drawn_threads(tab) == without(dealt.web.threads, cut)
  expect tab.is_visible(if cut is none { "Snip a thread" } else { "Tie it back" })
  expect_true_count(tab)
}
