// A finger here slides across the screen, and not across the picture, which might move under it.
import test_tabs { BoundingBox, BrowserTab, css, open_tab, wait }
import ./geometry { Point }
import ./helpers { between, dealt, drawn_layout, drawn_spot, drawn_threads, shown_count, stage }
import ./position { Position }
import ./web { without }

with test_tabs

fn open_scrolled(width: Int, height: Int, buttons: [Text]) -> BrowserTab {
  tab = open_tab("/?web=7")
  tab.resize(width, height)
  tab.set_frame_rate(4)
  for button in buttons { tab.click(button) }
  tab.scroll_by(css(".panel"), 0.0, 1000.0)
  wait(1s)
  expect tab.bounding_box(css("main")).y < 0.0
  tab
}

fn whole_page() -> Text { css("main") }

// The place on the page that's now where this point of the picture was on the screen. A step that
// was aimed at the picture itself would first scroll it into view.
fn on_page(tab: BrowserTab, picture: BoundingBox, at: Point) -> Position {
  (page, scale) = (tab.bounding_box(whole_page()), picture.width / 800.0)
  Position { x: picture.x + F64(at.x) * scale - page.x, y: picture.y + F64(at.y) * scale - page.y }
}

fn touch(tab: BrowserTab, at: Point) {
  place = on_page(tab, tab.bounding_box(stage()), at)
  tab.finger_down(whole_page(), place.x, place.y)
}

// Puts a finger on the picture, slides it to the right, and lifts it.
fn slide(tab: BrowserTab, from: Point, pixels: F64) {
  picture = tab.bounding_box(stage())
  touch(tab, from)
  for slid in [1.0, pixels] {
    start = on_page(tab, picture, from)
    tab.finger_move(whole_page(), start.x + slid, start.y)
    wait(1s)
    expect tab.bounding_box(stage()) == picture
  }

  tab.finger_up()
  wait(1s)
}

test "a drag from the end of a scrolled form follows the finger, and starts the game" {
  set_time_limit(120s)
  (width, height, x) = each((390, 664, 541.0), (375, 553, 547.0))
  buttons: List<Text> = if each(false, true) { ["Start untangling", "Change worries"] } else { [] }
  tab = open_scrolled(width, height, buttons)
  slide(tab, Point { x: 500, y: 450 }, 20.0)
  expect Position.of(drawn_spot(tab, 6)).distance_to(Position { x, y: 450.0 }) <= 2.0
  for target in [css("#count"), "Take back"] {
    box = tab.bounding_box(target)
    expect box.y >= 0.0 and box.y + box.height <= F64(height)
  }

  tab.tap("Take back")
  expect drawn_layout(tab) == dealt.layout and tab.is_disabled("Take back")
}

// The hint is longer than the question that replaces it only once it takes a fourth line, which in
// a narrow font needs the narrower window. test/larger_text.py does the same on larger phones.
test "on a scrolled page, a finger that slips cuts the thread that it pressed" {
  set_time_limit(120s)
  tab = open_scrolled(each(320, 280), 454, ["Start untangling", "Hint", "Snip a thread"])
  slide(tab, Point { x: 398, y: 343 }, 1.0)
  expect drawn_threads(tab) == without(dealt.web.threads, between(4, 6)) and shown_count(tab) == 31
}
