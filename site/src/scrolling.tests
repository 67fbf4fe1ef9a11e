// A finger here slides across the screen, and not across the picture, which might move under it.
import test_tabs { BoundingBox, BrowserTab, css, open_tab, wait }
import ./geometry { Point }
import ./helpers/games { between, dealt, there }
import ./helpers/reading {
  drawn_beads, drawn_layout, drawn_point, drawn_threads, expect_on_screen, shown_count, stage,
}
import ./helpers/steps { arrange, leave_window, open_game, press_all, snip }
import ./position { Position }
import ./web { without }

with test_tabs

fn open_scrolled(width: Int, height: Int, buttons: [Text], pixels: F64 = 1000.0) -> BrowserTab {
  tab = open_tab("/?web=7")
  tab.resize(width, height)
  tab.set_frame_rate(4)
  press_all(tab, buttons)
  tab.scroll_by(css(".panel"), 0.0, pixels)
  wait(1s)
  expect tab.bounding_box(css("main")).y < 0.0
  tab
}

fn whole_page() -> Text { css("main") }

// The place on the page that's now where this point of the picture was on the screen. A step that
// was aimed at the picture itself would first scroll it into view.
fn on_page(tab: BrowserTab, picture: BoundingBox, at: Point) -> Position {
  (page, scale) = (tab.bounding_box(whole_page()), picture.width / 800.0)
  Position { x: picture.x + F64(at.x) * scale - page.x, y: picture.y + F64(at.y) * scale - page.y }
}

fn touch_screen(tab: BrowserTab, at: Point, finger: Int = 1) {
  place = on_page(tab, tab.bounding_box(stage()), at)
  tab.finger_down(whole_page(), place.x, place.y, finger: finger)
}

// Puts a finger on the picture, slides it to the right, and lifts it.
fn slide(tab: BrowserTab, from: Point, pixels: F64) {
  picture = tab.bounding_box(stage())
  touch_screen(tab, from)
  for slid in [1.0, pixels] {
    start = on_page(tab, picture, from)
    tab.finger_move(whole_page(), start.x + slid, start.y)
    wait(1s)
    expect tab.bounding_box(stage()) == picture
  }

  tab.finger_up()
  wait(1s)
}

test "a drag from the end of a scrolled form follows the finger, and starts the game" {
  set_time_limit(120s)
  (width, height, x) = each((390, 664, 541.0), (375, 553, 547.0))
  buttons: List<Text> = if each(false, true) { ["Start untangling", "Change worries"] } else { [] }
  tab = open_scrolled(width, height, buttons)
  slide(tab, Point { x: 500, y: 450 }, 20.0)
  expect Position.of(drawn_point(tab, 6)).distance_to(Position { x, y: 450.0 }) <= 2.0
  for target in [css("#count"), "Take back"] { expect_on_screen(tab, (width, height), target) }

  tab.tap("Take back")
  expect drawn_layout(tab) == dealt.layout and tab.is_disabled("Take back")
}

// The hint is longer than the question that replaces it only once it takes a fourth line, which in
// a narrow font needs the narrower window. test/larger_text.py does the same on larger phones.
test "on a scrolled page, a finger that slips cuts the thread that it pressed" {
  set_time_limit(120s)
  tab = open_scrolled(each(320, 280), 454, ["Start untangling", "Hint", "Snip a thread"])
  slide(tab, Point { x: 398, y: 343 }, 1.0)
  expect drawn_threads(tab) == without(dealt.web.threads, between(4, 6)) and shown_count(tab) == 31
}

table Screen | buttons: List<Text> {
  form       | ["Everything"]
  scissors   | ["Start untangling", "Hint", "Snip a thread"]
}

// All that can scroll the page, or change its length.
type Upset = wander | wheel_up | end_key | focus_moves | buttons | turn_phone

fn move_to(tab: BrowserTab, at: Point, is_finger: Bool) {
  to = on_page(tab, tab.bounding_box(stage()), at)
  if is_finger {
    tab.finger_move(whole_page(), to.x, to.y)
  } else {
    tab.point_at(whole_page(), to.x, to.y)
  }
}

fn upset(tab: BrowserTab, by: Upset, is_finger: Bool) {
  match by {
    :wander => for y in [700, 420] { move_to(tab, Point { x: 400, y }, is_finger) }
    :wheel_up => tab.scroll_by(whole_page(), 0.0, -1000.0)
    :end_key => tab.press("end")
    :focus_moves => for target in [css("#bead-0"), "Chimes"] { tab.focus(target) }
    :buttons => for button in [
      "Start untangling", "Hide the hint", "Hint", "New web", "Change worries",
    ] {
      if tab.is_visible(button) { tab.press_in(button, "enter") }
    }
    :turn_phone => tab.resize(664, 390)
  }
}

test "whatever is pressed and whatever happens meanwhile, the picture holds still until the lift" {
  set_time_limit(120s)
  (width, height) = each((320, 454), (844, 340))
  tab = open_scrolled(width, height, each(Screen.all).buttons, pixels: 120.0)
  picture = tab.bounding_box(stage())
  lowest = drawn_beads(tab).map(bead => drawn_point(tab, bead)).max_by(point => point.y)
  at = each(lowest else panic("there are no beads"), Point { x: 400, y: 600 })
  is_finger = each(true, false)
  if is_finger {
    touch_screen(tab, at)
  } else {
    move_to(tab, at, false)
    tab.pointer_down()
  }

  for by in Upset.all {
    upset(tab, by, is_finger)
    wait(1s)
    expect (by, tab.bounding_box(stage())) == (by, picture)
  }
}

type Ending = lifted | canceled | window_left

test "the picture holds still for the last of two fingers, and then scrolls with the page again" {
  set_time_limit(120s)
  tab = open_scrolled(390, 664, [])
  picture = tab.bounding_box(stage())
  touch_screen(tab, Point { x: 500, y: 450 })
  touch_screen(tab, Point { x: 400, y: 600 }, finger: 2)
  move_to(tab, Point { x: 400, y: 300 }, true)
  (first, last) = each((1, 2), (2, 1))
  tab.finger_up(finger: first)
  wait(1s)
  expect tab.bounding_box(stage()) == picture
  match each(Ending.all) {
    :lifted => tab.finger_up(finger: last)
    :canceled => tab.cancel_touch()
    :window_left => leave_window(tab)
  }

  // The game is shorter than the form, so there's nowhere left to scroll.
  wait(1s)
  expect tab.bounding_box(css("main")).y == 0.0
  expect tab.bounding_box(stage()) == tab.bounding_box(css(".picture"))
}

test "once the moon is asleep, a swipe on the picture scrolls the page" {
  set_time_limit(120s)
  tab = open_game()
  tab.set_frame_rate(4)
  arrange(tab, dealt.web.woven_layout)
  snip(tab, dealt.web.added_thread)
  tab.resize(320, 400)
  touch_screen(tab, Point { x: 400, y: 600 })
  move_to(tab, Point { x: 400, y: 300 }, true)
  tab.finger_up()
  wait(1s)
  expect tab.bounding_box(whole_page()).y < 0.0
  expect tab.bounding_box(stage()) == tab.bounding_box(css(".picture"))
}
