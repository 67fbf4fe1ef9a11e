import test_tabs { css }
import ./geometry { Point }
import ./helpers/games { between, dealt }
import ./helpers/reading {
  clear_point, drawn_layout, drawn_point, drawn_threads, ends_of, expect_true_count, shown_count,
  snip_button,
}
import ./helpers/steps {
  click_at, click_thread, drag_bead, drag_from, leave_window, open_game, point_to,
  press_all_by_keys, slide_to, snip, touch,
}
import ./web { without }

with test_tabs

const threads = dealt.web.threads

test "the scissors cut the thread that they name, and no second one" {
  tab = open_game()
  click_thread(tab, threads[3])
  expect drawn_threads(tab) == threads

  tab.click("Snip a thread")
  point_to(tab, clear_point(tab, threads[3]))
  expect tab.is_visible("Snip between {ends_of(tab, threads[3])}?")
  click_thread(tab, threads[3])
  click_thread(tab, threads[9])
  expect drawn_threads(tab) == without(threads, threads[3]) and tab.count(css(".loose-end")) == 2
  expect_true_count(tab)
}

test "a thread can be tied back, and another cut in its place" {
  tab = open_game()
  snip(tab, threads[3])
  tab.click("Tie it back")
  expect drawn_threads(tab) == threads and tab.count(css(".loose-end")) == 0
  snip(tab, threads[9])
  expect drawn_threads(tab) == without(threads, threads[9])
}

test "the scissors can be put away, even in the middle of a cut" {
  tab = open_game()
  tab.click("Snip a thread")
  tab.click("Not yet")
  click_thread(tab, threads[3])
  tab.click("Snip a thread")
  point_to(tab, clear_point(tab, threads[3]))
  tab.pointer_down()
  tab.press("escape")
  tab.pointer_up()
  expect drawn_threads(tab) == threads and tab.is_visible("Snip a thread")
}

test "a miss, a drag and an interrupted touch cut nothing, but a tap does" {
  tab = open_game()
  tab.click("Snip a thread")
  click_at(tab, Point { x: 400, y: 700 })
  drag_bead(tab, 0, clear_point(tab, threads[9]))
  aim = clear_point(tab, threads[12])
  touch(tab, aim)
  tab.cancel_touch()
  expect drawn_threads(tab) == threads

  touch(tab, aim)
  tab.finger_up()
  expect drawn_threads(tab) == without(threads, threads[12])
}

test "with the scissors out, a press takes a bead from 21 units away, and not from 23" {
  set_time_limit(120s)
  (pressed, ends_at) = each((108, 109), (106, 129))
  tab = open_game()
  tab.click("Snip a thread")
  drag_from(tab, Point { x: 324, y: pressed }, Point { x: 324, y: pressed - 20 })
  expect drawn_point(tab, 0) == Point { x: 324, y: ends_at }
  expect drawn_layout(tab)[1..] == dealt.layout[1..]
  expect drawn_threads(tab) == threads and tab.is_visible("Not yet")
}

test "the scissors reach a thread from 25 units away, and not from 27" {
  set_time_limit(120s)
  tab = open_game()
  drag_bead(tab, 7, Point { x: 277, y: 450 })
  tab.click("Snip a thread")
  click_at(tab, Point { x: 388, y: 477 })
  expect drawn_threads(tab) == threads and tab.is_visible("Not yet")
  click_at(tab, Point { x: 388, y: 475 })
  expect drawn_threads(tab) == without(threads, between(7, 8)) and shown_count(tab) == 37
}

test "a second finger neither cuts nor spoils the first one's aim" {
  set_time_limit(120s)
  tab = open_game()
  tab.click("Snip a thread")
  aim = clear_point(tab, threads[3])
  stray = each(clear_point(tab, threads[12]), Point { x: 400, y: 700 }, dealt.layout[7])
  touch(tab, aim)
  touch(tab, stray, finger: 2)
  slide_to(tab, Point { x: stray.x + 2, y: stray.y }, finger: 2)
  for finger in each([1, 2], [2, 1]) { tab.finger_up(finger: finger) }
  expect drawn_threads(tab) == without(threads, threads[3]) and drawn_layout(tab) == dealt.layout
}

test "a thumb that rests on the face doesn't stop a finger from snipping" {
  tab = open_game()
  tab.click("Snip a thread")
  aim = clear_point(tab, threads[3])
  touch(tab, Point { x: 400, y: 700 })
  touch(tab, aim, finger: 2)
  slide_to(tab, Point { x: 440, y: 700 })
  tab.finger_up(finger: 2)
  expect drawn_threads(tab) == without(threads, threads[3])
}

test "a finger that was down before the scissors came out cuts nothing as it lifts" {
  tab = open_game()
  rest = clear_point(tab, threads[3])
  touch(tab, rest)
  tab.press_in("Snip a thread", "enter")
  tab.finger_up()
  expect drawn_threads(tab) == threads
}

test "leaving the window in the middle of a cut calls it off" {
  tab = open_game()
  tab.click("Snip a thread")
  point_to(tab, clear_point(tab, threads[3]))
  tab.pointer_down()
  leave_window(tab)
  tab.pointer_up()
  expect drawn_threads(tab) == threads
}

// Each of these ends with the scissors out. They're done by the keys, while a pointer is down.
table Interruption | buttons: List<Text> {
  put_away         | ["Not yet", "Snip a thread"]
  new_worries      | ["Change worries", "Start untangling", "Snip a thread"]
  new_web          | ["New web", "Snip a thread"]
}

test "a press only cuts if the same scissors have been out all through it" {
  set_time_limit(120s)
  tab = open_game()
  tab.click("Snip a thread")
  point_to(tab, clear_point(tab, threads[3]))
  tab.pointer_down()
  press_all_by_keys(tab, each(Interruption.all).buttons)
  whole = drawn_threads(tab)
  point_to(tab, clear_point(tab, whole[3]))
  tab.pointer_up()
  expect drawn_threads(tab) == whole

  click_thread(tab, whole[3])
  expect drawn_threads(tab) == without(whole, whole[3])
}

test "a finger can slide from one thread to another before it cuts" {
  tab = open_game()
  tab.click("Snip a thread")
  (first, second) = (clear_point(tab, threads[3]), clear_point(tab, threads[12]))
  touch(tab, first)
  slide_to(tab, second)
  tab.finger_up()
  expect drawn_threads(tab) == without(threads, threads[12])
}

test "a thread can be snipped from the keyboard, or by a screen reader's click" {
  tab = open_game()
  tab.press_in("Snip a thread", "enter")
  button = snip_button(tab, threads[5])
  if each(true, false) { tab.press_in(button, "enter") } else { tab.fire_event(button, "click") }
  expect drawn_threads(tab) == without(threads, threads[5])
  expect tab.is_focused(css("#bead-{threads[5].from}"))
}

test "a parked mouse doesn't name one thread while the keys are on another" {
  tab = open_game()
  tab.click("Snip a thread")
  point_to(tab, clear_point(tab, threads[3]))
  tab.focus(snip_button(tab, threads[5]))
  expect not tab.is_visible(css("section p", text: "Snip between {ends_of(tab, threads[3])}?"))
}

test "only the thread that the keys would cut is lit, until the mouse moves again" {
  tab = open_game()
  tab.click("Snip a thread")
  point_to(tab, clear_point(tab, threads[3]))
  tab.focus("Change worries")
  for thread in threads {
    tab.press("tab")
    expect tab.count(css(".aimed, .aim:focus")) == 1
    expect tab.is_focused(snip_button(tab, thread))
  }

  click_thread(tab, threads[9])
  expect drawn_threads(tab) == without(threads, threads[9])
}

test "keys that only pass by a thread don't cut it" {
  tab = open_game()
  tab.click("Snip a thread")
  tab.press_in(snip_button(tab, threads[5]), each("tab", "escape", "down"))
  expect drawn_threads(tab) == threads
}

test "changing the worries keeps the game, and a new web gives the snip back" {
  tab = open_game()
  snip(tab, threads[3])
  tab.click("Change worries")
  tab.type("Worry 1", "the move")
  tab.click("Start untangling")
  expect drawn_threads(tab) == without(threads, threads[3])
  tab.click("New web")
  expect tab.is_visible("Snip a thread") and drawn_layout(tab) != dealt.layout
  expect tab.texts(css(".label"))[0] == "the move"
}
