import test_tabs { BrowserTab, TabStorageArea, css, open_tab }
import ./geometry { Point }
import ./helpers/games { dealt }
import ./helpers/reading { drawn_threads }
import ./helpers/steps { arrange, drag_bead, open_game, press_all, snip, snip_by_keys }

with test_tabs

fn asks_at_reload(tab: BrowserTab) -> Bool {
  earlier = tab.browser_messages().size
  tab.reload()
  tab.browser_messages()[earlier..] == ["Leave site?"]
}

test "a reload asks nothing until a worry is typed, a bead is dragged or a thread is snipped" {
  set_time_limit(120s)
  tab = open_tab("/?web=7")
  expect not asks_at_reload(tab)
  tab.click("Start untangling")
  expect not asks_at_reload(tab)

  tab.type("Worry 1", "a secret")
  expect asks_at_reload(tab) and tab.value("Worry 1") == ""
  for area in TabStorageArea.all { expect tab.stored_keys(area).is_empty() }

  drag_bead(tab, 0, Point { x: 400, y: 300 })
  expect asks_at_reload(tab)
  tab.click("Start untangling")
  snip(tab, dealt.web.threads[3])
  expect asks_at_reload(tab)

  // A press that leaves a bead where it was isn't a move.
  drag_bead(tab, 0, dealt.layout[0])
  expect not asks_at_reload(tab)
}

test "the browser still asks once every move has been taken back" {
  tab = open_game()
  tab.press_in(css("#bead-0"), "down")
  if each(false, true) {
    tab.press_in(css("#bead-2"), "down")
    tab.press_in(css("#bead-0"), "up")
    tab.press_in(css("#bead-2"), "up")
    press_all(tab, ["New web", "Undo"])
  }

  while tab.is_enabled("Take back") { tab.click("Take back") }
  expect asks_at_reload(tab)
}

test "a typed worry is no reason to ask while the moon is asleep, but is once it wakes" {
  set_time_limit(120s)
  tab = open_tab("/?web=7")
  tab.type("Worry 1", "a secret")
  arrange(tab, dealt.web.woven_layout)
  snip(tab, dealt.web.added_thread)
  expect tab.is_visible("All quiet.")
  is_awake = each(false, true)
  if is_awake { tab.click("Untangle another") }
  expect asks_at_reload(tab) == is_awake
}

test "a typed worry that a smaller web has no bead for is kept, and is still a reason to ask" {
  tab = open_tab("/?web=7")
  tab.click("Everything")
  tab.type("Worry 12", "the move")
  tab.click("A little")
  if each(true, false) {
    expect asks_at_reload(tab)
  } else {
    tab.click("Everything")
    expect tab.value("Worry 12") == "the move" and tab.texts(css(".label"))[11] == "the move"
  }
}

type Step =
  | write
  | blank
  | nudge_and_back
  | snip_and_tie_back
  | take_scissors
  | hint
  | new_web
  | undo

test "after any two steps, the browser asks just if a worry is typed or this web was played" {
  set_time_limit(120s)
  tab = open_game()
  tab.set_frame_rate(4)
  var is_typed = false, has_played = false
  for step in [each(Step.all), each(Step.all)] {
    match step {
      :write | :blank => {
        tab.click("Change worries")
        tab.type("Worry 8", if step == :write { "x" } else { " " })
        tab.click("Start untangling")
        is_typed = step == :write
      }
      :nudge_and_back => {
        for key in ["shift+up", "shift+down"] { tab.press_in(css("#bead-0"), key) }
        has_played = true
      }
      :snip_and_tie_back => {
        snip_by_keys(tab, drawn_threads(tab)[0])
        tab.click("Tie it back")
        has_played = true
      }
      :take_scissors => press_all(tab, ["Snip a thread", "Not yet"])
      :hint => press_all(tab, ["Hint", "Hide the hint"])
      :new_web => {
        tab.click("New web")
        has_played = false
      }
      :undo => {
        tab.press_in(css("#bead-0"), "shift+up")
        press_all(tab, ["New web", "Undo"])
        has_played = true
      }
    }
  }

  expect asks_at_reload(tab) == (is_typed or has_played)
}
