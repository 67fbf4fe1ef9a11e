import test_tabs { BrowserTab, css, open_tab, wait }
import ./crossings { Thread }
import ./helpers/games { between, dealt }
import ./helpers/reading { snip_button }
import ./helpers/steps { arrange, open_game, press_all_by_keys, snip_by_keys }

with test_tabs

fn tab_to(tab: BrowserTab, button: Str) {
  for _ in 0..40 {
    if tab.is_focused(button) { return }
    tab.press("tab")
  }

  panic("Tab doesn't reach the button")
}

test "by the keys alone, each button that goes hands the focus to something sensible" {
  set_time_limit(120s)
  tab = open_tab("/?web=7")
  for (button, heir) in [
    ("Start untangling", css("#count")),
    ("Hint", "Another hint"),
    ("Another hint", css("section p")),
    ("Hide the hint", "Hint"),
    ("Change worries", css("h2", text: "What’s on your mind?")),
  ] {
    tab_to(tab, button)
    tab.press("enter")
    expect tab.is_focused(heir) and tab.is_visible(heir)
  }
}

type Screen =
  | form
  | game
  | scissors
  | first_hint
  | second_hint
  | hopeless_knot
  | hopeless_thread
  | good_snip
  | last_hint
  | new_web
  | farewell

fn open_screen(screen: Screen) -> BrowserTab {
  tab = if screen == :form { open_tab("/?web=7") } else { open_game() }
  tab.set_frame_rate(4)
  snipped: Thread? = match screen {
    :hopeless_knot | :hopeless_thread => between(4, 5)
    :good_snip | :last_hint | :new_web | :farewell => dealt.web.added_thread
    else => none
  }

  if snipped is some(thread) { snip_by_keys(tab, thread) }

  buttons: List<Text> = match screen {
    :form | :game | :farewell => []
    :scissors => ["Snip a thread"]
    :first_hint | :hopeless_knot | :good_snip => ["Hint"]
    :second_hint | :hopeless_thread | :last_hint => ["Hint", "Another hint"]
    :new_web => ["New web"]
  }

  press_all_by_keys(tab, buttons)
  if screen == :farewell { arrange(tab, dealt.web.woven_layout) }
  tab
}

// A field would bring up a phone's keyboard, and the whole page is no place in particular.
fn expect_focus_in_sight(tab: BrowserTab) {
  wait(1s)
  focused = css(":is(h2, p, button:enabled, .bead):focus")
  expect tab.count(focused) == 1 and tab.is_visible(focused)
}

test "after any button on any screen, something visible has the focus, and it isn't a field" {
  set_time_limit(120s)
  tab = open_screen(each(Screen.all))
  for _ in 0..=each(0..tab.count(css("button:enabled"))) {
    tab.press("tab")
    while tab.count(css("button:focus")) == 0 { tab.press("tab") }
  }

  tab.press("enter")
  expect_focus_in_sight(tab)
}

test "Escape on a thread hands the focus to the scissors' button" {
  tab = open_screen(:scissors)
  tab.press_in(snip_button(tab, dealt.web.added_thread), "escape")
  expect tab.is_focused("Snip a thread")
}

test "a game that's started by an arrow key leaves the focus on its bead" {
  tab = open_screen(:form)
  tab.press_in(css("#bead-0"), "down")
  expect tab.is_visible(css("#count")) and tab.is_focused(css("#bead-0"))
}

test "Undo keeps the focus in sight, even if it came from a field or a button that Undo takes away" {
  set_time_limit(120s)
  tab = open_screen(:first_hint)
  tab.press_in(css("#bead-0"), "down")
  press_all_by_keys(tab, ["Another hint", "New web", "Change worries"])
  origin = each("Worry 1", "Another hint", "Hide the hint")
  if origin != "Worry 1" { press_all_by_keys(tab, ["Start untangling", "Hint"]) }

  tab.focus(origin)
  if each(true, false) { tab.press_in("Undo", "enter") } else { tab.click("Undo") }
  expect_focus_in_sight(tab)
}
