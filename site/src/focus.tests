import test_tabs { BrowserTab, css, open_tab }

with test_tabs

fn tab_to(tab: BrowserTab, button: Str) {
  for _ in 0..40 {
    if tab.is_focused(button) { return }
    tab.press("tab")
  }

  panic("Tab doesn't reach the button")
}

test "by the keys alone, each button that goes hands the focus to something sensible" {
  set_time_limit(120s)
  tab = open_tab("/?web=7")
  for (button, heir) in [
    ("Start untangling", css("#count")),
    ("Hint", "Another hint"),
    ("Another hint", css("section p")),
    ("Hide the hint", "Hint"),
    ("Change worries", css("h2", text: "What’s on your mind?")),
  ] {
    tab_to(tab, button)
    tab.press("enter")
    expect tab.is_focused(heir) and tab.is_visible(heir)
  }
}
