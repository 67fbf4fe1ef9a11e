import test_server { TestRequest, TestResponse, text_response }
import test_tabs { BrowserTab, TabStorageArea, css, open_tab, wait }
import ./helpers/games { dealt }
import ./helpers/reading { clear_point }
import ./helpers/steps { arrange, click_thread, point_to, press_all, snip }

// This hears every request that the page makes, whichever site it's for.
type Eavesdropper { heard: List<Text> = [] }

Eavesdropper is Server {
  fn handle(edit self, request: TestRequest) -> TestResponse? {
    @heard.push("{request.method} {request.path} {request.body}")
    text_response(200, "")
  }
}

// The wait gives a save that's put off time to happen.
fn expect_nothing_saved(tab: BrowserTab, address: Str = "/?web=7") {
  wait(1m)
  for area in TabStorageArea.all { expect tab.stored_keys(area).is_empty() }
  expect tab.address() == address and tab.title() == "Let One Worry Go"
  expect tab.copied() is none and tab.downloads().is_empty()
}

test "nothing is saved or sent, from the first worry to closing the tab"
    with test_tabs, Server = Eavesdropper {} {
  set_time_limit(120s)
  tab = open_tab("/?web=7")
  tab.set_frame_rate(4)
  for bead in dealt.web.beads() { tab.type("Worry {bead + 1}", "secret {bead}") }
  expect_nothing_saved(tab)
  for label in [
    "Start untangling", "Chimes", "Hint", "Another hint", "Change worries", "Start untangling",
  ] {
    tab.click(label)
    expect_nothing_saved(tab)
  }

  snip(tab, dealt.web.threads[3])
  expect_nothing_saved(tab)
  tab.click("Tie it back")
  arrange(tab, dealt.web.woven_layout)
  expect_nothing_saved(tab)
  snip(tab, dealt.web.added_thread)
  expect_nothing_saved(tab)
  expect tab.has_text(css("#released"), "secret")
  for label in ["Untangle another", "Everything", "Start untangling", "New web"] {
    tab.click(label)
    expect_nothing_saved(tab)
  }

  tab.hide()
  expect_nothing_saved(tab)
  tab.show()
  expect tab.screen().contains("secret")
  tab.reload()
  expect not tab.screen().contains("secret") and tab.value("Worry 1") == ""
  expect_nothing_saved(tab)

  tab.visit("/")
  tab.type("Worry 1", "secret")
  tab.click("Start untangling")
  expect_nothing_saved(tab, address: "/")
  tab.close()
  expect Server.heard == []
}

test "the browser is asked not to remember any worry, or to check its spelling" with test_tabs {
  tab = open_tab("/")
  tab.click("Everything")
  expect tab.count(css("input")) == 12
  expect tab.count(css("input[autocomplete='off'][spellcheck='false']")) == 12
}

test "the farewell's worries are marked as not to be translated, and its own words aren't"
    with test_tabs {
  set_time_limit(120s)
  tab = open_tab("/?web=7")
  for bead, worry in ["Mum's scan results on Thursday", "money", "money"] {
    tab.paste("Worry {bead + 1}", worry)
  }

  arrange(tab, dealt.web.woven_layout)
  snip(tab, dealt.web.added_thread)
  expect tab.texts(css(".panel [translate='no']"))
    == ["“Mum's scan results on Thursday”", "“money (2)”"]
  expect tab.is_visible("All quiet.") and tab.count(css("[translate='no'] h2")) == 0
}

// `translate` means nothing on an SVG element, which follows the HTML round it.
const marked = "[translate='no']:not(svg, svg *)"

fn secrets_in(tab: BrowserTab, selector: Str) -> Int {
  tab.texts(css(selector)).sum(text => text.split_text("secret").list().size - 1)
}

fn expect_just_worries_marked(tab: BrowserTab) {
  expect secrets_in(tab, "body") > 0 and secrets_in(tab, "body") == secrets_in(tab, marked)
  for name in ["aria-label", "aria-description", "title", "alt", "data-tip"] {
    expect tab.count(css("[{name}*='secret']"))
      == tab.count(css("{marked}[{name}*='secret'], {marked} [{name}*='secret']"))
  }

  expect tab.count(css("input")) == tab.count(css("input{marked}"))

  // The page's own words are left to be translated.
  expect tab.texts(css(".panel {marked}:not(input)"))
    .all(text => text == "“secret”" or (text.starts_with("“secret (") and text.ends_with(")”")))
  own_label = "[aria-label]:not([aria-label^='secret'])"
  expect tab.count(css("{marked}{own_label}, {marked} {own_label}")) == 0
}

test "wherever a worry appears, it's marked as not to be translated" with test_tabs {
  set_time_limit(300s)
  tab = open_tab("/?web=7")
  tab.set_frame_rate(4)
  for bead in dealt.web.beads() { tab.paste("Worry {bead + 1}", "secret") }
  expect_just_worries_marked(tab)
  press_all(tab, ["Start untangling", "Snip a thread"])
  point_to(tab, clear_point(tab, dealt.web.threads[3]))
  expect secrets_in(tab, "[role='status']") == 2
  expect tab.count(css("[hidden] {marked}")) == 2 * dealt.web.threads.size
  expect_just_worries_marked(tab)
  click_thread(tab, dealt.web.threads[3])
  expect_just_worries_marked(tab)
  for label in ["Hint", "Another hint", "Tie it back"] {
    tab.click(label)
    expect_just_worries_marked(tab)
  }

  snip(tab, dealt.web.added_thread)
  tab.click("Another hint")
  expect secrets_in(tab, "[role='status']") == 1
  expect_just_worries_marked(tab)
  arrange(tab, dealt.web.woven_layout)
  expect secrets_in(tab, "#released") == 2
  expect_just_worries_marked(tab)
}
