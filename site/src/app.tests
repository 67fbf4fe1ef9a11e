import test_tabs { css, open_tab }
import ./deal { deal }
import ./helpers/games { dealt }
import ./helpers/reading { drawn_layout, golden_thread, shown_count }
import ./helpers/steps { follow_spots, open_game, snip, take_both_hints }

with test_tabs

test "the page draws the web that was dealt" {
  tab = open_tab("/?web=7")
  expect tab.count(css(".bead")) == 8 and tab.count(css(".thread")) == dealt.web.threads.size
  for thread in dealt.web.threads {
    (from, to) = (dealt.layout[thread.from], dealt.layout[thread.to])
    expect tab.attribute(css("#thread-{thread.from}-{thread.to}"), "d")
      == "M{from.x} {from.y}L{to.x} {to.y}"
  }
}

test "any address opens with a web, and a number always opens the same one" {
  query = each("0", "-1", "9223372036854775807", "-9223372036854775808", "9".repeat(30), "", "moon")
  tab = open_tab("/?web={query}")
  expect tab.count(css(".bead")) == 8 and tab.count(css(".mark")) > 0
  if query.to_int() is some(seed) { expect drawn_layout(tab) == deal(8, seed).layout }
}

test "the example in README.md plays as it's shown" {
  set_time_limit(120s)
  tab = open_game()
  expect shown_count(tab) == 37
  take_both_hints(tab)
  snip(tab, golden_thread(tab) else panic("no thread is golden"))
  expect shown_count(tab) == 30
  tab.click("Another hint")
  expect follow_spots(tab).size == 4 and tab.is_visible("All quiet.")
}

test "random use never breaks the page" {
  set_time_limit(120s)
  tab = open_tab("/")
  tab.set_frame_rate(4)
  tab.run_random_steps(60)
}

test "on a laptop, the first screen needs no scrolling" {
  expect open_tab("/").bounding_box(css("main")).height <= 800.0
}
