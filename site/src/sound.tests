import test_tabs { css, wait }
import ./helpers/games { dealt }
import ./helpers/steps { arrange, open_game, snip }

test "the chimes start off, and a game can be won with them on" with test_tabs {
  set_time_limit(120s)
  tab = open_game()
  tab.set_frame_rate(4)
  expect tab.attribute("Chimes", "aria-pressed") == "false"
  tab.click("Chimes")
  expect tab.attribute("Chimes", "aria-pressed") == "true"
  arrange(tab, dealt.web.woven_layout)
  wait(1s)
  snip(tab, dealt.web.added_thread)
  wait(5s)
  expect tab.is_visible(css("#released"))
}
