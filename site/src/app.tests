import test_tabs { css, open_tab, wait }
import ./deal { deal }
import ./geometry { Point }
import ./helpers/games { dealt }
import ./helpers/reading { drawn_layout, expect_on_screen }
import ./helpers/steps { drag_bead, press_all }

with test_tabs

test "the page draws the web that was dealt" {
  tab = open_tab("/?web=7")
  expect tab.count(css(".bead")) == 8 and tab.count(css(".thread")) == dealt.web.threads.size
  for thread in dealt.web.threads {
    (from, to) = (dealt.layout[thread.from], dealt.layout[thread.to])
    expect tab.attribute(css("#thread-{thread.from}-{thread.to}"), "d")
      == "M{from.x} {from.y}L{to.x} {to.y}"
  }
}

test "any address opens with a web, and a number always opens the same one" {
  query = each("0", "-1", "9223372036854775807", "-9223372036854775808", "9".repeat(30), "", "moon")
  tab = open_tab("/?web={query}")
  expect tab.count(css(".bead")) == 8 and tab.count(css(".mark")) > 0
  if query.to_int() is some(seed) { expect drawn_layout(tab) == deal(8, seed).layout }
}

test "the longest worries fit a phone either way up, and a whole game fits its screen" {
  (width, height) = each((360, 720), (844, 390))
  tab = open_tab("/?web=7")
  tab.resize(width, height)
  for label in ["Worry 1", "Worry 3"] { tab.paste(label, "m".repeat(60)) }
  expect not tab.overflows_horizontally(css(".panel"))
  press_all(tab, ["Start untangling", "Hint", "Another hint"])
  for target in [css("#stage"), css("section p"), "Snip a thread"] {
    expect_on_screen(tab, (width, height), target)
  }
}

test "a worry in capitals isn't cut off at a phone's edge" {
  tab = open_tab("/?web=7")
  tab.resize(360, 720)
  tab.type("Worry 4", "MOM AND DAD MOVING AWAY")
  wait(1s)
  expect_on_screen(tab, (360, 720), css(".label", text: "MOM AND DAD MOVING AWAY"))
}

test "every label is wholly on the screen, whatever its letters and wherever its bead" {
  set_time_limit(120s)
  (width, height) = each((360, 720), (844, 390))
  tab = open_tab("/?web=7")
  tab.resize(width, height)
  tab.set_frame_rate(4)
  letter = each("W", "m", "Ж", "越", "😟")
  for bead in 0..8 { tab.paste("Worry {bead + 1}", letter.repeat(24 - bead)) }
  for bead, x in [50, 750, 50, 750] { drag_bead(tab, bead, Point { x, y: 200 + 80 * bead }) }
  wait(1s)
  expect tab.texts(css(".label"))[0] == letter.repeat(24)
  expect_on_screen(tab, (width, height), css(".label"), count: 8)
}

test "random use never breaks the page" {
  set_time_limit(120s)
  tab = open_tab("/")
  tab.set_frame_rate(4)
  tab.run_random_steps(60)
}

test "on a laptop, the first screen needs no scrolling" {
  expect open_tab("/").bounding_box(css("main")).height <= 800.0
}
