import test_tabs { BrowserTab, css, open_tab, wait }
import ./geometry { Point }
import ./helpers/games { between, dealt, layout_of, one_snip_from_winning }
import ./helpers/reading {
  advice, clear_point, drawn_threads, expect_on_screen, golden_spot, golden_thread, lit_threads,
  named_bead, shown_count,
}
import ./helpers/steps {
  arrange, click_thread, drag_bead, open_game, point_to, press_all, snip, take_both_hints,
}

with test_tabs

// `stage_width` is how wide the picture was before short phones had a layout of their own.
table Phone | width: Int | height: Int | stage_width: F64 {
  small     | 375        | 553         | 342.8
  short     | 390        | 664         | 390.0
  narrow    | 360        | 720         | 360.0
  tall      | 412        | 790         | 412.0
  sideways  | 844        | 390         | 347.0
}

fn Phone.window(self) -> (Int, Int) { (@width, @height) }

fn open_on(phone: Phone) -> BrowserTab {
  tab = open_tab("/?web=7")
  tab.resize(phone.width, phone.height)
  tab.set_frame_rate(4)
  tab
}

fn expect_whole_game(tab: BrowserTab, phone: Phone, beads: Int = 12) {
  expect tab.bounding_box(css("#stage")).width >= phone.stage_width
  for (selector, count) in [
    (".bead", beads),
    (".lid", 2),
    (".mouth", 1),
    ("#count", 1),
    ("#advice", 1),
    (".tools button", 2),
    ("#take-back", 1),
  ] {
    expect_on_screen(tab, phone.window(), css(selector), count: count)
  }

  // The words don't lie over the face, and the page isn't scrolled.
  expect not tab.bounding_box(css(".panel")).overlaps(tab.bounding_box(css(".mouth")))
  expect tab.bounding_box(css("main")).y == 0.0
}

test "a short phone shows Start untangling, and then the whole game, without scrolling" {
  set_time_limit(120s)
  phone = each(Phone.all)
  tab = open_on(phone)
  expect_on_screen(tab, phone.window(), "Start untangling")
  tab.click("Everything")
  expect tab.bounding_box(css("main")).y == 0.0
  expect_on_screen(tab, phone.window(), "Start untangling")
  for bead in 0..12 {
    tab.paste(
      "Worry {bead + 1}",
      "Whether Mum and Dad will manage the move to the new flat, no.{bead}",
    )
  }

  tab.click("Start untangling")
  expect_whole_game(tab, phone)
  snip(tab, drawn_threads(tab)[0])
  expect_whole_game(tab, phone)
  for label in ["Hint", "Another hint"] {
    tab.click(label)
    expect_whole_game(tab, phone)
  }
}

test "the first screen shows Start untangling for every size of web, and it covers no field in use" {
  set_time_limit(120s)
  phone = each(Phone.all)
  tab = open_on(phone)
  for size in ["A lot", "A little", "Everything"] {
    tab.click(size)
    expect tab.bounding_box(css("main")).y == 0.0
    expect_on_screen(tab, phone.window(), "Start untangling")
  }

  tab.focus("Worry 1")
  for bead in 1..12 {
    tab.press("enter")
    tab.paste("Worry {bead + 1}", "W".repeat(60))
    field = css(".worry:focus-within")
    expect_on_screen(tab, phone.window(), field)
    for control in [css(".loads"), "Start untangling"] {
      expect not tab.bounding_box(field).overlaps(tab.bounding_box(control))
    }
  }
}

test "the whole game stays on the screen whatever the advice says, with the widest of worries" {
  set_time_limit(300s)
  phone = each(Phone.all)
  tab = open_on(phone)
  tab.click("Everything")
  worry = each("W", "😟").repeat(60)
  for bead in 0..12 { tab.paste("Worry {bead + 1}", worry) }
  for label in ["Start untangling", "Hint", "Another hint"] {
    tab.click(label)
    expect_whole_game(tab, phone)
  }

  golden = golden_thread(tab) else panic("no thread is golden")

  // A snip outside the knot is hopeless.
  press_all(tab, ["Hide the hint", "Hint"])
  lit = lit_threads(tab)
  wrong = drawn_threads(tab).last_where(thread => not lit.has(thread)) else panic("it's all knot")
  tab.click("Another hint")
  for thread in [wrong, golden] {
    tab.click("Snip a thread")
    point_to(tab, clear_point(tab, thread))
    expect_whole_game(tab, phone)
    click_thread(tab, thread)
    expect_whole_game(tab, phone)
    if thread == golden { tab.click("Another hint") }
    expect_whole_game(tab, phone)
    for label in [
      "Hide the hint", "Change worries", "Start untangling", "Hint", "Another hint", "Tie it back",
    ] {
      // The form scrolls, and the game has to come back from it unscrolled.
      if label == "Start untangling" { tab.focus("Worry 12") }
      tab.click(label)
      if label != "Change worries" { expect_whole_game(tab, phone) }
    }
  }
}

test "the offer to undo covers none of the panel" {
  tab = open_game()
  tab.resize(360, 720)
  drag_bead(tab, 0, Point { x: 400, y: 300 })
  tab.click("New web")
  wait(1s)
  expect not tab.bounding_box(css(".toast")).overlaps(tab.bounding_box(css(".panel")))
}

test "the offer to undo covers no bead of the new web" {
  set_time_limit(120s)
  tab = open_on(each(Phone.small, Phone.short))
  press_all(tab, ["Everything", "Start untangling"])
  tab.press_in(css("#bead-0"), "up")
  tab.click("New web")
  wait(1s)
  toast = tab.bounding_box(css(".toast"))
  expect not tab.bounding_boxes(css(".glass")).any(bead => bead.overlaps(toast))
}

test "Untangle another is on the screen and covers no words, whatever the worries" {
  set_time_limit(120s)
  (phone, worry) = each(
    (Phone.short, "Mum's scan results on Thursday"),
    (Phone.short, "😟".repeat(60)),
    (Phone.small, "W".repeat(60)),
    (Phone.small, "﷽".repeat(60)),
    (Phone.narrow, "😟".repeat(60)),
    (Phone.tall, "😟".repeat(60)),
    (Phone.sideways, "😟".repeat(60)),
  )
  (tab, added_thread) = (open_on(phone), dealt.web.added_thread)
  for bead in [added_thread.from, added_thread.to] { tab.paste("Worry {bead + 1}", worry) }
  tab.click("Start untangling")
  arrange(tab, dealt.web.woven_layout)
  snip(tab, added_thread)
  wait(3s)
  expect tab.bounding_box(css("main")).y == 0.0
  expect_on_screen(tab, phone.window(), "Untangle another")
  button = tab.bounding_box("Untangle another")
  expect not tab.bounding_boxes(css(".panel :is(h2, p)")).any(words => words.overlaps(button))
}

test "on the smallest phone, a game of long worries is helped from a hopeless snip to the end" {
  set_time_limit(300s)
  tab = open_on(:small)
  typed = List.filled_by(
    6,
    bead => "{bead + 1}. Whether Mum and Dad will manage the move to the new flat?",
  )
  for bead, worry in typed { tab.paste("Worry {bead + 1}", worry) }
  made_up = tab.texts(css(".label"))[6..]
  tab.click("Start untangling")
  snip(tab, between(4, 5))
  expect_in_sight_and_thickened(tab)
  for label in ["Hint", "Another hint", "Tie it back"] {
    tab.click(label)
    expect_in_sight_and_thickened(tab)
  }

  snip(tab, between(5, 8))
  expect advice(tab).starts_with("That was a good snip.")
  expect_in_sight_and_thickened(tab)
  tab.click("Another hint")
  while tab.count(css("#released")) == 0 {
    expect_in_sight_and_thickened(tab)
    drag_bead(tab, named_bead(tab), golden_spot(tab))
  }

  expect tab.bounding_box(css("main")).y == 0.0
  expect_on_screen(tab, Phone.small.window(), "Untangle another")
  tab.click("Untangle another")
  for bead, worry in typed {
    expect worry.size == 60 and tab.value("Worry {bead + 1}") == worry
  }

  for at, worry in made_up { expect tab.texts(css(".label"))[6 + at] != worry }
}

test "on the smallest phone, a slip and a snip are taken back, and the game is won" {
  set_time_limit(300s)
  tab = open_on(:small)
  tab.click("Start untangling")
  arrange(tab, layout_of(one_snip_from_winning))
  expect_count_in_sight(tab, 2)
  drag_bead(tab, 2, Point { x: 200, y: 200 })
  expect_count_in_sight(tab, 12)
  snip(tab, between(4, 6))
  expect_count_in_sight(tab, 10)
  for count in [12, 2] {
    tab.tap("Take back")
    expect_count_in_sight(tab, count)
    expect drawn_threads(tab) == dealt.web.threads
  }

  snip(tab, between(4, 6))
  expect tab.is_visible("All quiet.") and not tab.is_visible("Take back")
}

fn expect_count_in_sight(tab: BrowserTab, count: Int) {
  expect shown_count(tab) == count
  expect_whole_game(tab, :small, beads: 8)
}

test "Take back suits a thumb, and holds still and in sight under the longest advice" {
  set_time_limit(120s)
  phone = each(Phone.all)
  tab = open_on(phone)
  for bead in 0..8 { tab.paste("Worry {bead + 1}", "W".repeat(60)) }
  tab.click("Start untangling")
  button = tab.bounding_box("Take back")
  expect button.height >= 44.0 and not button.overlaps(tab.bounding_box(css("#count")))
  snip(tab, between(4, 5))
  take_both_hints(tab)
  expect tab.bounding_box("Take back") == button

  // This scrolls the page as far as it goes, which is to the nearest whole pixel.
  tab.scroll_by(css("#advice"), 0.0, 1000.0)
  wait(1s)
  page = tab.bounding_box(css("main"))
  expect (page.y + page.height).round() == F64(phone.height)
  expect_on_screen(tab, phone.window(), "Take back")

  // The picture's edge lies over the top of the panel, and mustn't take this press.
  tab.point_at("Take back", button.width / 2.0, 2.0)
  tab.pointer_down()
  tab.pointer_up()
  expect drawn_threads(tab) == dealt.web.threads
}

fn expect_in_sight_and_thickened(tab: BrowserTab) {
  tab.focus(css("#bead-0"))
  tab.press("tab")
  expect tab.count(css(".tugged[id$='-1'], .tugged[id^='thread-1-']"))
    == dealt.web.threads.count(thread => thread.holds(1))
  expect_whole_game(tab, :small, beads: 8)
}

test "the longest worries fit a phone either way up, and a whole game fits its screen" {
  (width, height) = each((360, 720), (844, 390))
  tab = open_tab("/?web=7")
  tab.resize(width, height)
  for label in ["Worry 1", "Worry 3"] { tab.paste(label, "m".repeat(60)) }
  expect not tab.overflows_horizontally(css(".panel"))
  press_all(tab, ["Start untangling", "Hint", "Another hint"])
  for target in [css("#stage"), css("section p"), "Snip a thread"] {
    expect_on_screen(tab, (width, height), target)
  }
}

test "a worry in capitals isn't cut off at a phone's edge" {
  tab = open_tab("/?web=7")
  tab.resize(360, 720)
  tab.type("Worry 4", "MOM AND DAD MOVING AWAY")
  wait(1s)
  expect_on_screen(tab, (360, 720), css(".label", text: "MOM AND DAD MOVING AWAY"))
}

test "every label is wholly on the screen, whatever its letters and wherever its bead" {
  set_time_limit(120s)
  (width, height) = each((360, 720), (844, 390))
  tab = open_tab("/?web=7")
  tab.resize(width, height)
  tab.set_frame_rate(4)
  letter = each("W", "m", "Ж", "越", "😟")
  for bead in 0..8 { tab.paste("Worry {bead + 1}", letter.repeat(24 - bead)) }
  for bead, x in [50, 750, 50, 750] { drag_bead(tab, bead, Point { x, y: 200 + 80 * bead }) }
  wait(1s)
  expect tab.texts(css(".label"))[0] == letter.repeat(24)
  expect_on_screen(tab, (width, height), css(".label"), count: 8)
}
