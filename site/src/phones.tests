import test_tabs { BrowserTab, css, open_tab, wait }
import ./helpers {
  clear_point, click_thread, drawn_threads, golden_thread, lit_threads, point_to, snip,
}

with test_tabs

// `stage_width` is how wide the picture was before short phones had a layout of their own.
table Phone | width: Int | height: Int | stage_width: F64 {
  small     | 375        | 553         | 342.8
  short     | 390        | 664         | 390.0
  narrow    | 360        | 720         | 360.0
  tall      | 412        | 790         | 412.0
  sideways  | 844        | 390         | 347.0
}

fn open_on(phone: Phone) -> BrowserTab {
  tab = open_tab("/?web=7")
  tab.resize(phone.width, phone.height)
  tab.set_frame_rate(4)
  tab
}

fn expect_on_screen(tab: BrowserTab, phone: Phone, target: Str, count: Int = 1) {
  boxes = tab.bounding_boxes(target)
  expect boxes.size == count
  for box in boxes {
    expect box.x >= 0.0 and box.x + box.width <= F64(phone.width)
    expect box.y >= 0.0 and box.y + box.height <= F64(phone.height)
  }
}

fn expect_whole_game(tab: BrowserTab, phone: Phone) {
  expect tab.bounding_box(css("#stage")).width >= phone.stage_width
  for (selector, count) in [
    (".bead", 12), (".lid", 2), (".mouth", 1), ("#count", 1), ("#advice", 1), (".tools button", 2),
  ] {
    expect_on_screen(tab, phone, css(selector), count: count)
  }

  // The words don't lie over the face, and the page isn't scrolled.
  expect not tab.bounding_box(css(".panel")).overlaps(tab.bounding_box(css(".mouth")))
  expect tab.bounding_box(css("main")).y == 0.0
}

test "a short phone shows Start untangling, and then the whole game, without scrolling" {
  set_time_limit(120s)
  phone = each(Phone.all)
  tab = open_on(phone)
  expect_on_screen(tab, phone, "Start untangling")
  tab.click("Everything")
  expect tab.bounding_box(css("main")).y == 0.0
  expect_on_screen(tab, phone, "Start untangling")
  for bead in 0..12 {
    tab.paste(
      "Worry {bead + 1}",
      "Whether Mum and Dad will manage the move to the new flat, no.{bead}",
    )
  }

  tab.click("Start untangling")
  expect_whole_game(tab, phone)
  snip(tab, drawn_threads(tab)[0])
  expect_whole_game(tab, phone)
  for label in ["Hint", "Another hint"] {
    tab.click(label)
    expect_whole_game(tab, phone)
  }
}

test "the first screen shows Start untangling for every size of web, and it covers no field in use" {
  set_time_limit(120s)
  phone = each(Phone.all)
  tab = open_on(phone)
  for size in ["A lot", "A little", "Everything"] {
    tab.click(size)
    expect tab.bounding_box(css("main")).y == 0.0
    expect_on_screen(tab, phone, "Start untangling")
  }

  tab.focus("Worry 1")
  for bead in 1..12 {
    tab.press("enter")
    tab.paste("Worry {bead + 1}", "W".repeat(60))
    field = css(".worry:focus-within")
    expect_on_screen(tab, phone, field)
    for control in [css(".loads"), "Start untangling"] {
      expect not tab.bounding_box(field).overlaps(tab.bounding_box(control))
    }
  }
}

test "the whole game stays on the screen whatever the advice says, with the widest of worries" {
  set_time_limit(300s)
  phone = each(Phone.all)
  tab = open_on(phone)
  tab.click("Everything")
  worry = each("W", "😟").repeat(60)
  for bead in 0..12 { tab.paste("Worry {bead + 1}", worry) }
  for label in ["Start untangling", "Hint", "Another hint"] {
    tab.click(label)
    expect_whole_game(tab, phone)
  }

  culprit = golden_thread(tab) else panic("no thread is golden")

  // A snip outside the knot is hopeless.
  for label in ["Hide the hint", "Hint"] { tab.click(label) }
  lit = lit_threads(tab)
  wrong = drawn_threads(tab).last_where(thread => not lit.has(thread)) else panic("it's all knot")
  tab.click("Another hint")
  for thread in [wrong, culprit] {
    tab.click("Snip a thread")
    point_to(tab, clear_point(tab, thread))
    expect_whole_game(tab, phone)
    click_thread(tab, thread)
    expect_whole_game(tab, phone)
    if thread == culprit { tab.click("Another hint") }
    expect_whole_game(tab, phone)
    for label in [
      "Hide the hint", "Change worries", "Start untangling", "Hint", "Another hint", "Tie it back",
    ] {
      // The form scrolls, and the game has to come back from it unscrolled.
      if label == "Start untangling" { tab.focus("Worry 12") }
      tab.click(label)
      if label != "Change worries" { expect_whole_game(tab, phone) }
    }
  }
}

test "the offer to undo covers no bead of the new web" {
  set_time_limit(120s)
  tab = open_on(each(Phone.small, Phone.short))
  for label in ["Everything", "Start untangling"] { tab.click(label) }
  tab.press_in(css("#bead-0"), "up")
  tab.click("New web")
  wait(1s)
  toast = tab.bounding_box(css(".toast"))
  expect not tab.bounding_boxes(css(".glass")).any(bead => bead.overlaps(toast))
}
