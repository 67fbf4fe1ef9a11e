import test_tabs { BrowserTab, css, open_tab }
import ./helpers { drawn_threads, snip }

with test_tabs

// `stage_width` is how wide the picture was before short phones had a layout of their own.
table Phone | width: Int | height: Int | stage_width: F64 {
  small     | 375        | 553         | 342.8
  short     | 390        | 664         | 390.0
}

fn open_on(phone: Phone) -> BrowserTab {
  tab = open_tab("/?web=7")
  tab.resize(phone.width, phone.height)
  tab.set_frame_rate(4)
  tab
}

fn expect_on_screen(tab: BrowserTab, phone: Phone, target: Str, count: Int = 1) {
  boxes = tab.bounding_boxes(target)
  expect boxes.size == count
  for box in boxes {
    expect box.x >= 0.0 and box.x + box.width <= F64(phone.width)
    expect box.y >= 0.0 and box.y + box.height <= F64(phone.height)
  }
}

fn expect_whole_game(tab: BrowserTab, phone: Phone) {
  expect tab.bounding_box(css("#stage")).width >= phone.stage_width
  for (selector, count) in [
    (".bead", 12), (".lid", 2), (".mouth", 1), ("#count", 1), ("#advice", 1), (".tools button", 2),
  ] {
    expect_on_screen(tab, phone, css(selector), count: count)
  }

  // The words don't lie over the face, and the page isn't scrolled.
  mouth = tab.bounding_box(css(".mouth"))
  expect tab.bounding_box(css(".panel")).y >= mouth.y + mouth.height
  expect tab.bounding_box(css("main")).y == 0.0
}

test "a short phone shows Start untangling, and then the whole game, without scrolling" {
  set_time_limit(120s)
  phone = each(Phone.all)
  tab = open_on(phone)
  expect_on_screen(tab, phone, "Start untangling")
  tab.click("Everything")
  expect tab.bounding_box(css("main")).y == 0.0
  expect_on_screen(tab, phone, "Start untangling")
  for bead in 0..12 {
    tab.paste(
      "Worry {bead + 1}",
      "Whether Mum and Dad will manage the move to the new flat, no.{bead}",
    )
  }

  tab.click("Start untangling")
  expect_whole_game(tab, phone)
  snip(tab, drawn_threads(tab)[0])
  expect_whole_game(tab, phone)
  for label in ["Hint", "Another hint"] {
    tab.click(label)
    expect_whole_game(tab, phone)
  }
}
