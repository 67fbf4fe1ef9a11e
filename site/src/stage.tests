// These measure the marks as the browser draws them.
import test_tabs { BrowserTab, css, open_tab }
import ./crossings { find_crossings }
import ./helpers/games { touching_place }
import ./helpers/reading { drawn_layout, drawn_threads, expect_true_count, shown_count, stage }
import ./helpers/steps { press_all }

with test_tabs

// In the stage's coordinates.
data Measured { middle: Position, half_width: F64 }

fn measure(tab: BrowserTab, selector: Str) -> List<Measured> {
  frame = tab.bounding_box(stage())
  scale = 800.0 / frame.width
  tab.bounding_boxes(css(selector)).map(box => Measured {
    middle: Position {
      x: (box.x + box.width / 2.0 - frame.x) * scale,
      y: (box.y + box.height / 2.0 - frame.y) * scale,
    },
    half_width: box.width / 2.0 * scale,
  })
}

fn expect_true_marks(tab: BrowserTab) {
  expect_true_count(tab)
  (layout, circles) = (drawn_layout(tab), measure(tab, ".mark circle"))
  places = find_crossings(drawn_threads(tab), layout).map(pair => touching_place(pair, layout))
  bare = places.filter(
    place => circles.all(circle => circle.middle.distance_to(place) > circle.half_width)
  )
  expect bare == []

  for at, number in measure(tab, ".mark text") {
    others = measure(tab, ".mark:not(:nth-child({at + 1} of :has(text))) circle")
    expect others.all(other => other.middle.distance_to(number.middle) - other.half_width >= 10.0)
  }
}

test "all 38 crossings of web 9 lie under a mark, and no number is covered" {
  tab = open_tab("/?web=9")
  tab.click("Start untangling")
  expect shown_count(tab) == 38 and tab.count(css(".mark text")) > 0
  expect_true_marks(tab)
}

test "in the largest webs, every crossing lies under a mark, on a laptop or a phone" {
  set_time_limit(120s)
  window = each((1280, 800), (375, 553))
  tab = open_tab("/")
  tab.set_frame_rate(4)
  tab.resize(window.0, window.1)
  press_all(tab, ["Everything", "Start untangling"])
  for _ in 0..3 {
    expect_true_marks(tab)
    tab.click("New web")
  }
}
