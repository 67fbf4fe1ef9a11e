// These play the two larger webs, knowing no more about them than the page shows.
import test_tabs { BrowserTab, css, open_tab, wait }
import ./crossings { find_crossings }
import ./geometry { Point }
import ./helpers/reading {
  drawn_beads, drawn_layout, drawn_point, drawn_threads, ends_of, expect_true_count, golden_thread,
  lit_threads, shown_count,
}
import ./helpers/steps {
  drag_bead, follow_spots, slide_to, snip, snip_by_keys, take_both_hints, touch,
}
import ./knot_search { find_knot }
import ./web { without }

with test_tabs

table Larger | label: Str   | bead_count: Int {
  ten        | "A lot"      | 10
  twelve     | "Everything" | 12
}

fn open_larger(size: Larger) -> BrowserTab {
  tab = open_tab("/")
  tab.set_frame_rate(4)
  tab.click(size.label)
  tab.type("Worry {size.bead_count}", "the last straw")
  tab.click("Start untangling")
  expect drawn_beads(tab).size == size.bead_count
  expect tab.texts(css(".label")).last() == "the last straw"
  tab
}

test "every bead can be dragged into a heap, and the count is true all the way" {
  set_time_limit(120s)
  tab = open_larger(each(Larger.all))
  expect_true_count(tab)
  for bead in drawn_beads(tab) {
    drag_bead(tab, bead, Point { x: 400, y: 300 })
    expect drawn_point(tab, bead) == Point { x: 400, y: 300 }
    expect_true_count(tab)
  }

  threads = drawn_threads(tab).size
  expect shown_count(tab) == threads * (threads - 1) / 2
}

test "every bead follows the keys and a finger" {
  set_time_limit(120s)
  tab = open_larger(each(Larger.all))
  for bead in drawn_beads(tab) {
    start = drawn_point(tab, bead)
    tab.press_in(css("#bead-{bead}"), "up")
    expect drawn_point(tab, bead) == Point { x: start.x, y: start.y - 12 }
    touch(tab, Point { x: start.x, y: start.y - 12 })
    slide_to(tab, Point { x: 400, y: 300 })
    tab.finger_up()
    expect drawn_point(tab, bead) == Point { x: 400, y: 300 }
  }
}

test "every thread can be snipped and tied back, and no bead moves" {
  set_time_limit(120s)
  tab = open_larger(each(Larger.all))
  (threads, layout) = (drawn_threads(tab), drawn_layout(tab))
  for thread in threads {
    snip_by_keys(tab, thread, key: "space")
    expect drawn_threads(tab) == without(threads, thread)
    expect_true_count(tab)
    tab.click("Tie it back")
  }

  expect drawn_threads(tab) == threads and drawn_layout(tab) == layout
}

test "following the hints wins, and the next web is as large" {
  set_time_limit(120s)
  size = each(Larger.all)
  tab = open_larger(size)
  tab.click("Hint")
  threads = drawn_threads(tab)
  lit = lit_threads(tab)
  expect lit.size < threads.size and find_knot(lit, size.bead_count)?.is_in(lit) == true

  tab.click("Another hint")
  golden = golden_thread(tab) else panic("no thread is golden")
  ends = ends_of(tab, golden)
  snip(tab, golden)
  expect drawn_threads(tab) == without(threads, golden)

  tab.click("Another hint")
  expect follow_spots(tab).size < size.bead_count
  expect find_crossings(without(threads, golden), drawn_layout(tab)).is_empty()
  wait(7s)
  expect tab.is_visible("You let go of the thread between {ends}.")
  expect tab.count(css(".star")) == size.bead_count
  expect tab.count(css(".brow-line")) == threads.size - 1

  for label in ["Untangle another", "Start untangling", "New web"] {
    tab.click(label)
    expect drawn_beads(tab).size == size.bead_count
  }
}

test "the spots take twelve beads out of a pile, and no two overlap" {
  set_time_limit(120s)
  tab = open_larger(:twelve)
  take_both_hints(tab)
  snip(tab, golden_thread(tab) else panic("no thread is golden"))
  tab.click("Hide the hint")
  for bead in drawn_beads(tab) { drag_bead(tab, bead, Point { x: 400, y: 300 }) }
  take_both_hints(tab)

  // One bead can stay where the pile was. Each of the others is checked to be clear of them all.
  expect follow_spots(tab).size == 11
}
