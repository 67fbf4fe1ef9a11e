// These read back what the page shows, and change nothing.
import test_tabs { BrowserTab, css }
import ../crossings { Bead, Layout, Thread, beads, find_crossings }
import ../geometry { Point }
import ../position { Position }
import ../web { without }
import ./games { dealt }

pub fn stage() -> Text { css("#stage") }

pub fn thread_target(thread: Thread) -> Text { css("#thread-{thread.from}-{thread.to}") }

pub fn drawn_point(tab: BrowserTab, bead: Bead) -> Point {
  transform = tab.attribute(css("#bead-{bead}"), "transform") else panic("the bead has no place")
  numbers = transform
    .replace("translate(", "")
    .replace(")", "")
    .words()
    .list()
    .filter_map(word => word.to_int())
  Point { x: numbers[0], y: numbers[1] }
}

pub fn drawn_beads(tab: BrowserTab) -> List<Bead> { beads(tab.count(css(".bead"))) }

pub fn drawn_layout(tab: BrowserTab) -> Layout {
  var layout = dealt.layout
  for bead in drawn_beads(tab) { layout[bead] = drawn_point(tab, bead) }
  layout
}

pub fn drawn_threads(tab: BrowserTab) -> List<Thread> {
  all = drawn_beads(tab)
  pairs = all.flat_map(from => all[from + 1..].map(to => Thread { from, to }))
  pairs.filter(thread => tab.count(thread_target(thread)) == 1)
}

pub fn thick_threads(tab: BrowserTab) -> List<Thread> {
  drawn_threads(tab)
    .filter(thread => tab.attribute(thread_target(thread), "class")?.contains("tugged") == true)
}

// The point of a thread that's farthest from all the others, and isn't under a bead.
pub fn clear_point(tab: BrowserTab, thread: Thread) -> Point {
  middles = drawn_beads(tab).map(bead => Position.of(drawn_point(tab, bead)))
  others = without(drawn_threads(tab), thread)
  var best = middles[thread.from], most_room = 0.0
  for step in 1..20 {
    place = middles[thread.from].toward(middles[thread.to], F64(step) / 20.0)
    if middles.any(bead => bead.distance_to(place) < 30.0) { continue }
    var room = 99.0
    for other in others {
      room = min(room, place.distance_to_segment(middles[other.from], middles[other.to]))
    }

    if room > most_room { (best, most_room) = (place, room) }
  }

  best.rounded()
}

pub fn ends_of(tab: BrowserTab, thread: Thread) -> Text {
  names = tab.texts(css(".label"))
  "“{names[thread.from]}” and “{names[thread.to]}”"
}

// A thread's button, which the keys reach while the scissors are out.
pub fn snip_button(tab: BrowserTab, thread: Thread) -> Text {
  "Snip between {ends_of(tab, thread)}"
}

pub fn shown_count(tab: BrowserTab) -> Int {
  tab.texts(css("#count"))[0].cut(' ').0.to_int() else panic("the count isn't a number")
}

pub fn advice(tab: BrowserTab) -> Text { tab.texts(css("#advice"))[0] }

// The threads that the first hint leaves unfaded.
pub fn lit_threads(tab: BrowserTab) -> List<Thread> {
  drawn_threads(tab).filter(
    thread => tab.attribute(thread_target(thread), "class")?.contains("outside-knot") == false
  )
}

pub fn golden_thread(tab: BrowserTab) -> Thread? {
  if tab.count(css(".golden-thread")) == 0 { return none }
  line = tab.attribute(css(".golden-thread"), "d")
  drawn_threads(tab).first_where(thread => tab.attribute(thread_target(thread), "d") == line)
}

pub fn golden_spot(tab: BrowserTab) -> Point {
  Point { x: number(tab, ".golden-spot", "cx"), y: number(tab, ".golden-spot", "cy") }
}

fn number(tab: BrowserTab, selector: Str, name: Str) -> Int {
  tab.attribute(css(selector), name)?.to_int() else panic("that isn't a number")
}

pub fn named_bead(tab: BrowserTab) -> Bead {
  words = advice(tab)
  named = tab.texts(css(".label")).find_where(name => words == "Carry “{name}” to the golden spot.")
  Bead(named else panic("the advice names no bead"))
}

// The threads, their colors, the figure and the marks all have to agree with where the beads are.
pub fn expect_true_count(tab: BrowserTab) {
  (threads, layout) = (drawn_threads(tab), drawn_layout(tab))
  found = find_crossings(threads, layout)
  expect tab.count(css(".thread")) == threads.size
  for thread in threads {
    (from, to) = (layout[thread.from], layout[thread.to])
    expect tab.attribute(thread_target(thread), "d") == "M{from.x} {from.y}L{to.x} {to.y}"
    expect tab.attribute(thread_target(thread), "class")?.contains("crossed")
      == found.any(pair => pair.first == thread or pair.second == thread)
  }

  numbered = tab.texts(css(".mark text")).filter_map(text => text.to_int())
  expect shown_count(tab) == found.size
  expect tab.count(css(".mark")) - numbered.size + numbered.sum() == found.size
}

// `window` is the width and the height that the tab was given.
pub fn expect_on_screen(tab: BrowserTab, window: (Int, Int), target: Str, count: Int = 1) {
  boxes = tab.bounding_boxes(target)
  expect boxes.size == count
  for box in boxes {
    expect box.x >= 0.0 and box.x + box.width <= F64(window.0)
    expect box.y >= 0.0 and box.y + box.height <= F64(window.1)
  }
}

pub fn expect_as_dealt(tab: BrowserTab) {
  expect drawn_layout(tab) == dealt.layout and drawn_threads(tab) == dealt.web.threads
  expect tab.is_disabled("Take back")
}
