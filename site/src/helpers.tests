// These read the web back from what the page has drawn, and play it by the pointer.
import test_tabs { BrowserTab, css, open_tab }
import ./crossings { Bead, Crossing, Layout, Thread, beads, find_crossings }
import ./deal { deal }
import ./game { Game }
import ./geometry { Point }
import ./position { Position }
import ./web { without }

pub const dealt = deal(8, 7)

// The ticket's arrangement A, in which both crossings are on one thread.
pub const arrangement_a: List<(Int, Int)> = [
  (80, 440), (380, 280), (620, 460), (540, 340), (560, 140), (400, 340), (440, 380), (500, 100),
]

// The ticket's case 5, which one carry wins once 1–3 is cut.
pub const one_from_winning: List<(Int, Int)> = [
  (516, 290), (300, 460), (233, 357), (116, 444), (315, 147), (514, 435), (351, 345), (453, 150),
]

pub fn layout_of(places: [(Int, Int)]) -> Layout {
  var layout = dealt.layout
  for bead, (x, y) in places { layout[bead] = Point { x, y } }
  layout
}

// The form and the ticket number the beads from 1.
pub fn between(first: Int, second: Int) -> Thread { Thread.between(first - 1, second - 1) }

pub fn played(game: Game, snipped: Thread?, layout: Layout) -> Game {
  var moved = game
  if snipped is some(thread) { moved.snip(thread) }
  for bead in game.web.beads() { moved.move(bead, layout[bead]) }
  moved
}

// Wins a game that has no thread cut yet.
pub fn solved(game: Game) -> Game { played(game, game.web.added_thread, game.web.woven_layout) }

pub fn stage() -> Text { css("#stage") }

pub fn open_game() -> BrowserTab {
  tab = open_tab("/?web=7")
  tab.click("Start untangling")
  tab
}

pub fn thread_target(thread: Thread) -> Text { css("#thread-{thread.from}-{thread.to}") }

pub fn drawn_point(tab: BrowserTab, bead: Bead) -> Point {
  transform = tab.attribute(css("#bead-{bead}"), "transform") else panic("the bead has no place")
  numbers = transform
    .replace("translate(", "")
    .replace(")", "")
    .words()
    .list()
    .filter_map(word => word.to_int())
  Point { x: numbers[0], y: numbers[1] }
}

pub fn drawn_beads(tab: BrowserTab) -> List<Bead> { beads(tab.count(css(".bead"))) }

pub fn drawn_layout(tab: BrowserTab) -> Layout {
  var layout = dealt.layout
  for bead in drawn_beads(tab) { layout[bead] = drawn_point(tab, bead) }
  layout
}

pub fn drawn_threads(tab: BrowserTab) -> List<Thread> {
  all = drawn_beads(tab)
  pairs = all.flat_map(from => all[from + 1..].map(to => Thread { from, to }))
  pairs.filter(thread => tab.count(thread_target(thread)) == 1)
}

pub fn number(tab: BrowserTab, selector: Str, name: Str) -> Int {
  tab.attribute(css(selector), name)?.to_int() else panic("that isn't a number")
}

pub fn shown_count(tab: BrowserTab) -> Int {
  tab.texts(css("#count"))[0].cut(' ').0.to_int() else panic("the count isn't a number")
}

// The threads, their colors, the figure and the marks all have to agree with where the beads are.
pub fn expect_true_count(tab: BrowserTab) {
  (threads, layout) = (drawn_threads(tab), drawn_layout(tab))
  found = find_crossings(threads, layout)
  expect tab.count(css(".thread")) == threads.size
  for thread in threads {
    (from, to) = (layout[thread.from], layout[thread.to])
    expect tab.attribute(thread_target(thread), "d") == "M{from.x} {from.y}L{to.x} {to.y}"
    expect tab.attribute(thread_target(thread), "class")?.contains("crossed")
      == found.any(pair => pair.first == thread or pair.second == thread)
  }

  numbered = tab.texts(css(".mark text")).filter_map(text => text.to_int())
  expect shown_count(tab) == found.size
  expect tab.count(css(".mark")) - numbered.size + numbered.sum() == found.size
}

// Works out where two threads touch, without the page's own code for that. Where they run along
// each other, it's the first bead that lies on the other's thread.
pub fn touching_place(pair: Crossing, layout: Layout) -> Position {
  (one, other) = (pair.first, pair.second)
  middles = layout.map(point => Position.of(point))
  for (bead, under) in [(one.from, other), (one.to, other), (other.from, one), (other.to, one)] {
    gap = middles[bead].distance_to_segment(middles[under.from], middles[under.to])
    if gap < 0.000001 and not under.holds(bead) { return middles[bead] }
  }

  (a, b, c, d) = (middles[one.from], middles[one.to], middles[other.from], middles[other.to])
  (first, second) = (a.x * b.y - a.y * b.x, c.x * d.y - c.y * d.x)
  whole = (a.x - b.x) * (c.y - d.y) - (a.y - b.y) * (c.x - d.x)
  Position {
    x: (first * (c.x - d.x) - second * (a.x - b.x)) / whole,
    y: (first * (c.y - d.y) - second * (a.y - b.y)) / whole,
  }
}

pub fn point_to(tab: BrowserTab, to: Point) { tab.point_at(stage(), F64(to.x), F64(to.y)) }

pub fn carry_bead(tab: BrowserTab, bead: Bead, to: Point) {
  point_to(tab, drawn_point(tab, bead))
  tab.pointer_down()
  point_to(tab, to)
}

pub fn drag_bead(tab: BrowserTab, bead: Bead, to: Point) {
  carry_bead(tab, bead, to)
  tab.pointer_up()
}

pub fn drag_from(tab: BrowserTab, from: Point, to: Point) {
  point_to(tab, from)
  tab.pointer_down()
  point_to(tab, to)
  tab.pointer_up()
}

// The point of a thread that's farthest from all the others, and isn't under a bead.
pub fn clear_point(tab: BrowserTab, thread: Thread) -> Point {
  middles = drawn_beads(tab).map(bead => Position.of(drawn_point(tab, bead)))
  others = without(drawn_threads(tab), thread)
  var best = middles[thread.from], most_room = 0.0
  for step in 1..20 {
    place = middles[thread.from].toward(middles[thread.to], F64(step) / 20.0)
    if middles.any(bead => bead.distance_to(place) < 30.0) { continue }
    var room = 99.0
    for other in others {
      room = min(room, place.distance_to_segment(middles[other.from], middles[other.to]))
    }

    if room > most_room { (best, most_room) = (place, room) }
  }

  best.rounded()
}

pub fn click_at(tab: BrowserTab, at: Point) {
  point_to(tab, at)
  tab.pointer_down()
  tab.pointer_up()
}

pub fn click_thread(tab: BrowserTab, thread: Thread) { click_at(tab, clear_point(tab, thread)) }

pub fn snip(tab: BrowserTab, thread: Thread) {
  tab.click("Snip a thread")
  click_thread(tab, thread)
}

pub fn ends_of(tab: BrowserTab, thread: Thread) -> Text {
  names = tab.texts(css(".label"))
  "“{names[thread.from]}” and “{names[thread.to]}”"
}

pub fn arrange(tab: BrowserTab, layout: Layout) {
  for bead in drawn_beads(tab) { drag_bead(tab, bead, layout[bead]) }
}

pub fn advice(tab: BrowserTab) -> Text { tab.texts(css("#advice"))[0] }

pub fn take_both_hints(tab: BrowserTab) {
  for label in ["Hint", "Another hint"] { tab.click(label) }
}

pub fn golden_thread(tab: BrowserTab) -> Thread? {
  if tab.count(css(".golden-thread")) == 0 { return none }
  line = tab.attribute(css(".golden-thread"), "d")
  drawn_threads(tab).first_where(thread => tab.attribute(thread_target(thread), "d") == line)
}

// The threads that the first hint leaves unfaded.
pub fn lit_threads(tab: BrowserTab) -> List<Thread> {
  drawn_threads(tab).filter(
    thread => tab.attribute(thread_target(thread), "class")?.contains("outside-knot") == false
  )
}

pub fn golden_spot(tab: BrowserTab) -> Point {
  Point { x: number(tab, ".golden-spot", "cx"), y: number(tab, ".golden-spot", "cy") }
}

pub fn named_bead(tab: BrowserTab) -> Bead {
  words = advice(tab)
  named = tab.texts(css(".label")).find_where(name => words == "Carry “{name}” to the golden spot.")
  Bead(named else panic("the advice names no bead"))
}

// Plays to the end with an unsteady hand, and returns the beads that were carried.
pub fn follow_spots(tab: BrowserTab) -> List<Bead> {
  var carried = List<Bead>()
  while tab.count(css("#released")) == 0 {
    (bead, spot) = (named_bead(tab), golden_spot(tab))
    expect not carried.has(bead)
    drag_bead(tab, bead, Point { x: spot.x + 12, y: spot.y - 9 })
    expect drawn_point(tab, bead) == spot
    carried.push(bead)
  }

  middles = drawn_beads(tab).map(bead => Position.of(drawn_point(tab, bead)))
  for bead in carried {
    expect middles.count(other => other.distance_to(middles[bead]) < 36.0) == 1
  }

  carried
}

pub fn thick_threads(tab: BrowserTab) -> List<Thread> {
  drawn_threads(tab)
    .filter(thread => tab.attribute(thread_target(thread), "class")?.contains("tugged") == true)
}
