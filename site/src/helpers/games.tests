// Plain games and layouts, which need no page.
import ../crossings { Crossing, Layout, Thread }
import ../deal { deal }
import ../game { Game }
import ../geometry { Point }
import ../position { Position }

// This is the game that /?web=7 opens with.
pub const dealt = deal(8, 7)

// This leaves that game two crossings, and both are on 4–6.
pub const one_snip_from_winning: List<(Int, Int)> = [
  (80, 440), (380, 280), (620, 460), (540, 340), (560, 140), (400, 340), (440, 380), (500, 100),
]

// With 1–3 cut, this leaves five crossings, which carrying the second bead clears.
pub const one_carry_from_winning: List<(Int, Int)> = [
  (516, 290), (300, 460), (233, 357), (116, 444), (315, 147), (514, 435), (351, 345), (453, 150),
]

// Two places on the forehead where that game has no bead.
pub const here = Point { x: 400, y: 300 }
pub const there = Point { x: 300, y: 200 }

pub fn layout_of(places: [(Int, Int)]) -> Layout {
  var layout = dealt.layout
  for bead, (x, y) in places { layout[bead] = Point { x, y } }
  layout
}

// This numbers the beads from 1, as the form does.
pub fn between(first: Int, second: Int) -> Thread { Thread.between(first - 1, second - 1) }

pub fn played(game: Game, snipped: Thread?, layout: Layout) -> Game {
  var moved = game
  if snipped is some(thread) { moved.snip(thread) }
  for bead in game.web.beads() { moved.move(bead, layout[bead]) }
  moved
}

// Wins a game that has no thread cut yet.
pub fn solved(game: Game) -> Game { played(game, game.web.added_thread, game.web.woven_layout) }

// Works out where two threads touch, without the page's own code for that. Where they run along
// each other, it's the first bead that lies on the other's thread.
pub fn touching_place(pair: Crossing, layout: Layout) -> Position {
  (one, other) = (pair.first, pair.second)
  middles = layout.map(point => Position.of(point))
  for (bead, under) in [(one.from, other), (one.to, other), (other.from, one), (other.to, one)] {
    gap = middles[bead].distance_to_segment(middles[under.from], middles[under.to])
    if gap < 0.000001 and not under.holds(bead) { return middles[bead] }
  }

  (a, b, c, d) = (middles[one.from], middles[one.to], middles[other.from], middles[other.to])
  (first, second) = (a.x * b.y - a.y * b.x, c.x * d.y - c.y * d.x)
  whole = (a.x - b.x) * (c.y - d.y) - (a.y - b.y) * (c.x - d.x)
  Position {
    x: (first * (c.x - d.x) - second * (a.x - b.x)) / whole,
    y: (first * (c.y - d.y) - second * (a.y - b.y)) / whole,
  }
}
