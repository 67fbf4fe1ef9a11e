// Looks for a flat layout that leaves many beads where they are. Nothing relies on this search
// being right, since a plan is only made from a layout that passes its own check.
//
// It's simulated annealing. Beads hop about, and mostly keep the hops that uncross their threads.
// Being away from home has a price, which falls until no crossing is worth keeping.
import random { Rng }
import ./crossings { Bead, Layout, Thread, cross }
import ./forehead
import ./game { Game }
import ./geometry { Point, distance_squared }
import ./landing { ample_room, room_around }
import ./position { Position }

// The work is fixed, so that the same game always gets the same spots, and gets them quickly.
const attempts = 10
const sweeps = 50
const roomier_sweeps = 6

// These two are measured in crossings.
const heat = 0.35
const first_price = 1.5

// A spot keeps this far from any other bead, both where that is now and where it's going.
const spacing = 42

type Search {
  beads: List<Bead>,
  threads: List<Thread>,
  // The threads of each bead.
  tied: List<List<Thread>>,
  home: Layout,
  layout: Layout,
  best: Layout? = none,
  rng: Rng,
}

// `flat` is any layout with no crossings.
pub fn find_goal(game: Game, flat: Layout) -> Layout? {
  (beads, threads) = (game.web.beads(), game.threads())
  tied = beads.map(bead => threads.filter(thread => thread.holds(bead)))
  var search = Search { beads, threads, tied, home: game.layout, layout: flat, rng: random.new(0) }

  // Starting from home leaves more beads alone, but only this start is nearly sure of an answer.
  search.anneal(0.1)
  for _ in 0..attempts {
    search.layout = game.layout
    search.anneal(first_price)
  }

  search.layout = try search.best
  for _ in 0..roomier_sweeps {
    for bead in beads { search.make_room(bead) }
  }

  search.layout
}

fn Search.anneal(edit self, price: F64) {
  for left in reverse 1..=sweeps {
    for bead in copy @beads { @shake(bead, price * F64(left) / F64(sweeps)) }
    if @best is some(best) and @carries_to(best) <= @carries_to(@layout) { continue }
    if @beads.all(bead => @is_untroubled(bead)) { @best = @layout }
  }
}

fn Search.carries_to(self, goal: Layout) -> Int { @beads.count(bead => goal[bead] != @home[bead]) }

fn Search.is_away(self, bead: Bead) -> Bool { @layout[bead] != @home[bead] }

fn Search.is_untroubled(self, bead: Bead) -> Bool { @cost(bead, 0.0, limit: 0.0) == 0.0 }

// Counts a bead's crossings and the beads that it crowds, but stops once that's past the limit.
fn Search.cost(self, bead: Bead, price: F64, limit: F64 = 1000.0) -> F64 {
  var total = 0.0
  if @is_away(bead) {
    total += price + F64(@beads.count(other => other != bead and @crowds(@layout[bead], other)))
  }

  for own in @tied[bead] {
    if total > limit { break }
    for other in @threads {
      if other != own and cross(own, other, @layout) { total += 1.0 }
    }
  }

  total
}

fn Search.crowds(self, point: Point, other: Bead) -> Bool {
  min(distance_squared(point, @layout[other]), distance_squared(point, @home[other]))
    < spacing * spacing
}

// The effort goes to the beads that are in trouble.
fn Search.shake(edit self, bead: Bead, price: F64) {
  var cost = @cost(bead, price)
  if cost == 0.0 and @rng.chance(0.8) { return }
  for hop in 0..(if cost <= price { 3 } else { 8 }) {
    (from, limit) = (@layout[bead], cost - heat * (1.0 - @rng.float()).ln())
    @layout[bead] = if hop == 2 { @home[bead] } else { @somewhere(bead) }
    new_cost = @cost(bead, price, limit: limit)
    if new_cost <= limit { cost = new_cost } else { @layout[bead] = from }
  }
}

fn Search.make_room(edit self, bead: Bead) {
  if not @is_away(bead) { return }
  var room = @room(bead)
  for _ in 0..30 {
    if room >= ample_room { return }
    from = @layout[bead]
    @layout[bead] = @near(Position.of(from), 60.0 * @rng.float())
    if @is_untroubled(bead) and @room(bead) > room {
      room = @room(bead)
    } else {
      @layout[bead] = from
    }
  }
}

fn Search.room(self, bead: Bead) -> F64 { room_around(bead, @threads, @layout, @beads.size) }

// A bead hops to anywhere, or a little way, or in among the beads that it's tied to.
fn Search.somewhere(edit self, bead: Bead) -> Point {
  choice = @rng.float()
  if choice < 0.25 { return @near(Position { x: 400.0, y: 280.0 }, 300.0) }
  if choice < 0.6 { return @near(Position.of(@layout[bead]), 80.0) }

  var among = Position.of(@layout[bead]), total = 0.0
  for at in 0..@tied[bead].size {
    (thread, weight) = (@tied[bead][at], (1.0 - @rng.float()).pow(2.0))
    total += weight
    other = if thread.from == bead { thread.to } else { thread.from }
    among = among.toward(Position.of(@layout[other]), weight / total)
  }

  @near(among, 50.0)
}

fn Search.near(edit self, middle: Position, reach: F64) -> Point {
  (across, down) = (2.0 * @rng.float() - 1.0, 2.0 * @rng.float() - 1.0)
  forehead.pull_inside(middle.shifted(reach * across, reach * down).rounded())
}
