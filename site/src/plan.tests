import random
import ./crossings { Thread, max_beads }
import ./deal { deal }
import ./geometry { Point, distance_squared }
import ./helpers/games {
  between, dealt, layout_of, one_carry_from_winning, one_snip_from_winning, played, solved, there,
}
import ./web { BeadCount }

const pile: Layout = [Point { x: 400, y: 300 }; max_beads]

// Follows the spots as a player would, and returns the beads that were carried.
fn follow(start: Game) -> List<Bead> {
  var game = copy start, plan = plan_for(start), carried = List<Bead>()
  while not game.is_won() {
    carry = plan.next() else panic("the spots ran out")
    expect not carried.has(carry.bead)
    can_win_now = find_winning_carry(game) is not none
    game.move(carry.bead, carry.to)
    expect game.is_won() or not can_win_now
    carried.push(carry.bead)
    plan = plan.after_letting_go(game)
  }

  expect game.snipped == start.snipped
  for bead in carried {
    for other in game.web.beads() {
      expect other == bead or distance_squared(game.layout[bead], game.layout[other]) >= 36 * 36
    }
  }

  carried
}

fn good_snips(game: Game) -> List<Thread> {
  game.web.threads.filter(thread => game.web.is_good(thread))
}

fn two_astray() -> Game {
  var game = played(dealt, between(4, 6), layout_of(one_snip_from_winning))
  game.move(2, Point { x: 200, y: 200 })
  game.move(1, Point { x: 700, y: 420 })
  game
}

test "a game with one bead astray takes one carry, and a game with two takes two" {
  expect follow(played(dealt, between(1, 3), layout_of(one_carry_from_winning))) == [1]
  expect follow(two_astray()).size == 2
}

test "the spots win after every good snip, as dealt or from a pile, and leave a bead alone" {
  set_time_limit(120s)
  game = deal(each(8, 10, 12), each(0..4))
  start = played(game, each(good_snips(game)), each(game.layout, pile))
  expect follow(start).size < game.web.bead_count
}

test "the spots win after any good snip, from any arrangement" (
  seed: Int,
  bead_count: BeadCount,
  choice: Size,
  layout: Layout,
) {
  set_time_limit(300s)
  game = deal(bead_count, seed)
  snips = good_snips(game)
  _ = follow(played(game, snips[choice % snips.size], layout))
}

test "a few beads that have strayed from a solved web take no more carries than that" {
  set_time_limit(120s)
  (seed, strays) = (each(0..8), each(2, 3, 4))
  var game = solved(deal(each(8, 12), seed)), rng = random.new(seed)
  for bead in rng.sample(game.web.beads(), strays) {
    game.move(bead, Point { x: rng.between(60, 740), y: rng.between(80, 470) })
  }

  expect follow(game).size <= strays
}

test "a plan holds while its next bead wanders, and is made afresh when another does" {
  var game = two_astray()
  plan = plan_for(game)
  first = plan.next() else panic("there's no spot")
  game.move(first.bead, Point { x: 300, y: 150 })
  expect plan.after_letting_go(game) == plan
  game.move(7, Point { x: 100, y: 400 })
  expect plan.after_letting_go(game) == plan_for(game) and plan_for(game) != plan
}

test "the spots still win when the search finds nothing" {
  var game = deal(10, 548147040)
  game.snip(Thread.between(6, 7))
  expect find_goal(game, game.flat_layout() else panic("the snip is hopeless")) is none
  expect follow(game).size <= 10
}
