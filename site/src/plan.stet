// The carries that win a game after a good snip, starting from where its beads are.
import ./crossings { Bead, Layout, cross, find_crossings, is_flat, stands_clear }
import ./forehead
import ./game { Game }
import ./goal_search { find_goal }
import ./landing { Carry, can_land, find_winning_carry, has_clear_patch, wins_by, with_carry }

// Carrying the beads that are `waiting`, in that order, turns `start` into `goal`.
pub type Plan { start: Layout, pub readonly goal: Layout, pub readonly waiting: List<Bead> }

pub fn Plan.next(self) -> Carry? {
  bead = try @waiting.first()
  Carry { bead, to: @goal[bead] }
}

// Whether this plan would win the game, if its beads were at the plan's start.
pub spec fn Plan.suits(self, game: Game) -> Bool {
  count = game.web.bead_count
  is_flat(game.threads(), @goal)
    and (every bead in 0..count { @waiting.has(bead) or @goal[bead] == @start[bead] })
    and every bead in @waiting {
      bead < count
        and @waiting.count_of(bead) == 1
        and forehead.has(@goal[bead])
        and stands_clear(bead, @goal, count)
    }
}

// Whether no bead has left the plan's start, but the one that's to be carried next.
pub fn Plan.is_current(self, game: Game) -> Bool {
  claim result == every bead in 0..game.web.bead_count {
    bead == @waiting.first() or game.layout[bead] == @start[bead]
  }

  game.web.beads().all(bead => bead == @waiting.first() or game.layout[bead] == @start[bead])
}

// If one carry can win, with a clear patch to land in, the plan takes no more.
pub spec fn Plan.is_direct(self, game: Game) -> Bool {
  every carry: Carry { not has_clear_patch(game, carry) or @waiting.size <= 1 }
}

pub fn plan_for(game: Game) -> Plan {
  require game.snipped is some(cut) and game.web.is_good(cut)
  claim result.suits(game) and result.is_current(game) and result.is_direct(game)

  if game.is_won() {
    return Plan { start: game.layout, goal: game.layout, waiting: [] }
  }

  if find_winning_carry(game) is some(carry) { return plan_of_one(carry, game) }
  searched_plan(game)
}

fn plan_of_one(carry: Carry, game: Game) -> Plan {
  proved require wins_by(game, carry) and can_land(carry, game)
  claim result.suits(game) and result.is_current(game) and result.waiting.size == 1

  Plan { start: game.layout, goal: with_carry(game.layout, carry), waiting: [carry.bead] }
}

// If the search fails, every bead is carried to the flat layout that came with the web.
fn searched_plan(game: Game) -> Plan {
  claim result.suits(game) and result.is_current(game)

  flat = game.flat_layout() else panic("the snip is hopeless")
  found = plan_to(find_goal(game, flat) else flat, game)
  var plan = if found.is_sound(game) { found } else { plan_to(flat, game) }
  while plan.short_cut(game) is some(shorter) and shorter.is_sound(game) {
    invariant plan.suits(game) and plan.is_current(game)

    plan = shorter
  }

  plan
}

// The last bead is on top of a pile, so it goes first.
fn plan_to(goal: Layout, game: Game) -> Plan {
  claim result.start == game.layout and result.goal == goal
  claim every bead: Bead {
    result.waiting.count_of(bead)
      == Int(bead < game.web.bead_count and goal[bead] != game.layout[bead])
  }

  waiting = game.web.beads().filter(bead => goal[bead] != game.layout[bead]).reversed()
  Plan { start: game.layout, goal, waiting }
}

fn Plan.is_sound(self, game: Game) -> Bool {
  claim result == (@suits(game) and @is_current(game))

  count = game.web.bead_count
  find_crossings(game.threads(), @goal).is_empty()
    and @is_current(game)
    and game.web.beads().all(bead => @waiting.has(bead) or @goal[bead] == @start[bead])
    and @waiting.all(
      bead => bead < count
        and @waiting.count(other => other == bead) == 1
        and forehead.has(@goal[bead])
        and stands_clear(bead, @goal, count)
    )
}

// Partway through a plan, one carry may be enough. If that's of a bead that has been carried
// already, the shorter plan takes it straight there.
fn Plan.short_cut(self, game: Game) -> Plan? {
  var played = copy game
  for done, bead in @waiting[..max(@waiting.size - 2, 0)] {
    played.move(bead, @goal[bead])
    last = find_winning_carry(played) else continue
    waiting = @waiting[..=done].filter(other => other != last.bead) + [last.bead]
    return Plan { start: @start, goal: with_carry(played.layout, last), waiting }
  }

  none
}

// What becomes of a plan when a bead is let go.
pub fn Plan.after_letting_go(self, game: Game) -> Plan {
  require game.snipped is some(cut) and game.web.is_good(cut)
  claim if @suits(game) { result.suits(game) and result.is_current(game) }
  claim if not @is_current(game) { result.is_direct(game) }

  // Moving the next bead changes nothing, until it's let go on its spot.
  claim if @is_current(game) {
    is_carried = @next() is some(carry) and game.layout[carry.bead] == carry.to
    result.goal == @goal and result.waiting == if is_carried { @waiting[1..] } else { @waiting }
  }

  if not @is_current(game) { return plan_for(game) }
  if @next() is some(carry) and game.layout[carry.bead] == carry.to {
    return Plan { start: game.layout, goal: @goal, waiting: @waiting[1..] }
  }

  self
}

pub proof fn finished_plan_has_won(plan: Plan, game: Game) {
  require plan.suits(game) and plan.is_current(game) and plan.waiting.is_empty()
  claim game.is_won()
  claim every bead in 0..game.web.bead_count { game.layout[bead] == plan.goal[bead] }

  prove every one in game.threads() {
    every other in game.threads() {
      cross(one, other, game.layout) == cross(one, other, plan.goal)
    }
  }
}
