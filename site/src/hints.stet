// The hints. The first says where the game stands, and the second what to do next.
import ./crossings { Bead, Thread, stands_clear }
import ./game { Game }
import ./knot { Knot, is_tied }
import ./landing { Carry }
import ./plan { Plan, finished_plan_has_won, plan_for }
import ./web

part proofs/hints

// Once a thread is cut, `knot` and `golden` call that snip hopeless, and the other two call it
// good.
pub type Hint = hidden | knot(Knot) | good | golden(Thread) | spots(Plan)

// Whether all that a hint says of this game is so. No move of a bead can change that.
pub spec fn is_true_of(hint: Hint, game: Game) -> Bool {
  can_lie_flat = game.web.can_lie_flat_without(game.snipped)
  match hint {
    :hidden => true
    :knot(knot) => not can_lie_flat and is_tied(knot, game.threads())
    :good => can_lie_flat
    :golden(thread) =>
      not can_lie_flat and game.is_whole(thread) and game.web.can_lie_flat_without(thread)
    :spots(plan) => can_lie_flat and plan.suits(game)
  }
}

fn first_hint(game: Game) -> Hint {
  claim is_true_of(result, game) and result is :knot(_) | :good

  proof web.some_snip_is_needed(game.web)
  cut = game.snipped else return :knot(game.web.knot)
  match game.web.outcome(cut) {
    :good(_) => :good
    :hopeless(knot) => :knot(knot)
  }
}

pub fn Hint.is_last(self) -> Bool { self is :golden(_) | :spots(_) }

pub fn Hint.next(self, game: Game) -> Hint {
  claim if is_true_of(self, game) { is_true_of(result, game) }
  claim match self {
    :hidden => result is :knot(_) | :good
    :knot(_) => result == :golden(most_crossed_good_thread(game))
    :good => result is :spots(plan) and plan.is_current(game) and plan.is_direct(game)
    :golden(_) | :spots(_) => result == self
  }

  match self {
    :hidden => first_hint(game)
    :knot(_) => :golden(most_crossed_good_thread(game))
    :good => :spots(plan_for(game))
    :golden(_) | :spots(_) => self
  }
}

fn most_crossed_good_thread(game: Game) -> Thread {
  claim game.web.is_good(result)
  claim every other in game.web.threads {
    if game.web.is_good(other) and other != result {
      (mine, theirs) = (crossings_on(result, game), crossings_on(other, game))
      mine > theirs or (mine == theirs and (result.from, result.to) < (other.from, other.to))
    }
  }

  good = game.web.threads.filter(thread => game.web.is_good(thread))
  good.min_by(thread => (-crossings_on(thread, game), thread.from, thread.to))
    else panic("no snip is good")
}

fn crossings_on(thread: Thread, game: Game) -> Int {
  game.crossings().count(pair => pair.first == thread or pair.second == thread)
}

// What becomes of a hint when a thread has been snipped or tied back.
pub fn Hint.after_scissors(self, game: Game) -> Hint {
  claim if self is not :golden(_) or (self is :golden(thread) and game.web.is_good(thread)) {
    is_true_of(result, game)
  }

  claim (result == :hidden) == (self == :hidden) and result is not :spots(_)
  claim if result is :golden(_) { result == self }
  claim if self is :golden(_) and not game.web.can_lie_flat_without(game.snipped) { result == self }

  first = first_hint(game)
  match self {
    :hidden => :hidden
    :golden(_) if first is not :good => self
    else => first
  }
}

pub fn Hint.after_letting_go(self, game: Game) -> Hint {
  claim if is_true_of(self, game) { is_true_of(result, game) }
  claim match self {
    :spots(plan) => result == :spots(plan.after_letting_go(game))
    else => result == self
  }

  if self is :spots(plan) { :spots(plan.after_letting_go(game)) } else { self }
}

// The bead that the hint names, and its spot.
pub fn Hint.carry(self) -> Carry? {
  if self is :spots(plan) { plan.next() } else { none }
}
