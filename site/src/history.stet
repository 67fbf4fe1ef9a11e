// A game, and the moves in it that can be taken back.
import ./crossings { Bead, Thread }
import ./forehead
import ./game { Game, Standing }
import ./geometry { Point }

part proofs/history

// `run` is the bead of a run of arrow presses that can still grow.
data Move { before: Standing, run: Bead? = none }

// `before` is how the game stood when the bead was picked up.
pub data Held { bead: Bead, before: Standing }

// Other files can only change `game` by the moves here, so none goes unrecorded. A drag isn't one
// of `moves` until its bead is put down. Meanwhile every other move is refused, and returns false.
pub type History {
  pub readonly dealt: Game,
  pub readonly game: Game,
  moves: List<Move>,
  pub readonly held: Held?,
}
  claim identical(@game.web, @dealt.web)
  claim every move in @moves { move.before.suits(@game.web) }
  claim at_rest(@game, @held).suits(@game.web)
  // Taking back every move gives the web as it was dealt.
  claim (@moves.first()?.before else at_rest(@game, @held)) == @dealt.standing()
  // No press is wasted on a move that changed nothing.
  claim every at in 1..@moves.size { @moves[at - 1].before != @moves[at].before }
  claim @moves.last()?.before != at_rest(@game, @held)
  // While a bead is held, no other bead moves, and no thread is cut or tied back.
  claim if @held is some(held) {
    @game.snipped == held.before.snipped and every other: Bead {
      other == held.bead or @game.layout[other] == held.before.layout[other]
    }
  }

// How the game stands, but for a drag that isn't over.
spec fn at_rest(game: Game, held: Held?) -> Standing { held?.before else game.standing() }

pub fn History.new(dealt: Game) -> History {
  claim identical(result.game, dealt) and identical(result.dealt, dealt)
  claim not result.can_take_back() and result.held is none

  History { dealt, game: dealt, moves: [], held: none }
}

pub fn History.can_take_back(self) -> Bool { not @moves.is_empty() }

// Where the presses lead, with the next one last.
spec fn History.way_back(self) -> List<Standing> { @moves.map(move => move.before) }

// Whether this is `earlier` with one more move to take back, or with none if nothing has changed.
spec fn History.is_one_move_after(self, earlier: History) -> Bool {
  before = earlier.game.standing()
  identical(@dealt, earlier.dealt)
    and if @game.standing() == before {
      @way_back() == earlier.way_back()
    } else {
      @way_back() == earlier.way_back() + [before]
    }
}

pub fn History.pick_up(edit self, bead: Bead) -> ignorable Bool {
  claim result == (old @held is none)
  claim @held?.bead == ((old @held)?.bead else bead)
  claim identical(self, History { ..old self, held: @held })

  if @held is not none { return false }
  @held = Held { bead, before: @game.standing() }
  true
}

// This is a step of the held bead's drag, or else of a run of arrow presses.
pub fn History.move(edit self, bead: Bead, to: Point) -> ignorable Bool {
  claim result == (@held is none or @held?.bead == bead)
  claim if forehead.has(to) and (@held is none or @held?.bead == bead) { @game.layout[bead] == to }
  claim identical(@dealt, old @dealt) and @held == old @held

  if @held is some(held) and held.bead != bead { return false }
  before = @game.standing()
  @game.move(bead, to)
  if @held is none {
    record(edit @moves, Move { before, run: bead }, @game.standing())
  }

  true
}

pub fn History.put_down(edit self) {
  claim identical(@game, old @game) and identical(@dealt, old @dealt) and @held is none
  claim if old @held is none { identical(self, old self) }

  held = @held.take() else return
  record(edit @moves, Move { before: held.before }, @game.standing())
}

pub fn History.snip(edit self, thread: Thread) -> ignorable Bool {
  claim result == (@held is none)
  claim @is_one_move_after(old self) and @held == old @held
  claim if @held is none and old @game.snipped is none and @game.web.threads.has(thread) {
    @game.snipped == thread
  }

  if @held is not none { return false }
  before = @game.standing()
  @game.snip(thread)
  record(edit @moves, Move { before }, @game.standing())
  true
}

pub fn History.tie_back(edit self) -> ignorable Bool {
  claim result == (@held is none)
  claim @is_one_move_after(old self) and @held == old @held
  claim if @held is none { @game.snipped is none }

  if @held is not none { return false }
  before = @game.standing()
  @game.tie_back()
  record(edit @moves, Move { before }, @game.standing())
  true
}

pub fn History.take_back(edit self) -> ignorable Bool {
  claim result == (old @held is none and not old @moves.is_empty())
  claim if old @moves.is_empty() or old @held is not none {
    identical(self, old self)
  } else {
    @way_back() + [@game.standing()] == old @way_back()
      and identical(@dealt, old @dealt)
      and @held is none
      and @moves.last()?.run is none
  }

  if @held is not none { return false }
  latest = @moves.pop() else return false
  @game.go_back_to(latest.before)
  if not @moves.is_empty() { @moves[@moves.size - 1].run = none }
  true
}

// What changed nothing isn't a move, so a run that came before it can go on.
fn record(edit moves: List<Move>, step: Move, after: Standing) {
  if step.run is none or step.run != moves.last()?.run { moves.push(step) }
  if moves.last()?.before == after { _ = moves.pop() }
}
