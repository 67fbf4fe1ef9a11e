// A game, and the moves in it that can be taken back.
import ./crossings { Bead, Thread }
import ./forehead
import ./game { Game, Standing }
import ./geometry { Point }

// A drag or a run of arrow presses can still grow, until it's finished.
type Gesture = drag | run(Bead) | finished

data Move { before: Standing, gesture: Gesture }

// `before` is how the game stood when the bead was picked up.
pub data Held { bead: Bead, before: Standing }

// Other files can only change `game` by the moves here, so none goes unrecorded.
pub type History {
  pub readonly dealt: Game,
  pub readonly game: Game,
  moves: List<Move>,
  pub readonly held: Held?,
}
  claim identical(@game.web, @dealt.web)
  claim every move in @moves { move.before.suits(@game.web) }
  // Taking back every move gives the web as it was dealt.
  claim (@moves.first()?.before else @game.standing()) == @dealt.standing()
  // No press is wasted on a move that changed nothing.
  claim every at in 1..@moves.size { @moves[at - 1].before != @moves[at].before }
  claim @moves.last()?.before != @game.standing()
  // While a bead is held, no other bead moves, and no thread is cut or tied back.
  claim if @held is some(held) {
    @game.snipped == held.before.snipped and every other: Bead {
      other == held.bead or @game.layout[other] == held.before.layout[other]
    }
  }

pub fn History.new(dealt: Game) -> History {
  claim identical(result.game, dealt) and identical(result.dealt, dealt)
  claim not result.can_take_back()

  History { dealt, game: dealt, moves: [], held: none }
}

// A drag doesn't count until its bead is let go.
pub fn History.can_take_back(self) -> Bool { @moves.any(move => move.gesture != :drag) }

// Where the presses lead, with the next one last.
spec fn History.way_back(self) -> List<Standing> { @moves.map(move => move.before) }

// Whether this is `earlier` with one more move to take back, or with none if nothing has changed.
spec fn History.is_one_move_after(self, earlier: History) -> Bool {
  before = earlier.game.standing()
  identical(@dealt, earlier.dealt)
    and if @game.standing() == before {
      @way_back() == earlier.way_back()
    } else {
      @way_back() == earlier.way_back() + [before]
    }
}

pub fn History.pick_up(edit self, bead: Bead) {
  if @held is none { @held = Held { bead, before: @game.standing() } }
}

// All the steps until `let_go` are one move, even if others are made meanwhile.
pub fn History.drag(edit self, bead: Bead, to: Point) {
  claim if forehead.has(to) { @game.layout[bead] == to }
  claim identical(@dealt, old @dealt)

  before = @game.standing()
  @game.move(bead, to)
  record(edit @moves, Move { before, gesture: :drag }, @game.standing())
}

pub fn History.let_go(edit self) {
  claim identical(@game, old @game) and identical(@dealt, old @dealt)
  claim @way_back() == old @way_back() and not goes_on(:drag, @moves)

  @held = none
  for edit move in @moves {
    if move.gesture == :drag { move.gesture = :finished }
  }
}

pub fn History.nudge(edit self, bead: Bead, to: Point) {
  claim if forehead.has(to) { @game.layout[bead] == to }
  claim identical(@dealt, old @dealt)

  before = @game.standing()
  @game.move(bead, to)
  record(edit @moves, Move { before, gesture: :run(bead) }, @game.standing())
}

pub fn History.snip(edit self, thread: Thread) {
  claim @is_one_move_after(old self)
  claim if old @game.snipped is none and @game.web.threads.has(thread) { @game.snipped == thread }

  before = @game.standing()
  @game.snip(thread)
  record(edit @moves, Move { before, gesture: :finished }, @game.standing())
}

pub fn History.tie_back(edit self) {
  claim @is_one_move_after(old self) and @game.snipped is none

  before = @game.standing()
  @game.tie_back()
  record(edit @moves, Move { before, gesture: :finished }, @game.standing())
}

pub fn History.take_back(edit self) {
  claim if old @moves.is_empty() {
    identical(self, old self)
  } else {
    @way_back() + [@game.standing()] == old @way_back() and identical(@dealt, old @dealt)
  }

  claim every bead: Bead { not goes_on(:run(bead), @moves) }

  latest = @moves.pop() else return
  @game.go_back_to(latest.before)
  if not @moves.is_empty() { @moves[@moves.size - 1].gesture = :finished }
}

// What changed nothing isn't a move, so a run that came before it can go on.
fn record(edit moves: List<Move>, step: Move, after: Standing) {
  if not goes_on(step.gesture, moves) { moves.push(step) }
  if moves.last()?.before == after { _ = moves.pop() }
}

// Whether a step of this gesture would be part of a move that has begun.
fn goes_on(gesture: Gesture, moves: [Move]) -> Bool {
  match gesture {
    :drag => moves.any(move => move.gesture == :drag)
    :run(_) => moves.last()?.gesture == gesture
    :finished => false
  }
}

// Whether the moves are those of `start`, and one of this gesture if anything has changed.
spec fn History.is_partway(self, gesture: Gesture, start: History) -> Bool {
  before = start.game.standing()
  identical(@dealt, start.dealt)
    and if @game.standing() == before {
      @moves == start.moves
    } else {
      @moves == start.moves + [Move { before, gesture }]
    }
}

// The rest are here for their claims, which are about whole moves and not single steps.
pub fn drag_along(edit history: History, bead: Bead, path: [Point]) {
  proved require not goes_on(:drag, history.moves)
  claim history.is_one_move_after(old history)

  for to in path {
    invariant history.is_partway(:drag, old history)

    history.drag(bead, to)
  }

  history.let_go()
}

pub fn nudge_along(edit history: History, bead: Bead, path: [Point]) {
  proved require not goes_on(:run(bead), history.moves)
  claim history.is_one_move_after(old history)

  for to in path {
    invariant history.is_partway(:run(bead), old history)

    history.nudge(bead, to)
  }
}

// The moves before it are still there to take back, so this holds for the next press too.
pub fn take_back_one(edit history: History, earlier: History) {
  proved require history.is_one_move_after(earlier)
  proved require history.game.standing() != earlier.game.standing()
  claim history.game.layout == earlier.game.layout and history.game.snipped == earlier.game.snipped
  claim identical(history.game.web, earlier.game.web) and history.way_back() == earlier.way_back()

  history.take_back()
}

pub fn take_back_all(edit history: History) {
  claim terminates
  claim identical(history.game, old history.dealt)

  history.let_go()
  while history.can_take_back() {
    invariant identical(history.dealt, old history.dealt) and not goes_on(:drag, history.moves)

    history.take_back()
  }
}
