// A game, and the moves in it that can be taken back.
import ./crossings { Bead, Thread }
import ./game { Game, Standing }
import ./geometry { Point }

// A drag or a run of arrow presses can still grow, until it's finished.
type Gesture = drag | run(Bead) | finished

data Move { before: Standing, gesture: Gesture }

// Other files can only change `game` by the moves here, so none goes unrecorded.
pub type History { pub readonly dealt: Game, pub readonly game: Game, moves: List<Move> }
  claim identical(@game.web, @dealt.web)
  claim every move in @moves { move.before.suits(@game.web) }

pub fn History.new(dealt: Game) -> History { History { dealt, game: dealt, moves: [] } }

// A drag doesn't count until its bead is let go.
pub fn History.can_take_back(self) -> Bool { @moves.any(move => move.gesture != :drag) }

// All the steps until `let_go` are one move, even if others are made meanwhile.
pub fn History.drag(edit self, bead: Bead, to: Point) {
  if not @moves.any(move => move.gesture == :drag) { @begin(:drag) }
  @game.move(bead, to)
  @forget_empty_move()
}

pub fn History.let_go(edit self) {
  for edit move in @moves {
    if move.gesture == :drag { move.gesture = :finished }
  }
}

pub fn History.nudge(edit self, bead: Bead, to: Point) {
  if @moves.last()?.gesture != Gesture.run(bead) { @begin(:run(bead)) }
  @game.move(bead, to)
  @forget_empty_move()
}

pub fn History.snip(edit self, thread: Thread) {
  @begin(:finished)
  @game.snip(thread)
  @forget_empty_move()
}

pub fn History.tie_back(edit self) {
  @begin(:finished)
  @game.tie_back()
  @forget_empty_move()
}

pub fn History.take_back(edit self) {
  latest = @moves.pop() else return
  @game.go_back_to(latest.before)
  if not @moves.is_empty() { @moves[@moves.size - 1].gesture = :finished }
}

fn History.begin(edit self, gesture: Gesture) {
  @moves.push(Move { before: @game.standing(), gesture })
}

// What changed nothing isn't a move, so a run that came before it can go on.
fn History.forget_empty_move(edit self) {
  if @moves.last()?.before == @game.standing() { _ = @moves.pop() }
}
