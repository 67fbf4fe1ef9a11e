// Turns the pointer's events into moves. reach.stet says which bead or thread is meant.
import ./crossings { Bead, Thread }
import ./keys
import ./pin
import ./play
import ./position { Position }
import ./reach { bead_at, bead_reach, thread_at }

// A pointer that's down on the picture. If it took a bead, `grip` is how far that bead's middle was
// from it, so that the bead doesn't jump.
pub data Press { id: Int, grip: Position? = none }

var presses: List<Press> = []
pub live is_pressed = not @presses.is_empty()

// The press that holds the held bead. An earlier one may have lost its own to a new web.
pub live holder: Press? = if play.held is none {
  none
} else {
  @presses.last_where(one => one.grip is not none)
}

// The history has to hear of every bead that's put down.
tested claim (@holder is none) == (play.held is none)

// This is in the stage's coordinates.
var position: Position? = none

live cutter: Int? = if play.scissors is :closing(id) { id } else { none }

pub live bead: Bead? = if play.held is some(held) {
  held
} else if not play.is_asleep and @position is some(at) {
  bead_at(at, play.game, bead_reach(play.has_scissors), play.hint.carry()?.bead)
} else {
  none
}

pub live thread: Thread? = if play.has_scissors and @bead is none and @position is some(at) {
  thread_at(at, play.game)
} else {
  none
}

// While one pointer is closing the scissors, no other moves their aim.
fn is_stray(id: Int) -> Bool { @cutter is not none and @cutter != id }

pub fn press(id: Int, at: Position) {
  if not @is_pressed { pin.measure() }
  @presses.push(Press { id })
  keys.give_way()

  // A finger that isn't aiming at a thread may only be resting, so a new one takes over from it.
  if is_stray(id) and @thread is not none { return }
  @position = at
  play.open_scissors()
  if @bead is some(bead) { take_hold(bead, at) } else { play.close_scissors(id) }
}

// One bead is held at a time, so a stray second finger gets no grip.
fn take_hold(bead: Bead, at: Position) {
  if not play.pick_up(bead) { return }
  @presses[@presses.size - 1].grip = play.game.position_of(bead).shifted(-at.x, -at.y)
}

pub fn move(id: Int, to: Position) {
  if not is_stray(id) { @position = to }
  if @holder?.id == id and @holder?.grip is some(grip) { play.drag(to.shifted(grip.x, grip.y)) }
}

pub fn lift(id: Int) {
  if @cutter == id and @thread is some(thread) { play.snip(thread) }
  cancel(id)
}

pub fn cancel(id: Int) {
  if @cutter == id { play.open_scissors() }
  if @holder?.id == id { play.put_down() }
  @presses.retain(one => one.id != id)
}

// A button that's let go in another window is never reported.
task cancel_on_leaving_the_window {
  loop {
    await Window.wait_for(["blur"])
    play.open_scissors()
    play.put_down()
    @presses.clear()
  }
}

pub fn leave(id: Int) {
  if not is_stray(id) { @position = none }
}

// When the keys take aim, a mouse that was left over the web points at nothing until it moves.
pub fn give_way() { @position = none }
