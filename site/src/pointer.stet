// Turns the pointer's events into moves. It always acts on whatever is nearest, so targets can be
// as large as a finger without one stealing a press that's meant for another.
import ./crossings { Bead, Thread }
import ./pin
import ./play
import ./position { Position }
import ./reach { bead_at }

// A pointer that's down on the picture. If it took a bead, `grip` is how far that bead's middle was
// from it, so that the bead doesn't jump.
pub data Press { id: Int, grip: Position? = none }

const thread_reach = 26.0

// With the scissors out, a bead leaves room to reach a short thread.
live bead_reach = if play.has_scissors { 22.0 } else { 44.0 }

var presses: List<Press> = []
pub live is_pressed = not @presses.is_empty()

// The press that holds the held bead. An earlier one may have lost its own to a new web.
pub live holder: Press? = if play.held is none {
  none
} else {
  @presses.last_where(one => one.grip is not none)
}

// The history has to hear of every bead that's put down.
tested claim (@holder is none) == (play.held is none)

// This is in the stage's coordinates.
pub var spot: Position? = none

// A press focuses a bead too, but then it isn't the keys' bead until a key is used.
var focused: Bead? = none
var is_using_keys = true
pub live keyed: Bead? = if @is_using_keys { @focused } else { none }

live cutter: Int? = if play.scissors is :closing(id) { id } else { none }

pub live bead: Bead? = if play.held is some(held) { held } else { bead_near(@spot) }

// The beads whose threads are thickened.
pub live tugged: List<Bead> = [@bead, @keyed].filter_map(one => one)

pub live thread: Thread? = if play.has_scissors and @bead is none {
  thread_near(@spot)
} else {
  none
}

fn thread_near(place: Position?) -> Thread? {
  at = try place
  nearest = try play.game.threads().min_by(other => distance(at, other))
  if distance(at, nearest) <= thread_reach { nearest } else { none }
}

fn distance(from: Position, to: Thread) -> F64 {
  from.distance_to_segment(play.spot_of(to.from), play.spot_of(to.to))
}

fn bead_near(place: Position?) -> Bead? {
  if play.is_asleep { return none }
  bead_at(try place, play.game, @bead_reach, play.hint.carry()?.bead)
}

// While one pointer is closing the scissors, no other moves their aim.
fn is_stray(id: Int) -> Bool { @cutter is not none and @cutter != id }

pub fn press(id: Int, at: Position) {
  if not @is_pressed { pin.measure() }
  @presses.push(Press { id })
  @is_using_keys = false

  // A finger that isn't aiming at a thread may only be resting, so a new one takes over from it.
  if is_stray(id) and @thread is not none { return }
  @spot = at
  play.open_scissors()
  if @bead is some(bead) { take_hold(bead, at) } else { play.close_scissors(id) }
}

// One bead is held at a time, so a stray second finger gets no grip.
fn take_hold(bead: Bead, at: Position) {
  if not play.pick_up(bead) { return }
  @presses[@presses.size - 1].grip = play.spot_of(bead).shifted(-at.x, -at.y)
}

pub fn move(id: Int, to: Position) {
  if not is_stray(id) { @spot = to }
  if @holder?.id == id and @holder?.grip is some(grip) { play.drag(to.shifted(grip.x, grip.y)) }
}

pub fn lift(id: Int) {
  if @cutter == id and @thread is some(thread) { play.snip(thread) }
  cancel(id)
}

pub fn cancel(id: Int) {
  if @cutter == id { play.open_scissors() }
  if @holder?.id == id { play.put_down() }
  @presses.retain(one => one.id != id)
}

// A button that's let go in another window is never reported.
task cancel_on_leaving_the_window {
  loop {
    await Window.wait_for(["blur"])
    play.open_scissors()
    play.put_down()
    @presses.clear()
  }
}

pub fn leave(id: Int) {
  if not is_stray(id) { @spot = none }
}

// When the keys take aim, a mouse that was left over the web points at nothing until it moves.
pub fn give_way() { @spot = none }

pub fn use_keys() { @is_using_keys = true }

pub fn focus_on(bead: Bead?) { @focused = bead }
