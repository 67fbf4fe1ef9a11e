// Turns the pointer's events into moves. It always acts on whatever is nearest, so targets can be
// as large as a finger without one stealing a press that's meant for another.
import ./crossings { Bead, Thread }
import ./pin
import ./play
import ./position { Position }
import ./reach { bead_at }

const thread_reach = 26.0

// With the scissors out, a bead leaves room to reach a short thread.
live bead_reach = if play.has_scissors { 22.0 } else { 44.0 }

// This is in the stage's coordinates.
pub var spot: Position? = none

// A press focuses a bead too, but then it isn't the keys' bead until a key is used.
var focused: Bead? = none
var is_using_keys = true
pub live keyed: Bead? = if @is_using_keys { @focused } else { none }

live cutter: Int? = if play.scissors is :closing(id) { id } else { none }

pub live bead: Bead? = if play.hold is some(hold) { hold.bead } else { bead_near(@spot) }

// The beads whose threads are thickened.
pub live tugged: List<Bead> = [@bead, @keyed].filter_map(one => one)

pub live thread: Thread? = if play.has_scissors and @bead is none {
  thread_near(@spot)
} else {
  none
}

fn thread_near(place: Position?) -> Thread? {
  at = try place
  nearest = try play.game.threads().min_by(other => distance(at, other))
  if distance(at, nearest) <= thread_reach { nearest } else { none }
}

fn distance(from: Position, to: Thread) -> F64 {
  from.distance_to_segment(play.spot_of(to.from), play.spot_of(to.to))
}

fn bead_near(place: Position?) -> Bead? {
  if play.is_asleep { return none }
  bead_at(try place, play.game, @bead_reach, play.hint.carry()?.bead)
}

// While one pointer is closing the scissors, no other moves their aim.
fn is_stray(id: Int) -> Bool { @cutter is not none and @cutter != id }

pub fn press(id: Int, at: Position) {
  pin.press(id)
  @is_using_keys = false

  // A finger that isn't aiming at a thread may only be resting, so a new one takes over from it.
  if is_stray(id) and @thread is not none { return }
  @spot = at
  play.open_scissors()
  if @bead is some(bead) { play.pick_up(bead, id, at) } else { play.close_scissors(id) }
}

pub fn move(id: Int, to: Position) {
  if not is_stray(id) { @spot = to }
  play.drag(id, to)
}

pub fn lift(id: Int) {
  if @cutter == id and @thread is some(thread) { play.snip(thread) }
  cancel(id)
}

pub fn cancel(id: Int) {
  if @cutter == id { play.open_scissors() }
  if play.hold?.pointer == id { play.put_down() }
  pin.lift(id)
}

pub fn leave(id: Int) {
  if not is_stray(id) { @spot = none }
}

// When the keys take aim, a mouse that was left over the web points at nothing until it moves.
pub fn give_way() { @spot = none }

pub fn use_keys() { @is_using_keys = true }

pub fn focus_on(bead: Bead?) { @focused = bead }
