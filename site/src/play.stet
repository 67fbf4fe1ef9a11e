// The game that's being played, with its moves, its scissors and its hint.
import router
import ./crossings { Bead, Thread }
import ./deal { deal }
import ./forehead
import ./geometry { Point }
import ./hints { Hint }
import ./history { History }
import ./position { Position }

// They cut when the pointer that's closing them lifts, so a finger can slide to aim.
pub type Scissors = away | open | closing(pointer: Int)

const snapping_distance = 30.0

pub var history = History(deal(8, first_seed()))
pub var is_writing = true
pub var scissors = Scissors.away
pub var hint = Hint.hidden

// Whether a bead of this web has been moved or a thread cut, even if that has been taken back.
pub var has_played = false

live as_dealt = @history.dealt
pub live game = @history.game
pub live held: Bead? = @history.held?.bead
pub live can_take_back = @history.can_take_back()
pub live crossings = @game.crossings()
pub live crossings_as_dealt = @as_dealt.crossings().size
pub live has_scissors = @scissors != :away

// A bead that's only passing through a winning place doesn't end the game.
pub live is_asleep = @held is none and @game.is_won()

// The hint has to hear of every snip, and of every thread that's tied back.
tested claim match @hint {
  :hidden => true
  :knot(knot) => knot.is_in(@game.threads())
  :golden(thread) => @game.web.is_good(thread) and @game.flat_layout() is none
  :good | :spots(_) => @game.flat_layout() is not none
}

tested claim if @has_scissors { @game.snipped is none }

// An address such as /?web=7 always opens with the same web.
fn first_seed() -> Int { router.query("web")?.to_int() else random_seed() }

pub fn random_seed() -> Int { Random.below(1_000_000_000) }

// Puts another game in place of this one.
pub fn set_out(played: History, shown: Hint) {
  @history = played
  @has_played = played.can_take_back()
  @hint = shown
  @scissors = :away
}

pub fn close_form() { @is_writing = false }

pub fn open_form() {
  @is_writing = true
  @scissors = :away
}

pub fn pick_up(bead: Bead) -> Bool { not @is_asleep and @history.pick_up(bead) }

pub fn drag(to: Position) {
  if @held is some(bead) { move(bead, settled(bead, to)) }
}

pub fn put_down() {
  @history.put_down()
  update_spots()
}

// The spots wait until a bead is let go, so that they hold still and never slow a move down.
pub fn update_spots() {
  if @held is none and not @is_asleep { @hint = @hint.after_letting_go(@game) }
}

// The keys can walk a bead away from its golden spot.
pub fn nudge(bead: Bead, across: F64, down: F64) {
  from = @game.position_of(bead)
  to = from.shifted(across, down)
  is_walking_away =
    golden_spot(bead) is some(spot) and to.distance_to(spot) > from.distance_to(spot)
  wanted = if is_walking_away { to.rounded() } else { settled(bead, to) }
  move(bead, forehead.step_toward(@game.layout[bead], wanted))
}

fn move(bead: Bead, to: Point) {
  if @is_asleep or not @history.move(bead, to) { return }
  close_form()
  if @game.layout != @as_dealt.layout { @has_played = true }
}

// A bead that comes near its golden spot settles there.
fn settled(bead: Bead, at: Position) -> Point {
  spot = golden_spot(bead) else at
  if at.distance_to(spot) < snapping_distance { spot.rounded() } else { at.rounded() }
}

fn golden_spot(bead: Bead) -> Position? {
  carry = try @hint.carry()
  if carry.bead == bead { Position.of(carry.to) } else { none }
}

pub fn take_scissors() {
  if @game.snipped is none { @scissors = :open }
}

pub fn put_scissors_away() { @scissors = :away }

pub fn close_scissors(pointer: Int) {
  if @has_scissors { @scissors = :closing(pointer) }
}

pub fn open_scissors() {
  if @has_scissors { @scissors = :open }
}

pub fn snip(thread: Thread) {
  if not @has_scissors or not @history.snip(thread) { return }
  @hint = @hint.after_scissors(@game)
  @has_played = true
  put_scissors_away()
}

pub fn tie_back() {
  if @history.tie_back() { @hint = @hint.after_scissors(@game) }
}

// To the hint, this is like any other snip, tying back, or bead that's let go.
pub fn take_back() {
  was_snipped = @game.snipped
  if @is_asleep or not @history.take_back() { return }
  put_scissors_away()
  if @game.snipped == was_snipped { update_spots() } else { @hint = @hint.after_scissors(@game) }
}

pub fn show_next_hint() { @hint = @hint.next(@game) }

pub fn hide_hint() { @hint = :hidden }
