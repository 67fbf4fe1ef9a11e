// The moves: drag a bead, snip a thread, or tie it back.
import ./crossings {
  Bead, Crossing, Layout, Thread, find_crossings, is_flat, stands_clear, times_listed, touch_at,
}
import ./forehead
import ./geometry { Along, Point }
import ./position { Position }
import ./web { Web, without }

part proofs/game

// `snipped` has room for one thread, so there's no way to hold a game in which two are cut.
pub type Game { pub readonly web: Web, pub readonly layout: Layout, pub readonly snipped: Thread? }
  claim if @snipped is some(thread) { @web.threads.has(thread) }
  claim every point in @layout { forehead.has(point) }

pub fn Game.new(take web: Web, layout: Layout) -> Game {
  proved require every point in layout { forehead.has(point) }
  claim identical(result.web, old web) and result.layout == layout and result.snipped is none

  Game { web, layout, snipped: none }
}

// Where a bead's middle is, for drawing and for the pointer.
pub fn Game.position_of(self, bead: Bead) -> Position { Position.of(@layout[bead]) }

// The threads that are still whole.
pub fn Game.threads(self) -> List<Thread> {
  claim every thread: Thread { result.has(thread) == @is_whole(thread) }
  claim every thread: Thread { result.count_of(thread) == Int(@is_whole(thread)) }

  without(@web.threads, @snipped)
}

pub spec fn Game.is_whole(self, thread: Thread) -> Bool {
  @web.threads.has(thread) and thread != @snipped
}

// Whether these are two whole threads with a point in common, other than a bead that they share.
spec fn Game.are_touching(self, one: Thread, other: Thread) -> Bool {
  one != other
    and @is_whole(one)
    and @is_whole(other)
    and any at: Along { touch_at(one, other, @layout, at) }
}

// This is the list that the page counts. It has each pair that touches once, and no other pair.
pub fn Game.crossings(self) -> List<Crossing> {
  claim never panics
  claim terminates
  claim every one: Thread {
    every other: Thread {
      times_listed(one, other, result) == Int(@are_touching(one, other))
    }
  }

  found = find_crossings(@threads(), @layout)
  prove every one: Thread {
    every other: Thread {
      times_listed(one, other, found) == Int(@are_touching(one, other))
    }
  } by {
    if one != other { crossings.crossing_is_exact(one, other, @layout) }
  }

  found
}

// It doesn't matter which thread was snipped.
pub fn Game.is_won(self) -> Bool {
  claim never panics
  claim terminates
  claim result == is_flat(without(@web.threads, @snipped), @layout)

  @crossings().is_empty()
}

// Some arrangement in which the whole threads lie flat, if a good snip has been made.
pub fn Game.flat_layout(self) -> Layout? {
  claim (result is not none) == (@snipped is some(cut) and @web.is_good(cut))
  claim if result is some(layout) {
    is_flat(@threads(), layout) and every bead in 0..@web.bead_count {
      forehead.has(layout[bead]) and stands_clear(bead, layout, @web.bead_count)
    }
  }

  if @web.outcome(try @snipped) is :good(layout) { layout } else { none }
}

pub fn Game.move(edit self, bead: Bead, to: Point) {
  claim if forehead.has(to) { @layout[bead] == to }
  claim every other: Bead { other == bead or @layout[other] == (old @layout)[other] }
  claim identical(@web, old @web) and @snipped == old @snipped

  @layout[bead] = forehead.pull_inside(to)
}

// Does nothing if a thread is already cut.
pub fn Game.snip(edit self, thread: Thread) {
  claim if old @snipped is none and @web.threads.has(thread) {
    @snipped == thread
  } else {
    @snipped == old @snipped
  }

  claim identical(@web, old @web) and @layout == old @layout

  if @snipped is none and @web.threads.has(thread) { @snipped = thread }
}

pub fn Game.tie_back(edit self) {
  claim @snipped is none
  claim identical(@web, old @web) and @layout == old @layout

  @snipped = none
}

// Where every bead is, and which thread is cut: all that a move can change.
pub data Standing { layout: Layout, snipped: Thread? }

pub spec fn Standing.suits(self, web: Web) -> Bool {
  (if @snipped is some(thread) { web.threads.has(thread) })
    and every point in @layout { forehead.has(point) }
}

pub fn Game.standing(self) -> Standing { Standing { layout: @layout, snipped: @snipped } }

pub fn Game.go_back_to(edit self, earlier: Standing) {
  proved require earlier.suits(@web)
  claim @layout == earlier.layout and @snipped == earlier.snipped and identical(@web, old @web)

  @layout = earlier.layout
  @snipped = earlier.snipped
}

// The rule for winning, in terms that share no geometry with the code.
pub proof fn won_just_when_nothing_touches(game: Game) {
  claim game.is_won() == every one: Thread {
    every other: Thread { not game.are_touching(one, other) }
  }

  spec found = game.crossings()
  if found.first() is some(pair) { prove game.are_touching(pair.first, pair.second) }
}

pub proof fn nobody_wins_without_snipping_the_knot(game: Game) {
  require game.is_won()
  claim game.snipped is some(thread) and game.web.knot.has(thread)

  if game.snipped is some(thread) {
    if not game.web.knot.has(thread) {
      web.only_a_snip_in_the_knot_works(game.web, thread, game.layout)
    }
  } else {
    web.no_web_lies_flat_as_dealt(game.web, game.layout)
  }
}
