// Piling beads together, or onto a thread, never hides a crossing. These claims are about a whole
// game, before or after its snip, and about the list that the page counts.
import ./crossings { Bead, Thread, times_listed }
import ./game { Game }
import ./geometry { Along, coincide }
import ./web { threads_at, without }

// Whether a bead is at any point of a whole thread that it isn't tied to, even at one of its ends.
spec fn rests_on(game: Game, bead: Bead, under: Thread) -> Bool {
  (point, from, to) = (game.layout[bead], game.layout[under.from], game.layout[under.to])
  bead < game.web.bead_count
    and game.is_whole(under)
    and not under.holds(bead)
    and any at: Along { coincide(point, point, from, to, at) }
}

spec fn are_piled(game: Game, top: Bead, bottom: Bead) -> Bool {
  top != bottom
    and max(top, bottom) < game.web.bead_count
    and game.layout[top] == game.layout[bottom]
}

// Without this, a claim about each of a bead's threads could be a claim about nothing.
pub proof fn every_bead_keeps_two_threads(game: Game, bead: Bead) {
  require bead < game.web.bead_count
  claim threads_at(bead, game.threads()) >= if game.snipped is none { 3 } else { 2 }

  if game.snipped is some(cut) {
    prove game.web.threads.count_of(cut) == 1
    snip_takes_only_its_thread(game.web.threads, cut, bead)
  }
}

proof fn snip_takes_only_its_thread(threads: [Thread], cut: Thread, bead: Bead) {
  claim threads_at(bead, without(threads, cut)) >= threads_at(bead, threads) - threads.count_of(cut)

  if threads.size > 0 {
    snip_takes_only_its_thread(threads[..threads.size - 1], cut, bead)
  }
}

pub proof fn bead_on_thread_is_counted(game: Game, bead: Bead, own: Thread, under: Thread) {
  require rests_on(game, bead, under) and game.is_whole(own) and own.holds(bead)
  claim times_listed(own, under, game.crossings()) == 1

  geometry.meeting_is_exact(
    game.layout[bead],
    game.layout[bead],
    game.layout[under.from],
    game.layout[under.to],
  )

  // So the bead lies on the thread by the code's own test, which makes a crossing.
  crossings.bead_on_thread_hides_nothing(bead, own, under, game.layout)
}

pub proof fn pile_is_counted(game: Game, top: Bead, bottom: Bead, one: Thread, other: Thread) {
  require are_piled(game, top, bottom) and one != other
  require game.is_whole(one) and one.holds(top) and game.is_whole(other) and other.holds(bottom)
  claim times_listed(one, other, game.crossings()) == 1
}

pub proof fn bead_on_thread_never_wins(game: Game, bead: Bead, under: Thread) {
  require rests_on(game, bead, under)
  claim not game.is_won()

  every_bead_keeps_two_threads(game, bead)
  if game.threads().first_where(thread => thread.holds(bead)) is some(own) {
    bead_on_thread_is_counted(game, bead, own, under)
  }
}

pub proof fn pile_never_wins(game: Game, top: Bead, bottom: Bead) {
  require are_piled(game, top, bottom)
  claim not game.is_won()

  // One thread each wouldn't do, since it could be the thread between the two.
  every_bead_keeps_two_threads(game, top)
  every_bead_keeps_two_threads(game, bottom)
  if game.threads().first_where(thread => thread.holds(top)) is some(one) {
    if game.threads().first_where(thread => thread.holds(bottom) and thread != one) is some(other) {
      pile_is_counted(game, top, bottom, one, other)
    }
  }
}
