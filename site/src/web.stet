import ./crossings { Bead, Layout, Thread, find_crossings, is_flat, max_beads, stands_clear }
import ./forehead
import ./knot { Knot, is_tied }

pub type BeadCount = Int where 8 <= it <= max_beads

// With fewer threads than this, a bead would only be a bend in a longer thread.
const fewest_threads_at_bead = 3

// What a snip leaves: a layout in which the rest lies flat, or a knot that's still there.
pub type Outcome = good(Layout) | hopeless(Knot)

// A web carries the evidence that it's a fair puzzle, and can't be made without it.
pub type Web {
  pub readonly bead_count: BeadCount,
  pub readonly threads: List<Thread>,
  // This is why it can't lie flat as it is.
  pub readonly knot: Knot,
  // It was woven flat in this layout, and then this thread was added, which shows that some snip
  // works. The game doesn't use these two, since any good snip wins.
  pub readonly added_thread: Thread,
  pub readonly woven_layout: Layout,
  // What each snip would leave. The hints go by these.
  outcomes: Map<Thread, Outcome>,
}
  claim is_tied(@knot, @threads)
  claim @threads.has(@added_thread) and is_flat(without(@threads, @added_thread), @woven_layout)
  claim every point in @woven_layout { forehead.has(point) }
  claim every thread in @threads {
    thread.to < @bead_count and @threads.count(other => other == thread) == 1
  }
  claim every bead in 0..@bead_count { threads_at(bead, @threads) >= 3 }
  claim every thread in @threads {
    @outcomes.get(thread) is some(outcome)
      and is_borne_out(outcome, without(@threads, thread), @bead_count)
  }

fn is_borne_out(outcome: Outcome, rest: [Thread], bead_count: BeadCount) -> Bool {
  claim result == match outcome {
    :good(layout) => is_flat(rest, layout)
      and (every point in layout { forehead.has(point) })
      and every bead in 0..bead_count { stands_clear(bead, layout, bead_count) }
    :hopeless(knot) => is_tied(knot, rest)
  }

  match outcome {
    :good(layout) => find_crossings(rest, layout).is_empty()
      and layout.all(forehead.has)
      and crossings.beads(bead_count).all(bead => stands_clear(bead, layout, bead_count))
    :hopeless(knot) => knot.is_in(rest)
  }
}

pub spec fn threads_at(bead: Int, threads: [Thread]) -> Int {
  threads.count(thread => thread.from == bead or thread.to == bead)
}

pub fn without(threads: [Thread], snipped: Thread?) -> List<Thread> {
  threads.filter(thread => thread != snipped)
}

pub fn has_loose_bead(bead_count: BeadCount, threads: [Thread]) -> Bool {
  for bead in 0..bead_count {
    if threads.count(thread => thread.holds(bead)) < fewest_threads_at_bead { return true }
  }

  false
}

// Returns none unless the evidence holds up.
pub fn Web.checked(
  bead_count: BeadCount,
  threads: [Thread],
  knot: Knot,
  added_thread: Thread,
  woven_layout: Layout,
  outcomes: Map<Thread, Outcome>,
) -> Web? {
  is_fair = knot.is_in(threads)
    and threads.has(added_thread)
    and find_crossings(without(threads, added_thread), woven_layout).is_empty()
    and woven_layout.all(forehead.has)
    and not has_loose_bead(bead_count, threads)
    and threads.all(
      thread => thread.to < bead_count and threads.count(other => other == thread) == 1
    )
    and threads.all(
      thread => outcomes.get(thread) is some(outcome)
        and is_borne_out(outcome, without(threads, thread), bead_count)
    )
  if is_fair {
    Web { bead_count, threads, knot, added_thread, woven_layout, outcomes }
  } else {
    none
  }
}

// A check that refused everything would keep a Web's claims too, and no deal would ever end.
pub proof fn fair_web_is_accepted(web: Web) {
  claim Web.checked(
    web.bead_count, web.threads, web.knot, web.added_thread, web.woven_layout, web.outcomes,
  ) == web
}

// The meaning of a good snip: some arrangement, on the forehead or off it, lays the rest flat.
pub spec fn Web.can_lie_flat_without(self, snipped: Thread?) -> Bool {
  any layout: Layout { is_flat(without(@threads, snipped), layout) }
}

pub fn Web.outcome(self, snipped: Thread) -> Outcome {
  require @threads.has(snipped)
  claim is_borne_out(result, without(@threads, snipped), @bead_count)
  claim (result is :good(_)) == @can_lie_flat_without(snipped)

  outcome = @outcomes.get(snipped) else panic("a thread has no outcome")
  if outcome is :hopeless(left) {
    prove every layout: Layout { not is_flat(without(@threads, snipped), layout) } by {
      knot.knot_never_lies_flat(left, without(@threads, snipped), layout)
    }
  }

  outcome
}

pub fn Web.is_good(self, thread: Thread) -> Bool {
  claim result == (@threads.has(thread) and @can_lie_flat_without(thread))

  @threads.has(thread) and @outcome(thread) is :good(_)
}

// The page draws these beads, and the pointer chooses among them.
pub fn Web.beads(self) -> List<Bead> {
  claim result.size == @bead_count and every place, bead in result { bead == place }

  crossings.beads(@bead_count)
}

pub proof fn no_web_lies_flat_as_dealt(web: Web, layout: Layout) {
  claim not is_flat(web.threads, layout)

  knot.knot_never_lies_flat(web.knot, web.threads, layout)
}

pub proof fn some_snip_is_needed(web: Web) {
  claim not web.can_lie_flat_without(none)

  prove every layout: Layout { not is_flat(without(web.threads, none), layout) } by {
    no_web_lies_flat_as_dealt(web, layout)
  }
}

// The first hint relies on this.
pub proof fn only_a_snip_in_the_knot_works(web: Web, snipped: Thread, layout: Layout) {
  require not web.knot.has(snipped)
  claim not is_flat(without(web.threads, snipped), layout)

  knot.knot_outlasts_other_snips(web.knot, web.threads, snipped, without(web.threads, snipped))
  knot.knot_never_lies_flat(web.knot, without(web.threads, snipped), layout)
}
