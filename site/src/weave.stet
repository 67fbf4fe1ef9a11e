// Makes a web backward: weave one that lies flat, and then add the thread that knots it.
import random { Rng }
import ./crossings { Bead, Layout, Thread, beads, cross, max_beads }
import ./flat_search { find_flat_layout }
import ./forehead
import ./geometry { Point, distance_squared }
import ./knot { Knot }
import ./knot_search { find_knot }
import ./position { Position }
import ./web { BeadCount, Outcome, Web, has_loose_bead }

// A woven layout leaves this much room, so that a web can be won without a steady hand.
const bead_spacing = 115
const thread_clearance = 30.0

// With more ways to win than this, guessing would do as well as thinking.
const most_good_snips = 3

pub fn weave(bead_count: BeadCount, edit rng: Rng) -> Web {
  claim result.bead_count == bead_count

  loop {
    if try_weaving(bead_count, edit rng) is some(woven) { return woven }
  }
}

fn try_weaving(bead_count: BeadCount, edit rng: Rng) -> Web? {
  woven_layout = try scatter(bead_count, edit rng)
  var threads = join_neighbors(bead_count, woven_layout)
  if has_loose_bead(bead_count, threads) { return none }

  added_thread = try rng.choice(long_ways_across(bead_count, threads, woven_layout))
  threads.push(added_thread)

  // The threads are drawn and tabbed through in this order, which mustn't give the added one away.
  threads.sort_by(thread => (thread.from, thread.to))
  found = try find_knot(threads, bead_count)
  outcomes = try judge_snips(threads, found, bead_count)
  Web.checked(bead_count, threads, found, added_thread, woven_layout, outcomes)
}

// A thread that crossed just one other would make a knot that half of the web could undo.
fn long_ways_across(bead_count: BeadCount, threads: [Thread], layout: Layout) -> List<Thread> {
  all_pairs(bead_count).filter(pair => threads.count(thread => cross(pair, thread, layout)) >= 2)
}

// Returns none if too many snips are good, or if one can't be shown to be either good or hopeless.
fn judge_snips(threads: [Thread], first: Knot, bead_count: BeadCount) -> Map<Thread, Outcome>? {
  var knots: List<Knot> = [first], outcomes = Map<Thread, Outcome>(), suspects = List<Thread>()
  for thread in threads {
    // A snip can only work if it's in every knot, so each knot that's found settles many of them.
    if knots.first_where(known => not known.has(thread)) is some(missed) {
      outcomes[thread] = :hopeless(missed)
    } else if find_knot(web.without(threads, thread), bead_count) is some(found) {
      outcomes[thread] = :hopeless(found)
      knots.push(found)
    } else {
      suspects.push(thread)
      if suspects.size > most_good_snips { return none }
    }
  }

  for thread in suspects {
    outcomes[thread] = :good(try find_flat_layout(web.without(threads, thread), bead_count))
  }

  outcomes
}

// Returns none if the first beads happen to leave no room for the rest.
fn scatter(bead_count: BeadCount, edit rng: Rng) -> Layout? {
  var layout = [forehead.middle; max_beads], placed = 0
  for _ in 0..1000 {
    x = forehead.middle.x + rng.between(-forehead.radius, forehead.radius)
    point = Point { x, y: rng.between(0, forehead.lowest) }
    is_crowded =
      layout[..placed].any(other => distance_squared(point, other) < bead_spacing * bead_spacing)
    if is_crowded or not forehead.has(point) { continue }

    layout[placed] = point
    placed += 1
    if placed == bead_count { return layout }
  }

  none
}

fn all_pairs(bead_count: BeadCount) -> List<Thread> {
  beads(bead_count).flat_map(to => beads(to).map(from => Thread { from, to }))
}

// Adds every thread that fits, shortest first.
fn join_neighbors(bead_count: BeadCount, layout: Layout) -> List<Thread> {
  var threads = List<Thread>()
  for thread in all_pairs(bead_count)
      .sorted_by(pair => distance_squared(layout[pair.from], layout[pair.to])) {
    if threads.any(other => cross(thread, other, layout)) { continue }
    if beads(bead_count).any(bead => grazes(thread, bead, layout)) { continue }
    threads.push(thread)
  }

  threads
}

fn grazes(thread: Thread, bead: Bead, layout: Layout) -> Bool {
  (from, to) = (Position.of(layout[thread.from]), Position.of(layout[thread.to]))
  not thread.holds(bead)
    and Position.of(layout[bead]).distance_to_segment(from, to) < thread_clearance
}
