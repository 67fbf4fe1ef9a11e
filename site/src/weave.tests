fn woven_from(seed: Int, bead_count: BeadCount) -> Web {
  var rng = random.new(seed)
  weave(bead_count, edit rng)
}

// The distances are written out, so that they don't shrink along with the weaver's own.
fn expect_good_puzzle(woven: Web) {
  middles = woven.woven_layout.map(Position.of)
  for bead in woven.beads() {
    expect middles[..bead].all(other => other.distance_to(middles[bead]) >= 115.0)
    for thread in web.without(woven.threads, woven.added_thread) {
      if thread.holds(bead) { continue }
      expect middles[bead].distance_to_segment(middles[thread.from], middles[thread.to]) >= 30.0
    }
  }

  hopeless = woven.threads.count(snipped => {
    rest = web.without(woven.threads, snipped)
    find_knot(rest, woven.bead_count) is some(found) and found.is_in(rest)
  })

  expect 1 <= woven.threads.size - hopeless <= 3
}

test "a web is woven with room to spare, and at most three snips that could work" {
  set_time_limit(120s)
  expect_good_puzzle(woven_from(each(0..15), each(8, 10, 12)))
}

test "any seed weaves such a web" (seed: Int, bead_count: BeadCount) {
  set_time_limit(120s)
  expect_good_puzzle(woven_from(seed, bead_count))
}

fn outcomes_of(woven: Web) -> Map<Thread, Outcome> {
  Map.of(woven.threads, thread => (thread, woven.outcome(thread)))
}

test "webs 7 and 1 each have just their three known good snips" {
  for (seed, good) in [(7, [(1, 3), (4, 6), (5, 8)]), (1, [(1, 7), (2, 3), (5, 6)])] {
    woven = woven_from(seed, 8)
    found = woven.threads.filter(thread => woven.is_good(thread))
    expect found.map(thread => (thread.from + 1, thread.to + 1)) == good
  }
}

test "a web is refused if any snip is misjudged, or isn't judged" {
  woven = woven_from(1, 8)
  var outcomes = outcomes_of(woven)
  thread = each(woven.threads)
  if each(true, false) {
    outcomes[thread] = if woven.is_good(thread) {
      :hopeless(woven.knot)
    } else {
      :good(woven.woven_layout)
    }
  } else {
    _ = outcomes.swap_remove(thread)
  }

  expect Web.checked(8, woven.threads, woven.knot, woven.added_thread, woven.woven_layout, outcomes)
    is none
}

test "a web is refused if its evidence is wrong" {
  good = woven_from(1, 8)
  (threads, added_thread, woven_layout) = (good.threads, good.added_thread, good.woven_layout)
  (rest, outcomes) = (web.without(threads, added_thread), outcomes_of(good))
  expect Web.checked(8, threads, good.knot, added_thread, woven_layout, outcomes) == good
  expect Web.checked(8, threads, good.knot, rest[0], woven_layout, outcomes) is none
  expect Web.checked(8, rest, good.knot, rest[0], woven_layout, outcomes) is none
  expect Web.checked(8, threads, good.knot, added_thread, [forehead.middle; max_beads], outcomes)
    is none
}

test "a web is refused if a bead has no threads" {
  good = woven_from(1, 8)
  expect Web.checked(
    9,
    good.threads,
    good.knot,
    good.added_thread,
    good.woven_layout,
    outcomes_of(good),
  ) is none
}
