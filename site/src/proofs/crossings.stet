part of crossings

// The same places, measured from the other end of either thread or both. `overlap` measures from
// the shared bead, which may be at either end.
spec fn from_shared_bead(one: Thread, other: Thread, at: Along) -> Along {
  Along {
    first: if other.holds(one.to) { at.whole - at.first } else { at.first },
    second: if one.holds(other.to) { at.whole - at.second } else { at.second },
    whole: at.whole,
  }
}

spec fn share_a_bead(one: Thread, other: Thread) -> Bool {
  other.holds(one.from) or other.holds(one.to)
}

// Where the end that's shared with `other` is, and where the far end is.
spec fn near_and_far(one: Thread, other: Thread, layout: Layout) -> (Point, Point) {
  if other.holds(one.to) {
    (layout[one.to], layout[one.from])
  } else {
    (layout[one.from], layout[one.to])
  }
}

proof fn touch_from_hub(one: Thread, other: Thread, layout: Layout, at: Along) {
  require one != other and share_a_bead(one, other)

  spec ends = near_and_far(one, other, layout)
  spec turned = from_shared_bead(one, other, at)
  claim touch_at(one, other, layout, at)
    == (coincide(ends.0, ends.1, ends.0, near_and_far(other, one, layout).1, turned)
      and turned.first + turned.second > 0)
}

proof fn touch_is_found(one: Thread, other: Thread, layout: Layout, at: Along) {
  require one != other and touch_at(one, other, layout, at)
  claim cross(one, other, layout)

  if share_a_bead(one, other) {
    (hub, a) = near_and_far(one, other, layout)
    (_, b) = near_and_far(other, one, layout)
    touch_from_hub(one, other, layout, at)
    geometry.overlap_is_exact(hub, a, b)
  } else {
    geometry.meeting_is_exact(
      layout[one.from],
      layout[one.to],
      layout[other.from],
      layout[other.to],
    )
  }
}

proof fn crossing_has_a_touch(one: Thread, other: Thread, layout: Layout) {
  require one != other and cross(one, other, layout)
  claim any at: Along { touch_at(one, other, layout, at) }

  if share_a_bead(one, other) {
    (hub, a) = near_and_far(one, other, layout)
    (_, b) = near_and_far(other, one, layout)
    geometry.overlap_is_exact(hub, a, b)
    prove every at: Along {
      if coincide(hub, a, hub, b, at) and at.first + at.second > 0 {
        touch_at(one, other, layout, from_shared_bead(one, other, at))
      }
    } by {
      touch_from_hub(one, other, layout, from_shared_bead(one, other, at))
    }
  } else {
    geometry.meeting_is_exact(
      layout[one.from],
      layout[one.to],
      layout[other.from],
      layout[other.to],
    )
  }
}

proof fn none_listed_means_flat(threads: [Thread], layout: Layout) {
  spec total = threads.sum(first => threads.count(second => is_listed(first, second, layout)))
  claim (total == 0) == is_flat(threads, layout)

  prove every one in threads {
    every other in threads {
      (is_listed(one, other, layout) or is_listed(other, one, layout))
        == (one != other and cross(one, other, layout))
    }
  } by {
    each_pair_is_listed_once(one, other, layout)
  }
}

// How often a pair is listed when each of `firsts` is tried against each of `seconds`.
spec fn listings(pair: Crossing, firsts: [Thread], seconds: [Thread], layout: Layout) -> Int {
  if not is_listed(pair.first, pair.second, layout) { return 0 }
  firsts.count_of(pair.first) * seconds.count_of(pair.second)
}
