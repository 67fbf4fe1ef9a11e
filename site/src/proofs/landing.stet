part of landing

proof fn what_one_carry_needs(carry: Carry, threads: [Thread], layout: Layout) {
  claim is_flat(threads, with_carry(layout, carry))
    == (is_in_every_crossing(carry.bead, threads, layout) and uncrosses(carry, threads, layout))

  spec carried = with_carry(layout, carry)
  prove every one in threads {
    every other in threads {
      (one == other or cross(one, other, carried) == cross(other, one, carried))
        and (one.holds(carry.bead)
          or other.holds(carry.bead)
          or cross(one, other, carried) == cross(one, other, layout))
    }
  }
}

spec fn middle_of_square(point: Point) -> Point {
  Point { x: min((point.x + 6) / 12 * 12, 996), y: min((point.y + 6) / 12 * 12, 996) }
}

proof fn squares_cover_the_forehead(point: Point) {
  require forehead.has(point)

  spec middle = middle_of_square(point)
  claim middles_of_squares().has(middle) and points_of_square(middle).has(point)
  claim distance_squared(middle, point) <= 18 * 18

  prove middles_of_squares()[(middle.x - 60) / 12 * rows + (middle.y - 84) / 12] == middle
  prove points_of_square(middle)[(point.x - middle.x + 6) * 12 + point.y - middle.y + 6] == point
}

proof fn patch_covers_a_middle(game: Game, carry: Carry) {
  require has_clear_patch(game, carry)

  spec middle = middle_of_square(carry.to)
  claim middles_of_squares().has(middle) and points_of_square(middle).has(carry.to)
  claim wins_by(game, carry) and wins_by(game, Carry { bead: carry.bead, to: middle })

  squares_cover_the_forehead(carry.to)
}
