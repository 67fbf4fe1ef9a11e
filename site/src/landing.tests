import ./deal { deal }
import ./helpers/games {
  between, dealt, layout_of, one_carry_from_winning, one_snip_from_winning, played, solved,
}
import ./web { BeadCount }

fn expect_win(game: Game, carry: Carry) {
  var after = copy game
  after.move(carry.bead, carry.to)
  expect after.is_won() and after.layout[carry.bead] == carry.to
  expect game.web.beads().count(other => distance_squared(after.layout[other], carry.to) < 36 * 36)
    == 1
}

test "five crossings that are all on one bead's threads are cleared by carrying that bead" {
  game = played(dealt, between(1, 3), layout_of(one_carry_from_winning))
  carry = find_winning_carry(game) else panic("no carry was found")
  expect game.crossings().size == 5 and carry.bead == 1
  expect_win(game, carry)
}

test "one stray bead can be carried back, and two can't" {
  var game = played(dealt, between(4, 6), layout_of(one_snip_from_winning))
  game.move(2, Point { x: 200, y: 200 })
  expect game.crossings().size == 10 and find_winning_carry(game)?.bead == 2
  game.move(1, Point { x: 700, y: 420 })
  expect game.crossings().size == 13 and find_winning_carry(game) is none
}

// The woven layout has a clear patch round every bead.
test "wherever one bead of a solved web is put, one carry wins" (
  seed: Int,
  bead_count: BeadCount,
  stray: Bead,
  to: Point,
) {
  set_time_limit(120s)
  var game = solved(deal(bead_count, seed))
  game.move(stray % bead_count, to)
  expect_win(game, find_winning_carry(game) else panic("no carry was found"))
}
