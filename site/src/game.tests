import ./deal { deal }
import ./helpers/games { solved }

test "a second snip is refused until the first is tied back" {
  var game = deal(8, 1)
  (first, second) = (game.web.threads[0], game.web.threads[1])
  game.snip(first)
  game.snip(second)
  expect game.threads() == game.web.threads[1..]
  game.tie_back()
  game.snip(second)
  expect game.threads().has(first) and not game.threads().has(second)
}

test "a win is lost by tying the thread back, or by piling up two beads" {
  var game = solved(deal(10, 2))
  expect game.is_won()
  if each(true, false) { game.tie_back() } else { game.move(0, game.layout[1]) }
  expect not game.is_won()
}

test "in a heap of any size of web, every pair of whole threads is counted" {
  var game = deal(each(8, 10, 12), 3)
  if each(false, true) { game.snip(game.web.added_thread) }
  for bead in game.web.beads() { game.move(bead, forehead.middle) }
  whole = game.threads().size
  expect game.crossings().size == whole * (whole - 1) / 2
}
