import ./helpers/games { between, dealt, here, there }

fn drag_through(edit history: History, bead: Bead, path: [Point]) {
  history.pick_up(bead)
  for place in path { history.move(bead, place) }
  history.put_down()
}

// The game after each press, until there's nothing to take back.
fn taken_back(take history: History) -> List<Game> {
  var games = List<Game>()
  while history.can_take_back() {
    history.take_back()
    games.push(history.game)
  }

  games
}

test "a drag is one move however far it wanders, and none if it ends where it began" {
  var history = History(dealt)
  drag_through(edit history, 0, [here, dealt.layout[0]])
  expect not history.can_take_back()
  drag_through(edit history, 0, [there, dealt.layout[0], here])
  first = history.game
  drag_through(edit history, 0, [there])
  expect taken_back(history) == [first, dealt]
}

test "a run ends when a move is made or taken back, and not at what isn't a move" {
  var history = History(dealt)
  history.move(2, here)
  drag_through(edit history, 0, [there, dealt.layout[0]])
  for place in [there, dealt.layout[5]] { history.move(5, place) }
  history.tie_back()
  history.move(2, there)
  expect taken_back(history) == [dealt]

  first = history.game
  history.snip(between(4, 5))
  history.take_back()
  history.move(2, here)
  expect taken_back(history) == [first, dealt]
}

test "no other move is made during a drag, so one that ends where it began is none" {
  var history = History(dealt)
  history.pick_up(0)
  history.move(0, here)
  midway = history.game
  if each(true, false) { history.snip(between(4, 5)) } else { history.move(2, there) }
  expect history.game == midway
  end = each(here, there, dealt.layout[0])
  history.move(0, end)
  history.put_down()
  expect taken_back(history) == if end == dealt.layout[0] { [] } else { [dealt] }
}

test "no move is forgotten, however many there are" {
  var history = History(dealt)
  for count in 0..2500 { drag_through(edit history, 0, [[here, there][count % 2]]) }
  games = taken_back(history)
  expect games.size == 2500 and games.last() == dealt
}

// With so few beads and places, steps often undo each other.
type FewBead = Int where 0 <= it < 3
type Place = home | middle | off_the_edge

type Key = arrow(FewBead, Place) | snip(Bool) | tie_back | take_back

// A drag has the pointer's places, each with any keys that are pressed on the way to it.
type Step = drag(FewBead, List<(List<Key>, Place)>) | key(Key)

fn point_of(place: Place, bead: Bead) -> Point {
  match place {
    :home => dealt.layout[bead]
    :middle => here
    :off_the_edge => Point { x: 400, y: 700 }
  }
}

fn thread_of(is_good: Bool) -> Thread {
  between(4, if is_good { 6 } else { 5 })
}

fn press(edit history: History, key: Key) {
  match key {
    :arrow(bead, place) => history.move(bead, point_of(place, bead))
    :snip(is_good) => history.snip(thread_of(is_good))
    :tie_back => history.tie_back()
    :take_back => history.take_back()
  }
}

// The model keeps each whole game that a move led to, with the bead whose run may go on.
test "any steps agree with a plain list of games" (steps: List<Step>) {
  var history = History(dealt), model: List<(Game, Bead?)> = [(dealt, none)]
  for step in steps {
    var game = model[model.size - 1].0, running: Bead? = none
    if step is :key(key) { press(edit history, key) }
    match step {
      :drag(bead, path) => {
        history.pick_up(bead)
        for (keys, place) in path {
          for key in keys {
            press(edit history, key)
            if key is :arrow(other, to) and other == bead { game.move(bead, point_of(to, bead)) }
            expect history.game == game
          }

          history.move(bead, point_of(place, bead))
          game.move(bead, point_of(place, bead))
        }

        history.put_down()
      }
      :key(:arrow(bead, place)) => {
        game.move(bead, point_of(place, bead))
        running = bead
        if model[model.size - 1].1 == running { _ = model.pop() }
      }
      :key(:snip(is_good)) => game.snip(thread_of(is_good))
      :key(:tie_back) => game.tie_back()
      :key(:take_back) => {
        if model.size > 1 { _ = model.pop() }
        game = model[model.size - 1].0
        model[model.size - 1].1 = none
      }
    }

    if game != model[model.size - 1].0 { model.push((game, running)) }
    expect history.game == game and history.can_take_back() == (model.size > 1)
  }

  expect taken_back(history) == model.map(entry => entry.0).reversed()[1..]
}
