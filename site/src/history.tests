import ./helpers { between, dealt }

const here = Point { x: 400, y: 300 }
const there = Point { x: 300, y: 200 }

fn drag_through(edit history: History, bead: Bead, path: [Point]) {
  for place in path { history.drag(bead, place) }
  history.let_go()
}

// The game after each press, until there's nothing to take back.
fn taken_back(take history: History) -> List<Game> {
  var games = List<Game>()
  while history.can_take_back() {
    history.take_back()
    games.push(history.game)
  }

  games
}

test "a drag is one move however far it wanders, and none if it ends where it began" {
  var history = History(dealt)
  drag_through(edit history, 0, [here, dealt.layout[0]])
  expect not history.can_take_back()
  drag_through(edit history, 0, [there, dealt.layout[0], here])
  first = history.game
  drag_through(edit history, 0, [there])
  expect taken_back(history) == [first, dealt]
}

test "a run ends when a move is made or taken back, and not at what isn't a move" {
  var history = History(dealt)
  history.nudge(2, here)
  drag_through(edit history, 0, [there, dealt.layout[0]])
  for place in [there, dealt.layout[5]] { history.nudge(5, place) }
  history.tie_back()
  history.nudge(2, there)
  expect taken_back(history) == [dealt]

  first = history.game
  history.snip(between(4, 5))
  history.take_back()
  history.nudge(2, here)
  expect taken_back(history) == [first, dealt]
}

test "a move that's made during a drag is taken back to that moment, and then the drag" {
  var history = History(dealt)
  history.drag(0, here)
  midway = history.game
  if each(true, false) { history.snip(between(4, 5)) } else { history.nudge(2, there) }
  drag_through(edit history, 0, [each(here, there, dealt.layout[0])])
  expect taken_back(history) == [midway, dealt]
}

test "no move is forgotten, however many there are" {
  var history = History(dealt)
  for count in 0..2500 { drag_through(edit history, 0, [[here, there][count % 2]]) }
  games = taken_back(history)
  expect games.size == 2500 and games.last() == dealt
}

// With so few beads and places, steps often undo each other.
type FewBead = Int where 0 <= it < 3
type Place = home | middle | off_the_edge

type Step = drag(FewBead, List<Place>) | arrow(FewBead, Place) | snip(Bool) | tie_back | take_back

fn point_of(place: Place, bead: Bead) -> Point {
  match place {
    :home => dealt.layout[bead]
    :middle => here
    :off_the_edge => Point { x: 400, y: 700 }
  }
}

// The model keeps each whole game that a move led to, with the bead whose run may go on.
test "any steps agree with a plain list of games" (steps: List<Step>) {
  var history = History(dealt), model: List<(Game, Bead?)> = [(dealt, none)]
  for step in steps {
    var game = model[model.size - 1].0, running: Bead? = none
    match step {
      :drag(bead, places) => {
        path = places.map(place => point_of(place, bead))
        drag_through(edit history, bead, path)
        if path.last() is some(end) { game.move(bead, end) }
      }
      :arrow(bead, place) => {
        history.nudge(bead, point_of(place, bead))
        game.move(bead, point_of(place, bead))
        running = bead
        if model[model.size - 1].1 == running { _ = model.pop() }
      }
      :snip(is_good) => {
        thread = between(4, if is_good { 6 } else { 5 })
        history.snip(thread)
        game.snip(thread)
      }
      :tie_back => {
        history.tie_back()
        game.tie_back()
      }
      :take_back => {
        history.take_back()
        if model.size > 1 { _ = model.pop() }
        game = model[model.size - 1].0
        model[model.size - 1].1 = none
      }
    }

    if game != model[model.size - 1].0 { model.push((game, running)) }
    expect history.game == game and history.can_take_back() == (model.size > 1)
  }

  expect taken_back(history) == model.map(entry => entry.0).reversed()[1..]
}
