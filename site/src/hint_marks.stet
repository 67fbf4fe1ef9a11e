// What a hint adds to the picture, beneath the web.
import ./hints { first_misplaced }
import ./play

pub view HintMarks() {
  (web, layout) = (play.game.web, play.game.layout)

  match play.hint {
    :hidden => {}
    :knot => {
      for bead in web.knot.houses {
        <circle class="house" cx={layout[bead].x} cy={layout[bead].y} r="27"/>
      }
      for bead in web.knot.wells {
        <rect
          class="well"
          x={layout[bead].x - 25}
          y={layout[bead].y - 25}
          width="50"
          height="50"
          rx="5"
        />
      }
    }
    :thread => {
      if play.game.snipped == web.culprit { return }
      (from, to) = (layout[web.culprit.from], layout[web.culprit.to])
      <path class="culprit" d="M{from.x} {from.y}L{to.x} {to.y}"/>
    }
    :places => {
      bead = first_misplaced(play.game) else return
      (from, to) = (layout[bead], web.solution[bead])
      <path class="trail" d="M{to.x} {to.y}L{from.x} {from.y}"/>
      <circle class="place" cx={to.x} cy={to.y} r="25"/>
    }
  }
}
