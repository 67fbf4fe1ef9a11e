// What a hint adds to the picture, beneath the web.
import ./play

pub view HintMarks() {
  layout = play.game.layout

  match play.hint {
    :hidden | :good => {}
    :knot(knot) => {
      for bead in knot.houses {
        <circle class="house" cx={layout[bead].x} cy={layout[bead].y} r="27"/>
      }
      for bead in knot.wells {
        <rect
          class="well"
          x={layout[bead].x - 25}
          y={layout[bead].y - 25}
          width="50"
          height="50"
          rx="5"
        />
      }
    }
    :golden(thread) => {
      (from, to) = (layout[thread.from], layout[thread.to])
      <path class="golden-thread" d="M{from.x} {from.y}L{to.x} {to.y}"/>
    }
    :spots(plan) => {
      carry = plan.next() else return
      (from, to) = (layout[carry.bead], carry.to)
      <path class="trail" d="M{to.x} {to.y}L{from.x} {from.y}"/>
      <circle class="golden-spot" cx={to.x} cy={to.y} r="25"/>
    }
  }
}
