// The ending. The threads smooth into three lines across the brow, and the beads rise as stars.
import math { tau }
import ./beads { hue }
import ./crossings { Bead, Thread, bead_radius }
import ./forehead
import ./mood
import ./play
import ./position { Position, blend }

data BrowLine { height: F64, half_width: F64 }

const brow_lines = [
  BrowLine { height: 320.0, half_width: 120.0 },
  BrowLine { height: 372.0, half_width: 200.0 },
  BrowLine { height: 424.0, half_width: 165.0 },
]

pub view Dream() {
  <g class="dream" aria-hidden="true">
    for row, line in brow_lines key row {
      threads = threads_of_line(row)
      for at, thread in threads key at {
        <path class="brow-line" d={smoothed(thread, line, at, threads.size)}/>
      }
    }
    for place, bead in play.game.web.beads().sorted_by(other => play.game.layout[other].x)
        key place {
      <RisingStar bead={bead} place={place}/>
    }
    <g class="snores" opacity={mood.dream_between(4.5, 6.0)}>
      <text x="650" y="540">"z"</text>
      <text x="678" y="498">"z"</text>
      <text x="710" y="446">"z"</text>
    </g>
  </g>
}

// The highest threads make the highest line, from left to right, so that none has far to go.
fn threads_of_line(row: Int) -> List<Thread> {
  layout = play.game.layout
  all = play.game.threads().sorted_by(thread => layout[thread.from].y + layout[thread.to].y)
  all[all.size * row / brow_lines.size..all.size * (row + 1) / brow_lines.size].sorted_by(
    thread => layout[thread.from].x + layout[thread.to].x
  )
}

// The path of a thread that's on its way to being one of a line's equal pieces.
fn smoothed(thread: Thread, line: BrowLine, piece: Int, pieces: Int) -> Text {
  (a, b) = (play.game.position_of(thread.from), play.game.position_of(thread.to))
  (left, right) = if a.x <= b.x { (a, b) } else { (b, a) }
  progress = mood.dream_between(1.2, 4.2)

  // It goes slack on the way, and ripples.
  slack = 36.0 * progress * (1.0 - progress)
  points = List.filled_by(17, step => {
    share = F64(step) / 16.0
    goal = on_line(line, (F64(piece) + share) / F64(pieces))
    left
      .toward(right, share)
      .toward(goal, progress)
      .shifted(0.0, slack * (tau * (share - progress)).sin())
  })

  "M" + points.map(point => "{point.x.to_fixed(1)} {point.y.to_fixed(1)}").join("L")
}

// Each line is a shallow arch.
fn on_line(line: BrowLine, share: F64) -> Position {
  across = blend(-line.half_width, line.half_width, share)
  Position { x: F64(forehead.middle.x) + across, y: line.height + across * across / 1900.0 }
}

view RisingStar(bead: Bead, place: Int) {
  middle = play.game.position_of(bead).toward(in_the_sky(place), mood.dream_between(1.2, 5.0))
  shine = mood.dream_between(3.8, 5.2)

  <g style.--hue={hue(bead)} transform="translate({middle.x} {middle.y})">
    <circle r={blend(F64(bead_radius), 0.0, shine)}/>
    <g transform="scale({shine})">
      <path class="star" d="M0 -17Q2 -2 17 0Q2 2 0 17Q-2 2 -17 0Q-2 -2 0 -17"/>
    </g>
  </g>
}

// The stars make an arc over the moon, which spreads out where the corners leave room.
fn in_the_sky(place: Int) -> Position {
  angle = tau * blend(0.6, 0.9, F64(place) / F64(play.game.web.bead_count - 1))
  reach = 408.0 + angle.cos().abs() * (if place % 2 == 0 { 20.0 } else { 60.0 })
  Position.of(forehead.middle).shifted(reach * angle.cos(), reach * angle.sin())
}
