import unicode
import ./crossings { Bead, bead_radius }
import ./keys
import ./labels { place_labels }
import ./play
import ./pointer
import ./position { Position }
import ./worries

// Stepping by five twelfths of the color wheel keeps the first few hues far apart.
pub fn hue(bead: Bead) -> Int { (200 + 150 * bead) % 360 }

pub view Beads() {
  all = play.game.web.beads()
  places = place_labels(
    all.map(bead => play.game.position_of(bead)),
    all.map(bead => worries.names[bead].label),
  )

  for bead in all { <Label bead={bead} place={places[bead]}/> }
  for bead in all { <OneBead bead={bead}/> }
}

// A label keeps up with its bead, and only glides when it changes sides.
view Label(bead: Bead, place: Position) {
  middle = play.game.position_of(bead)

  <g transform="translate({middle.x} {middle.y})" aria-hidden="true">
    <text
      class="label"
      style.--bead-x="{middle.x}px"
      style.--columns={unicode.display_width(worries.names[bead].label)}
      style.--across="{place.x - middle.x}px"
      style.--down="{place.y - middle.y}px"
    >
      {worries.names[bead].label}
    </text>
  </g>
}

view OneBead(bead: Bead) {
  middle = play.game.position_of(bead)

  <g
    id="bead-{bead}"
    class="bead"
    class.touched={pointer.bead == bead}
    class.keyed={keys.bead == bead}
    style.--hue={hue(bead)}
    transform="translate({middle.x} {middle.y})"
    tabindex="0"
    role="application"
    aria-roledescription="bead"
    aria-describedby="bead-help"
    aria-label={worries.names[bead].whole}
    on.keydown={nudge(bead, event)}
    on.keyup={play.update_spots()}
    on.focus={keys.focus_on(bead)}
    on.blur={
      keys.focus_on(none)
      play.update_spots()
    }
  >
    <circle class="halo" r="29"/>
    <path class="arrows" d="M-46 -11v22l16 -11zM46 -11v22l-16 -11z"/>
    <circle class="glass" r={bead_radius}/>
    <ellipse class="shine" cx="-5" cy="-7" rx="6" ry="4"/>
  </g>
}

fn nudge(bead: Bead, event: KeyEvent) {
  if event.ctrl or event.alt or event.meta { return }
  step = if event.shift { 1.0 } else { 12.0 }
  (across, down) = match event.key {
    "ArrowLeft" => (-step, 0.0)
    "ArrowRight" => (step, 0.0)
    "ArrowUp" => (0.0, -step)
    "ArrowDown" => (0.0, step)
    else => return
  }

  event.prevent_default()
  play.nudge(bead, across, down)
}
