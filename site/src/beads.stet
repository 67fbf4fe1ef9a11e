import ./crossings { Bead }
import ./play
import ./position { Position }

// Stepping by five twelfths of the color wheel keeps the first few hues far apart.
pub fn hue(bead: Bead) -> Int { (200 + 150 * bead) % 360 }

pub view Beads() {
  for bead in play.game.web.beads() { <OneBead bead={bead}/> }
}

view OneBead(bead: Bead) {
  spot = Position.of(play.game.layout[bead])

  <g id="bead-{bead}" class="bead" style.--hue={hue(bead)} transform="translate({spot.x} {spot.y})">
    <circle class="glass" r="18"/>
    <ellipse class="shine" cx="-5" cy="-7" rx="6" ry="4"/>
  </g>
}
