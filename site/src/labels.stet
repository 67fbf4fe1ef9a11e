// Finds each bead's name a place where it covers as little as it can.
import ./position { Position, stage_width }

// These suit the largest type that beads.css uses.
const letter_width = 11.5
const line_height = 28.0

// A label keeps out of a square of this size round each bead.
const room_for_bead = 44.0

const middle_height = 290.0

data Area { middle: Position, width: F64, height: F64 }

// Takes the middle of each bead, and returns the middle of its label.
pub fn place_labels(beads: [Position], names: [Text]) -> List<Position> {
  var taken = beads.map(bead => Area { middle: bead, width: room_for_bead, height: room_for_bead })
  for at, bead in beads {
    best =
      choices(bead, width_of(names[at])).min_by(area => taken.sum(other => shared(area, other)))
    taken.push(best else panic("a label has no choices"))
  }

  taken[beads.size..].map(area => area.middle)
}

// East Asian characters and emoji come late in Unicode, and are about twice as wide as the rest.
fn width_of(name: Str) -> F64 {
  var letters = 0.0
  for letter in name.chars {
    letters += if letter >= '⺀' { 2.2 } else { 1.0 }
  }

  min(letters * letter_width, stage_width)
}

// The first choices face away from the middle of the web, where there are fewer threads.
fn choices(bead: Position, width: F64) -> List<Area> {
  outward = (room_for_bead + line_height) / (if bead.y < middle_height { -2.0 } else { 2.0 })
  aside = (room_for_bead + width) / (if bead.x < stage_width / 2.0 { -2.0 } else { 2.0 })
  shifts = [(0.0, outward), (aside / 2.0, outward), (aside, 0.0), (0.0, -outward), (-aside, 0.0)]
  shifts.map(((across, down)) => {
    x = (bead.x + across).clamp(width / 2.0, stage_width - width / 2.0)
    Area { middle: Position { x, y: bead.y + down }, width, height: line_height }
  })
}

fn shared(one: Area, other: Area) -> F64 {
  across = (one.width + other.width) / 2.0 - (one.middle.x - other.middle.x).abs()
  down = (one.height + other.height) / 2.0 - (one.middle.y - other.middle.y).abs()
  max(across, 0.0) * max(down, 0.0)
}
