// The picture, from back to front.
import ./beads { Beads }
import ./face { Face }
import ./position { Position }
import ./sky { Pillow }
import ./threads { Threads }

const width = 800.0
const height = 860.0

pub view Stage() {
  <svg
    id="stage"
    viewBox="0 0 {width} {height}"
    role="group"
    aria-label="A web of worries on the moon's forehead"
  >
    <Face tension={1.0} sleep={0.0} looking_at={Position { x: 400.0, y: 300.0 }}/>
    <Pillow/>
    <Threads/>
    <Beads/>
  </svg>
}
