// The picture, from back to front.
import ./beads { Beads }
import ./dream { Dream }
import ./face { Face }
import ./hint_marks { HintMarks }
import ./marks { Mark, mark_crossings }
import ./mood
import ./pin
import ./play
import ./pointer
import ./position { Position, stage_height, stage_width }
import ./sky { Pillow }
import ./threads { SnipNames, Threads }

const outline_width = 2.5
const middle_of_web = Position { x: 400.0, y: 300.0 }

fn pointer_position(event: PointerEvent) -> Position {
  Position { x: event.x * stage_width / event.width, y: event.y * stage_width / event.width }
}

fn press(event: PointerEvent) {
  if event.button != 0 { return }
  pointer.press(event.id, pointer_position(event))
  held = play.held else return

  // The browser would focus whatever is drawn under the pointer, which may not be the held bead.
  event.prevent_default()
  if pointer.holder?.id == event.id { Window.focus("bead-{held}") }
}

// Only HTML can be marked as not to be translated, so the whole picture is, for its worries' sake.
// The words that a screen reader gets for it are kept outside.
pub view Stage() {
  <div
    translate="no"
    class.pinned={pointer.is_pressed}
    style.--pinned-x="{pin.picture.x}px"
    style.--pinned-y="{pin.picture.y}px"
    style.--pinned-width="{pin.picture.width}px"
    style.--pinned-height="{pin.picture.height}px"
  >
    <Picture/>
  </div>
  <div hidden>
    <span id="stage-name">
      if play.is_asleep {
        "The moon, fast asleep"
      } else {
        "A web of worries on the moon’s forehead"
      }
    </span>
    <span id="bead-help">"The arrow keys move it."</span>
    if play.has_scissors { <SnipNames/> }
  </div>
}

view Picture() {
  live looking_at = pointer.bead.map(bead => play.game.position_of(bead)) else middle_of_web
  live faded = mood.dream_between(0.5, 1.2)

  <svg
    id="stage"
    class.asleep={play.is_asleep}
    class.snipping={play.has_scissors}
    class.over-bead={pointer.bead is not none}
    class.holding={play.held is not none}
    viewBox="0 0 {stage_width} {stage_height}"
    role="group"
    aria-labelledby="stage-name"
    on.pointerdown={press(event)}
    on.pointermove={pointer.move(event.id, pointer_position(event))}
    on.pointerup={pointer.lift(event.id)}
    on.pointercancel={pointer.cancel(event.id)}
    on.pointerleave={pointer.leave(event.id)}
  >
    <g class="moon">
      <Face tension={mood.tension} sleep={mood.dream_between(2.0, 4.5)} looking_at={@looking_at}/>
      if play.is_asleep {
        <Dream/>
      } else {
        <HintMarks/>
        <Threads/>
      }
    </g>
    <Pillow/>
    if @faded < 1.0 { <g opacity={1.0 - @faded}><Beads/></g> }
    <Marks/>
  </svg>
}

// These are drawn last, so that no bead ever covers one.
view Marks() {
  <g class="marks" stroke-width={outline_width} aria-hidden="true">
    for at, mark in mark_crossings(play.crossings, play.game.layout) key at {
      <g class="mark" transform="translate({mark.middle.x} {mark.middle.y})">
        <Discs mark={mark}/>
        // This paints over the outlines where the discs overlap, so that they read as one mark.
        if mark.discs.size > 1 {
          <g class="inside"><Discs mark={mark} inset={outline_width / 2.0}/></g>
        }
        if mark.count > 1 { <text y="4.5">"{mark.count}"</text> }
      </g>
    }
  </g>
}

view Discs(mark: Mark, inset: F64 = 0.0) {
  for at, disc in mark.discs key at {
    <circle
      cx={disc.middle.x - mark.middle.x}
      cy={disc.middle.y - mark.middle.y}
      r={disc.radius - inset}
    />
  }
}
