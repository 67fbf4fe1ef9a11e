import math { tau }
import ./crossings { Bead, Thread }
import ./keys
import ./play
import ./pointer
import ./quotes { Ends }

// The beads whose threads are thickened.
live tugged: List<Bead> = [pointer.bead, keys.bead].filter_map(bead => bead)

pub view Threads() {
  if play.game.snipped is some(cut) {
    <LooseEnd bead={cut.from} lost={cut.to}/>
    <LooseEnd bead={cut.to} lost={cut.from}/>
  }
  for thread in play.game.threads() key (thread.from, thread.to) { <OneThread thread={thread}/> }
}

// What a screen reader calls each thread's button.
pub view SnipNames() {
  for thread in play.game.threads() key (thread.from, thread.to) {
    <span id="snip-{thread.from}-{thread.to}">
      "Snip between " <Ends thread={thread} is_whole/>
    </span>
  }
}

view OneThread(thread: Thread) {
  (from, to) = (play.game.layout[thread.from], play.game.layout[thread.to])
  line = "M{from.x} {from.y}L{to.x} {to.y}"

  // This button is for keyboards and screen readers. The pointer finds its own thread.
  if play.has_scissors {
    <path
      class="aim"
      class.aimed={pointer.thread == thread}
      d={line}
      role="button"
      tabindex="0"
      aria-labelledby="snip-{thread.from}-{thread.to}"
      on.focus={pointer.give_way()}
      on.click={snip_focused(thread)}
      on.keydown={snip_by_key(thread, event)}
      on.keydown.escape={
        play.put_scissors_away()
        Window.focus("scissors")
      }
    />
  }
  <path
    id="thread-{thread.from}-{thread.to}"
    class="thread"
    class.crossed={play.crossings.any(pair => pair.first == thread or pair.second == thread)}
    class.outside-knot={play.hint is :knot(knot) and not knot.has(thread)}
    class.tugged={@tugged.any(bead => thread.holds(bead))}
    d={line}
  />
}

fn snip_by_key(thread: Thread, event: KeyEvent) {
  if event.repeat or event.key is not "Enter" | " " { return }
  event.prevent_default()
  snip_focused(thread)
}

// The thread's button goes with it, so a bead takes the focus, unless the farewell is about to.
fn snip_focused(thread: Thread) {
  play.snip(thread)
  if play.game.snipped == thread and not play.is_asleep { Window.focus("bead-{thread.from}") }
}

// What's left of the snipped thread at one bead, curling toward the bead that it lost.
view LooseEnd(bead: Bead, lost: Bead) {
  (from, to) = (play.game.position_of(bead), play.game.position_of(lost))
  degrees = (to.y - from.y).atan2(to.x - from.x) * 360.0 / tau

  <g transform="translate({from.x} {from.y}) rotate({degrees})">
    <path
      class="loose-end"
      style.--stretch={from.distance_to(to) / 110.0}
      d="M0 0H24c12 0 28 4 30 -6s-14 -12 -13 -3"
    />
  </g>
}
