import ./crossings { Thread }
import ./play
import ./pointer

pub view Threads() {
  for thread in play.game.threads() key (thread.from, thread.to) { <OneThread thread={thread}/> }
}

view OneThread(thread: Thread) {
  (from, to) = (play.game.layout[thread.from], play.game.layout[thread.to])

  <path
    id="thread-{thread.from}-{thread.to}"
    class="thread"
    class.crossed={play.crossings.any(pair => pair.first == thread or pair.second == thread)}
    class.tugged={pointer.bead is some(bead) and thread.holds(bead)}
    d="M{from.x} {from.y}L{to.x} {to.y}"
  />
}
