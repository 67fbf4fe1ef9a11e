// Worries, as a sentence quotes them. A browser that translates the page may send its words away,
// so these are marked to be left alone.
import ./crossings { Bead, Thread }
import ./worries

pub view Quoted(bead: Bead, is_whole: Bool = false) {
  name = worries.names[bead]

  <span translate="no">"“{if is_whole { name.whole } else { name.label }}”"</span>
}

pub view Ends(thread: Thread, is_whole: Bool = false) {
  <Quoted bead={thread.from} is_whole={is_whole}/>
  " and "
  <Quoted bead={thread.to} is_whole={is_whole}/>
}
