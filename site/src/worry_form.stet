// The first panel, where the player types over as many made-up worries as they like.
import ./beads { hue }
import ./crossings { Bead }
import ./new_web
import ./panel { focus_in_game }
import ./play
import ./web { BeadCount }
import ./worries

table Load   | label: Str   | bead_count: BeadCount {
  little     | "A little"   | 8
  lot        | "A lot"      | 10
  everything | "Everything" | 12
}

pub view WorryForm() {
  <form on.submit={start()}>
    <p>"The moon can’t sleep. Untangle its worries, and find the one thread that has to go."</p>
    <div role="group" aria-labelledby="question">
      <h2 id="question" tabindex="-1">"What’s on your mind?"</h2>
      <small>"Type over a few, or keep these. Nothing is saved or sent."</small>
      <div class="worries">
        for bead in play.game.web.beads() { <WorryField bead={bead}/> }
      </div>
    </div>
    <div class="start">
      <div class="loads" role="group" aria-label="How much is on your mind">
        for load in Load.all { <LoadButton load={load}/> }
      </div>
      <button id="begin" class="primary">"Start untangling"</button>
    </div>
  </form>
}

fn start() {
  play.close_form()
  focus_in_game("count")
}

// A browser's autocomplete would keep what's typed, and its spelling checker or its translator may
// send it away.
view WorryField(bead: Bead) {
  next_id = if bead + 1 < play.game.web.bead_count { "worry-{bead + 1}" } else { "begin" }

  <span class="worry" style.--hue={hue(bead)}>
    <label class="sr-only" for="worry-{bead}">"Worry {bead + 1}"</label>
    <input
      id="worry-{bead}"
      translate="no"
      autocomplete="off"
      spellcheck="false"
      placeholder={worries.made_up[bead]}
      value={worries.typed[bead]}
      on.input={write(bead, value, event.selection?.1 else value.size)}
      on.keydown.enter.prevent={Window.focus(next_id)}
    />
    if worries.is_full(bead) {
      <small id="full-{bead}" role="alert">"{worries.longest} characters is the most."</small>
    }
  </span>
}

// This does the job of `maxlength`, which counts an emoji as several characters and may split one.
fn write(bead: Bead, text: Str, caret: Int) {
  before_caret = worries.write(bead, text, caret)
  if worries.typed[bead] != text { Window.place_caret("worry-{bead}", before_caret) }
  if worries.is_full(bead) { Window.scroll_into_view("full-{bead}") }
}

view LoadButton(load: Load) {
  is_chosen = play.game.web.bead_count == load.bead_count

  <button
    type="button"
    aria-pressed={is_chosen}
    on.click={if not is_chosen { new_web.deal_again(load.bead_count) }}
  >
    {load.label}
  </button>
}
