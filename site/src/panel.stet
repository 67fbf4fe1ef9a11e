// The words and buttons beside the picture, during a game.
import icons { Icon }
import ./advice { Advice }
import ./new_web
import ./play

pub view Panel() {
  <section>
    <header>
      <h2 id="count" tabindex="-1" aria-live="polite" aria-atomic="true">
        <b>"{play.crossings.size}"</b>
        if play.crossings.size == 1 { " crossing" } else { " crossings" }
      </h2>
      <TakeBackButton/>
    </header>
    <p id="advice" role="status" tabindex="-1"><Advice/></p>
    <div class="tools"><ScissorsButton/><HintButton/></div>
    <footer>
      <button class="ghost" on.click={new_web.deal_again(play.game.web.bead_count)}>
        "New web"
      </button>
      <button
        class="ghost"
        on.click={
          play.open_form()
          Window.focus("question")
        }
      >
        "Change worries"
      </button>
      if play.hint != :hidden {
        <button
          class="ghost"
          on.click={
            play.hide_hint()
            focus_in_game("hint")
          }
        >
          "Hide the hint"
        </button>
      }
    </footer>
  </section>
}

// A phone may have been scrolled to reach the button that's gone, so this brings the web back too.
pub fn focus_in_game(id: Str) {
  Window.scroll_to("page")
  Window.focus(id)
}

// Above the advice, it holds still from one press to the next, and long advice can't push it away.
view TakeBackButton() {
  <button id="take-back" disabled={not play.can_take_back} on.click={take_back()}>
    <Icon name={icons.rotate_ccw}/>"Take back"
  </button>
}

fn take_back() {
  play.take_back()
  if not play.can_take_back { Window.focus("advice") }
}

// This is one button throughout, so that it keeps the focus.
view ScissorsButton() {
  <button
    id="scissors"
    class.primary={play.game.snipped is none and not play.has_scissors}
    on.click={use_scissors()}
  >
    if play.game.snipped is not none {
      <Icon name={icons.undo_2}/>"Tie it back"
    } else if play.has_scissors {
      <Icon name={icons.x}/>"Not yet"
    } else {
      <Icon name={icons.scissors}/>"Snip a thread"
    }
  </button>
}

view HintButton() {
  <button id="hint" disabled={play.hint.is_last()} on.click={show_hint()}>
    <Icon name={icons.sparkles}/>
    if play.hint == :hidden { "Hint" } else { "Another hint" }
  </button>
}

// A disabled button can't keep the focus. On the advice, one more Enter does no harm.
fn show_hint() {
  play.show_next_hint()
  if play.hint.is_last() { Window.focus("advice") }
}

fn use_scissors() {
  if play.game.snipped is not none {
    play.tie_back()
  } else if play.has_scissors {
    play.put_scissors_away()
  } else {
    play.take_scissors()
  }
}
