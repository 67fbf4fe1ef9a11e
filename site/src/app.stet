import widgets/toasts { ToastList }
import widgets/tooltips { Tooltips }
import ./farewell { Farewell }
import ./keys
import ./leaving
import ./mood
import ./panel { Panel }
import ./pin
import ./play
import ./pointer
import ./sky { Sky }
import ./sound { SoundButton }
import ./stage { Stage }
import ./worry_form { WorryForm }

// The page promises that worries aren't saved or sent, so this list has nothing that could do
// either.
view Page() uses Intl, Media, Random, Window {
  <div
    class="night dark"
    on.keydown={keys.take_over()}
    on.keydown.escape={play.put_scissors_away()}
  >
    <Sky tension={mood.tension}/>
    <main id="page" class.pinned={pointer.is_pressed} style.--pinned-height="{pin.page_height}px">
      <h1>"Let One " <em>"Worry"</em> " Go"</h1>
      <div class="panel">
        if play.is_asleep and play.game.snipped is some(cut) {
          <Farewell snipped={cut}/>
        } else if play.is_writing {
          <WorryForm/>
        } else {
          <Panel/>
        }
      </div>
      <div class="picture"><Stage/></div>
      <SoundButton/>
    </main>
    <ToastList/>
    <Tooltips/>
  </div>
}
