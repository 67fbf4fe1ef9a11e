// The last panel, once the moon is asleep.
import ./crossings { Thread }
import ./new_web
import ./quotes { Ends }

pub view Farewell(snipped: Thread) {
  <section>
    <h2 tabindex="-1" autofocus>"All quiet."</h2>
    <p id="released">"You let go of the thread between " <Ends thread={snipped} is_whole/> "."</p>
    <p>"The rest will keep until morning. Stay a while, and breathe with the moon."</p>
    <button
      on.click={
        new_web.start_over()
        Window.focus("question")
      }
    >
      "Untangle another"
    </button>
  </section>
}
