import ./mood
import ./panel { Panel }
import ./play
import ./sky { Sky }
import ./stage { Stage }
import ./worry_form { WorryForm }

view Page() {
  <div class="night dark">
    <Sky tension={mood.tension}/>
    <main>
      <h1>"Let One " <em>"Worry"</em> " Go"</h1>
      <div class="picture"><Stage/></div>
      <div class="panel">
        if play.is_writing { <WorryForm/> } else { <Panel/> }
      </div>
    </main>
  </div>
}
