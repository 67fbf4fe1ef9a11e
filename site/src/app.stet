import ./mood
import ./panel { Panel }
import ./sky { Sky }
import ./stage { Stage }

view Page() {
  <div class="night dark">
    <Sky tension={mood.tension}/>
    <main>
      <h1>"Let One " <em>"Worry"</em> " Go"</h1>
      <div class="picture"><Stage/></div>
      <div class="panel"><Panel/></div>
    </main>
  </div>
}
