import ./sky { Sky }
import ./stage { Stage }

view Page() {
  <div class="night dark">
    <Sky tension={1.0}/>
    <main>
      <h1>"Let One " <em>"Worry"</em> " Go"</h1>
      <div class="picture"><Stage/></div>
    </main>
  </div>
}
