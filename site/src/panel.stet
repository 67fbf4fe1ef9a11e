// The words and buttons beside the picture.
import ./play

pub view Panel() {
  <h2 id="count">{play.crossings.size.with_noun("crossing", "crossings")}</h2>
}
