// How the moon feels, which follows the game a little way behind.
import ./play
import ./position { blend }

// Even one crossing leaves this much of the scowl.
const least_tension = 0.3
const easing_ms = 220.0

// This runs from 0 for calm to 1 for a full scowl.
pub var tension = 1.0

live goal = if play.crossings.is_empty() {
  0.0
} else {
  blend(
    least_tension,
    1.0,
    min(F64(play.crossings.size) / F64(play.crossings_as_dealt), 1.0).sqrt(),
  )
}

task ease_tension {
  run while @tension != @goal

  var last_frame = await Window.next_frame()
  loop {
    now = await Window.next_frame()
    eased = blend(@goal, @tension, ((last_frame - now) / easing_ms).exp())
    @tension = if (eased - @goal).abs() < 0.002 { @goal } else { eased }
    last_frame = now
  }
}
