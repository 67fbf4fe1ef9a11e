// How the moon feels, which follows the game a little way behind.
import ./play
import ./position { blend }

// Even one crossing leaves this much of the scowl.
const least_tension = 0.3
const easing_ms = 220.0
const dream_seconds = 6.0

// This runs from 0 for calm to 1 for a full scowl.
pub var tension = 1.0
var seconds_asleep = 0.0

live goal = if play.crossings.is_empty() {
  0.0
} else {
  blend(
    least_tension,
    1.0,
    min(F64(play.crossings.size) / F64(play.crossings_as_dealt), 1.0).sqrt(),
  )
}

task ease_tension {
  run while @tension != @goal

  var last_frame = await Window.next_frame()
  loop {
    now = await Window.next_frame()
    eased = blend(@goal, @tension, ((last_frame - now) / easing_ms).exp())
    @tension = if (eased - @goal).abs() < 0.002 { @goal } else { eased }
    last_frame = now
  }
}

task fall_asleep {
  restart on play.is_asleep

  @seconds_asleep = 0.0
  if not play.is_asleep { return }
  if Window.matches_media("(prefers-reduced-motion: reduce)") { @seconds_asleep = dream_seconds }
  start = await Window.next_frame()
  while @seconds_asleep < dream_seconds {
    now = await Window.next_frame()
    @seconds_asleep = (now - start) / 1000.0
  }
}

// Rises smoothly from 0 to 1 between these two seconds of the ending.
pub fn dream_between(start: F64, end: F64) -> F64 {
  share = ((@seconds_asleep - start) / (end - start)).clamp(0.0, 1.0)
  share * share * (3.0 - 2.0 * share)
}
