// Soft chimes, which are off until they're asked for.
import browser
import icons { Icon }
import ./play

// This is a pentatonic scale in hertz, so any of its notes sound well together.
const notes = [220.0, 261.63, 293.66, 329.63, 392.0, 440.0, 523.25, 587.33, 659.25]
const lullaby = [659.25, 523.25, 392.0, 329.63, 261.63]

var is_on = false
var last_count = play.crossings.size

// A browser allows sound only after a click, so this is made when the chimes are first turned on.
var audio: AudioContext? = none

pub view SoundButton() {
  <button
    class="ghost"
    aria-label="Chimes"
    data-tip="Chimes"
    aria-pressed={@is_on}
    on.click={toggle()}
  >
    <Icon name={if @is_on { icons.volume_2 } else { icons.volume_x }}/>
  </button>
}

fn toggle() {
  @is_on = not @is_on
  if @audio is none and window.supports("AudioContext") { @audio = AudioContext() }
  ring(notes[4])
}

// The notes climb as the crossings go. The pause keeps a quick drag from jangling.
task chime_for_progress {
  restart on play.crossings.size

  await sleep(150ms)
  count = play.crossings.size
  if 0 < count < @last_count { ring(notes[max(notes.size - count.ceil_div(3), 0)]) }
  @last_count = count
}

task sing_lullaby {
  run while play.is_asleep

  for frequency in lullaby {
    ring(frequency)
    await sleep(850ms)
  }
}

fn ring(frequency: F64) {
  if not @is_on { return }
  context = @audio else return
  now = context.current_time
  tone = OscillatorNode(context, frequency: frequency, type: :sine)
  volume = GainNode(context)
  volume.gain.set_value_at_time(0.0, now)
  volume.gain.linear_ramp_to_value_at_time(0.1, now + 0.02)
  volume.gain.exponential_ramp_to_value_at_time(0.0005, now + 3.0)
  tone.connect(volume)
  volume.connect(context.destination)
  tone.start(now)
  tone.stop(now + 3.0)
}
