// The sounds of a run: a plop for each potato, and a few notes for a bed that's graded.
import browser
import icons { Icon }
import storage
import ./rules/bed { Gauge }

// A pentatonic scale in hertz, from the smallest potato down, so that any run is in tune.
const plop_pitches = [587.3, 523.3, 440.0, 392.0, 329.6, 293.7, 261.6]
const fanfare_pitches = [523.3, 659.3, 784.0, 1046.5]

live muted = storage.slot("harvester-belt-muted", false, shows_notice: false)

var audio: AudioContext? = none

// A browser only allows sound that's begun by a click or a key press, so a handler calls this.
pub fn wake() {
  if @audio is none and window.supports("AudioContext") { @audio = AudioContext() }
}

pub fn plop(size: Gauge) { ring(plop_pitches[size - 1], length: 0.16, slide: 0.6) }

pub fn fanfare() {
  for beat, pitch in fanfare_pitches { ring(pitch, delay: 0.11 * F64(beat), length: 0.5) }
}

// A note that dies away, while its pitch is multiplied by `slide`.
fn ring(pitch: F64, delay: F64 = 0.0, length: F64 = 0.2, slide: F64 = 1.0) {
  if @muted.value { return }
  if @audio is some(context) { Speaker.play(context, pitch, delay, length, slide) }
}

// Every note goes through this port, where a test can hear it.
pub port Speaker {
  play(context: AudioContext, pitch: F64, delay: F64, length: F64, slide: F64)
}

pub data WebSpeaker {}

pub WebSpeaker is Speaker {
  fn play(self, context: AudioContext, pitch: F64, delay: F64, length: F64, slide: F64) {
    start = context.current_time + delay
    tone = OscillatorNode(context, frequency: pitch, type: :triangle)
    tone.frequency.set_value_at_time(pitch, start)
    tone.frequency.exponential_ramp_to_value_at_time(pitch * slide, start + length)
    volume = GainNode(context)
    volume.gain.set_value_at_time(0.12, start)
    volume.gain.exponential_ramp_to_value_at_time(0.001, start + length)
    tone.connect(volume)
    volume.connect(context.destination)
    tone.start(start)
    tone.stop(start + length)
  }
}

pub view SoundButton() {
  <button
    class="ghost icon"
    aria-label="Sound"
    data-tip={if @muted.value { "Sound is off" } else { "Sound is on" }}
    aria-pressed={not @muted.value}
    on.click={@muted.set(not @muted.value)}
  >
    <Icon name={if @muted.value { icons.volume_x } else { icons.volume_2 }}/>
  </button>
}
