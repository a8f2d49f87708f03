// The page's few sounds, which are made as they're played.
import browser
import storage

live muted = storage.slot("muted", false)
pub live is_muted = @muted.value

// A browser allows sound only after a click or a key press, so this is made for the first note.
var audio: AudioContext? = none

// A pentatonic scale, in hertz, so that any of its notes go together.
const scale = [262.0, 294.0, 330.0, 392.0, 440.0, 523.0, 587.0]

pub fn toggle() { @muted.set(not @is_muted) }

// Each lamp has a note of its own.
pub fn lamp_hung(lamp: Size) { note(scale[lamp % scale.size], delay: 0.0, seconds: 0.35) }

// A win plays the notes of all the district's lamps, an octave up, over a low hum.
pub fn district_lit(lamp_count: Size) {
  note(scale[0] / 2.0, delay: 0.0, seconds: 2.4)
  for lamp in 0..=lamp_count {
    note(2.0 * scale[lamp % scale.size], delay: 0.12 * F64(lamp), seconds: 1.4)
  }
}

fn note(frequency: F64, delay: F64 = 0.0, seconds: F64 = 1.0) {
  if @is_muted { return }
  if @audio is none and window.supports("AudioContext") { @audio = AudioContext() }
  context = @audio else return
  start = context.current_time + delay
  tone = OscillatorNode(context, frequency: frequency, type: :triangle)
  volume = GainNode(context, gain: 0.0)
  volume.gain.set_value_at_time(0.0, start)
  volume.gain.linear_ramp_to_value_at_time(0.09, start + 0.01)
  volume.gain.exponential_ramp_to_value_at_time(0.001, start + seconds)
  tone.connect(volume)
  volume.connect(context.destination)
  tone.start(start)
  tone.stop(start + seconds)
}
