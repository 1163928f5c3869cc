// The town's few sounds, which are all made from struck tones.
import browser
import storage

// These are semitones above middle C, and any of them sound well together.
const pentatonic_scale = [0, 2, 4, 7, 9, 12, 14, 16, 19, 21, 24]
const middle_c = 261.63

// A tower bell's overtones, as multiples of its note.
const bell_overtones = [0.5, 1.0, 1.2, 1.5, 2.0, 2.7]

live setting = storage.slot("sound", true)

pub live is_on = @setting.value

// A browser allows sound only after a click or a key press, so this is made for the first tone.
var audio: AudioContext? = none

pub fn toggle() { @setting.set(not @is_on) }

// The notice that something wasn't saved stays up until this setting has been saved too.
pub fn save_if_failed() {
  if @setting.has_failed { @setting.set(@is_on) }
}

// Each house has a note of its own.
pub fn doorbell(house: Size, delay_seconds: F64 = 0.0) {
  semitones = F64(pentatonic_scale[house % pentatonic_scale.size])
  strike(middle_c * F64(2).pow(semitones / 12.0), delay_seconds, 0.7, 0.12)
}

pub fn tower_bell() {
  for stroke in 0..3 {
    for overtone in bell_overtones {
      strike(1.5 * middle_c * overtone, F64(stroke) * 0.7, 2.6 / overtone, 0.05)
    }
  }
}

fn strike(frequency: F64, delay_seconds: F64, ring_seconds: F64, loudness: F64) {
  if not @is_on { return }
  if @audio is none and window.supports("AudioContext") { @audio = AudioContext() }
  context = @audio else return

  start = context.current_time + delay_seconds
  tone = OscillatorNode(context, frequency: frequency)
  volume = GainNode(context)
  volume.gain.set_value_at_time(loudness, start)
  volume.gain.exponential_ramp_to_value_at_time(0.0005, start + ring_seconds)
  tone.connect(volume)
  volume.connect(context.destination)
  tone.start(start)
  tone.stop(start + ring_seconds)
}
