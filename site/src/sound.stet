// The shop's few sounds, which are made on the spot.
import browser
import storage

live muting = storage.slot("muted", false)
pub live is_muted = @muting.value

// A browser allows sound only after a click or a key press, so this is made for the first note.
var audio: AudioContext? = none

pub fn toggle() { @muting.set(not @is_muted) }

// Every click sounds the same, so the ear can't find the cure.
pub fn click() { make_notes([1400.0], :square, 0.025) }

pub fn buzz() { make_notes([130.0, 98.0], :sawtooth, 0.2) }

pub fn chime() { make_notes([659.3, 987.8], :triangle, 0.4) }

pub fn fanfare() {
  make_notes([392.0, 523.3, 659.3, 784.0, 1046.5], :triangle, 1.2)
}

pub fn sigh() { make_notes([392.0, 349.2, 311.1], :triangle, 0.8) }

fn make_notes(notes: [F64], wave: OscillatorType, seconds: F64) {
  if @is_muted { return }
  if @audio is none and window.supports("AudioContext") { @audio = AudioContext() }
  context = @audio else return
  for i, frequency in notes {
    start = context.current_time + F64(i) * 0.11
    tone = OscillatorNode(context, frequency: frequency, type: wave)
    volume = GainNode(context)
    volume.gain.set_value_at_time(0.08, start)
    volume.gain.exponential_ramp_to_value_at_time(0.001, start + seconds)
    tone.connect(volume)
    volume.connect(context.destination)
    tone.start(start)
    tone.stop(start + seconds)
  }
}
