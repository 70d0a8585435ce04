// The sound of the school bell.
import browser

// A browser allows sound only after a click or a key press, so this is made for the first ring.
var audio: AudioContext? = none

pub fn ring() {
  if @audio is none and window.supports("AudioContext") { @audio = AudioContext() }
  context = @audio else return

  // A bell's overtones aren't whole multiples of its note.
  for (frequency, loudness) in [(880.0, 0.16), (2430.0, 0.05), (4750.0, 0.015)] {
    strike(context, frequency, loudness)
  }
}

fn strike(context: AudioContext, frequency: F64, loudness: F64) {
  now = context.current_time
  tone = OscillatorNode(context, frequency: frequency)
  volume = GainNode(context)
  volume.gain.set_value_at_time(loudness, now)
  volume.gain.exponential_ramp_to_value_at_time(0.001, now + 1.2)
  tone.connect(volume)
  volume.connect(context.destination)
  tone.start(now)
  tone.stop(now + 1.2)
}
