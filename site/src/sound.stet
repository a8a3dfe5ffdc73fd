// The office's noises, which are made on the spot.
import browser
import storage

live muted = storage.slot("permit-office-muted", false)
pub live is_muted = @muted.value

// A browser allows sound only after a click or a key press, so this is made for the first note.
var audio: AudioContext? = none

// A pentatonic scale, in hertz, with a note for each card in a circle.
const scale = [392.0, 440.0, 523.3, 587.3, 659.3, 784.0, 880.0, 1046.5, 1318.5]

pub fn toggle() { @muted.set(not @is_muted) }

pub fn flick() { tone(:triangle, 520.0, 160.0, seconds: 0.07, volume: 0.12) }

pub fn shredder() { tone(:sawtooth, 95.0, 60.0, seconds: 0.5, volume: 0.1) }

// The counter's bell rings higher as the circle grows.
pub fn bell(size: Int, delay: F64 = 0.2) {
  tone(:sine, scale[size - 1], scale[size - 1], seconds: 0.7, volume: 0.1, delay: delay)
}

pub fn stamp(size: Int) {
  tone(:triangle, 170.0, 40.0, seconds: 0.2, volume: 0.6)
  for card in 1..=size { bell(card, delay: 0.25 + 0.07 * F64(card)) }
}

// A note that slides from one pitch to another as it fades.
fn tone(wave: OscillatorType, from: F64, to: F64, seconds: F64, volume: F64, delay: F64 = 0.0) {
  if @is_muted { return }
  if @audio is none and window.supports("AudioContext") { @audio = AudioContext() }
  context = @audio else return
  start = context.current_time + delay
  end = start + seconds

  note = OscillatorNode(context, type: wave)
  note.frequency.set_value_at_time(from, start)
  note.frequency.exponential_ramp_to_value_at_time(to, end)
  loudness = GainNode(context)
  loudness.gain.set_value_at_time(volume, start)
  loudness.gain.exponential_ramp_to_value_at_time(0.001, end)

  note.connect(loudness)
  loudness.connect(context.destination)
  note.start(start)
  note.stop(end)
}
