// Sounds each word in the ear on the side that it touched.
import browser
import storage

import ./rules/hearing { Whiff }
import ./rules/melody { hertz, pitch_of }

data Note { pitch: F64, volume: F64, pan: F64 = 0.0, delay: F64 = 0.0, is_buzzy: Bool = false }

var audio: AudioContext? = none
pub live is_awake = @audio is not none

live muting = storage.slot("is_muted", false)
pub live is_muted = @muting.value

pub fn toggle_muting() { @muting.set(not @is_muted) }

// A browser lets sound start only when a key or a mouse button is pressed, or a finger is lifted,
// so each of those calls this.
pub action wake() {
  restart if running

  if @audio is none and window.supports("AudioContext") { @audio = AudioContext() }
  context = @audio else return

  // If the browser refuses, the game goes on in silence.
  if context.state != :running {
    await context.resume() catch _ {}
  }
}

pub fn play_word(whiff: Whiff) {
  puff = whiff.strongest.puff
  play(Note {
    pitch: pitch_of(puff.id),
    volume: 0.04 + 0.1 * F64(puff.strength) / 1000.0,
    pan: 0.85 * whiff.strongest.side.sign,
    is_buzzy: whiff.speaker().role == :rival,
  })
}

pub fn play_arrival() {
  for i, semitones in [-12, 0, 4, 7, 12, 16] {
    play(Note { pitch: hertz(semitones), volume: 0.08, delay: 0.2 + 0.09 * F64(i) })
  }
}

fn play(note: Note) {
  context = @audio else return

  // Until the browser allows sound its clock stands still, so notes would pile up and play at once.
  if @is_muted or context.state != :running { return }
  start = context.current_time + note.delay
  end = start + if note.is_buzzy { 0.45 } else { 1.6 }

  tone = OscillatorNode(
    context,
    frequency: note.pitch,
    type: if note.is_buzzy { :sawtooth } else { :sine },
  )
  volume = GainNode(context, gain: 0)
  volume.gain.set_value_at_time(0, start)
  volume.gain.linear_ramp_to_value_at_time(note.volume, start + 0.015)
  volume.gain.exponential_ramp_to_value_at_time(0.0005, end)
  panner = StereoPannerNode(context, pan: note.pan)

  tone.connect(volume)
  volume.connect(panner)
  panner.connect(context.destination)
  tone.start(start)
  tone.stop(end)
}
