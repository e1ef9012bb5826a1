// A few chimes, which are all on one pentatonic scale.
import browser
import storage

live muted = storage.slot("muted", false)
pub live is_muted = @muted.value

pub fn toggle() { @muted.set(not @is_muted) }

// The notes are in semitones above middle C.
pub table Tune | notes: List<Int>     | gap: F64 | ring: F64 {
  call         | [7]                  | 0.0      | 0.15
  vouch        | [12, 16]             | 0.1      | 0.35
  accuse       | [2, -3]              | 0.09     | 0.25
  smoke        | [28, 21, 14, 7]      | 0.04     | 0.3
  witness      | [-12, 0, 7, 12]      | 0.02     | 2.0
  blunder      | [9, 4, 9, 4, -3]     | 0.1      | 0.2
  victory      | [0, 4, 7, 9, 12, 16] | 0.11     | 1.0
}

pub fn play(tune: Tune, after_seconds: F64 = 0.0) {
  // Nothing is heard while the sound is off.
  claim if old @is_muted { Speaker.ring never called }

  if not @is_muted { Speaker.ring(tune, after_seconds) }
}

// It's a port so that a test can listen.
pub port Speaker {
  ring(tune: Tune, after_seconds: F64)
}

pub data BrowserSpeaker {}

pub BrowserSpeaker is Speaker {
  fn ring(self, tune: Tune, after_seconds: F64) { strike_notes(tune, after_seconds) }
}

// A browser allows sound only after a click or a key press, so this is made for the first note.
var audio: AudioContext? = none

fn strike_notes(tune: Tune, after_seconds: F64) {
  if @audio is none and window.supports("AudioContext") { @audio = AudioContext() }
  context = @audio else return
  for place, note in tune.notes {
    strike(context, note, context.current_time + after_seconds + F64(place) * tune.gap, tune.ring)
  }
}

fn strike(context: AudioContext, note: Int, start: F64, seconds: F64) {
  tone = OscillatorNode(context, frequency: 261.63 * (2.0).pow(F64(note) / 12.0), type: :triangle)
  volume = GainNode(context)
  volume.gain.set_value_at_time(0.1, start)
  volume.gain.exponential_ramp_to_value_at_time(0.001, start + seconds)
  tone.connect(volume)
  volume.connect(context.destination)
  tone.start(start)
  tone.stop(start + seconds)
}
