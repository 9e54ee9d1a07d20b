// Plays the cues, as a few short notes each.
import browser
import ./cues { Cue }
import ./saved

// A browser allows sound only after a click or a key press, so this is made for the first note.
var audio: AudioContext? = none

// Notes are in semitones above middle C. Any of these sound well together.
const pentatonic = [12, 14, 16, 19, 21, 24, 26, 28]

pub fn play(cue: Cue) {
  if saved.is_muted { return }
  match cue {
    :ping(desk) => chime([pentatonic[desk % pentatonic.size]], volume: 0.06)
    :bundle => chime([-12, 0, 7], gap: 0.015, length: 0.5)
    :urgent_sent => chime([31, 31], gap: 0.11, length: 0.1, volume: 0.05)
    :urgent_warning => chime([35], length: 0.07)
    :on_time => chime([19, 24], volume: 0.05)
    :late => chime([-5, -11], gap: 0.15, volume: 0.2)
    :won => chime([0, 4, 7, 12, 16], gap: 0.1, length: 0.9)
    :lost => chime([3, 2, 1, 0], gap: 0.22, length: 0.5)
  }
}

// `gap` and `length` are in seconds.
fn chime(notes: [Int], gap: F64 = 0.07, length: F64 = 0.25, volume: F64 = 0.1) {
  if @audio is none and window.supports("AudioContext") { @audio = AudioContext() }
  context = @audio else return
  for index, note in notes {
    start = context.current_time + gap * F64(index)
    tone = OscillatorNode(context, frequency: 261.63 * (2.0).pow(F64(note) / 12.0), type: :triangle)
    fader = GainNode(context)
    fader.gain.set_value_at_time(volume, start)
    fader.gain.exponential_ramp_to_value_at_time(0.001, start + length)
    tone.connect(fader)
    fader.connect(context.destination)
    tone.start(start)
    tone.stop(start + length)
  }
}
