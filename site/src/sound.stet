// Each step has a note of its own, so a trick is a tune, and a forgotten step breaks it off.
import browser
import storage
import ./rules/lessons { Lesson }
import ./script { Pose }

// The semitones of a pentatonic scale, in which no two notes clash.
const scale = [0, 2, 4, 7, 9, 12, 14, 16]

live setting = storage.slot("sound", false)

pub live is_on = @setting.value

// A browser allows sound only after a click or a key press, so this is made for the first note.
var audio: AudioContext? = none

pub fn toggle() {
  @setting.set(not @is_on)
  chime([0, 7])
}

pub fn accompany(pose: Pose) {
  match pose {
    :resting => {}
    :doing(step) => chime([note_of(step), note_of(step) + 7])
    :hesitating(_) => chime([-5, -6], gap: 0.45)
  }
}

// The notes climb as more of the nest catches.
pub fn kindle(count: Size) { chime([scale[count % 5] + 12 * (count / 5) - 24]) }

pub fn hatch() { chime([0, 4, 7, 12, 16]) }

fn note_of(step: Lesson) -> Int { scale[Int(step) % scale.size] }

// Rings notes that are given in semitones from a high C, `gap` seconds apart.
fn chime(notes: [Int], gap: F64 = 0.14) {
  if not @is_on { return }
  if @audio is none and window.supports("AudioContext") { @audio = AudioContext() }
  context = @audio else return
  for at, note in notes {
    start = context.current_time + F64(at) * gap
    tone = OscillatorNode(context, frequency: 523.25 * F64(2).pow(F64(note) / 12.0), type: :sine)
    volume = GainNode(context, gain: 0.0)
    volume.gain.set_value_at_time(0.0, start)
    volume.gain.linear_ramp_to_value_at_time(0.12, start + 0.02)
    volume.gain.exponential_ramp_to_value_at_time(0.001, start + 1.2)
    tone.connect(volume)
    volume.connect(context.destination)
    tone.start(start)
    tone.stop(start + 1.2)
  }
}
