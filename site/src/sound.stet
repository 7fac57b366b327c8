// The choir's voices. A die's number is its note, and its row is its register.
import browser
import storage
import ./choir { Face, Faces, Row, Seat, row_of, row_size }

live muting = storage.slot("muted", false)
pub live is_muted = @muting.value

// A browser allows sound only after a click or a key press, so this is made for the first note.
var audio: AudioContext? = none

pub fn toggle() { @muting.set(not @is_muted) }

// The notes are those of a pentatonic scale, so any twenty dice make a pleasant chord.
const scale: [Int; 5] = [0, 2, 4, 7, 9]
const low_c = 130.81

// In hertz. Each row starts two notes higher than the one below it.
fn pitch(row: Row, face: Face) -> F64 {
  step = (3 - row) * 2 + face - 1
  semitones = step / scale.size * 12 + scale[step % scale.size]
  low_c * 2.0.pow(F64(semitones) / 12.0)
}

data Note { hertz: F64, seconds: F64, volume: F64 = 0.12, delay: F64 = 0.0, bend: F64 = 1.0 }

pub fn yawn(seat: Seat) {
  sing(Note { hertz: pitch(row_of(seat), 6), seconds: 0.75, bend: 0.5 })
}

pub fn land(seat: Seat, face: Face) {
  sing(Note { hertz: pitch(row_of(seat), face), seconds: 0.35 })
}

pub fn peppermint() {
  sing(Note { hertz: 1047.0, seconds: 0.12, volume: 0.06 })
  sing(Note { hertz: 1568.0, seconds: 0.25, volume: 0.06, delay: 0.07 })
}

// The singers come in from left to right.
pub fn sing_row(faces: Faces, row: Row) {
  for column in 0..row_size {
    delay = F64(column) * 0.13
    sing(Note {
      hertz: pitch(row, faces[row * row_size + column]),
      seconds: 1.2 - delay,
      volume: 0.06,
      delay,
    })
  }
}

// Each voice is a little out of tune, as a real choir's are.
pub fn sing_chord(faces: Faces) {
  for seat, face in faces {
    drift = 1.0 + F64(seat % row_size - 2) * 0.002
    sing(Note { hertz: pitch(row_of(Seat(seat)), face) * drift, seconds: 2.6, volume: 0.03 })
  }
}

// A sawtooth, with all but its first few overtones filtered out, sounds something like "aah".
fn sing(note: Note) {
  if @is_muted { return }
  if @audio is none and window.supports("AudioContext") { @audio = AudioContext() }
  context = @audio else return
  start = context.current_time + note.delay
  end = start + note.seconds

  voice = OscillatorNode(context, type: :sawtooth)
  voice.frequency.set_value_at_time(note.hertz, start)
  voice.frequency.exponential_ramp_to_value_at_time(note.hertz * note.bend, end)

  mouth = BiquadFilterNode(context, type: :lowpass)
  mouth.frequency.set_value_at_time(note.hertz + 600.0, start)

  breath = GainNode(context, gain: 0.0)
  breath.gain.set_value_at_time(0.0, start)
  breath.gain.linear_ramp_to_value_at_time(note.volume, start + note.seconds * 0.2)
  breath.gain.linear_ramp_to_value_at_time(0.0, end)

  voice.connect(mouth)
  mouth.connect(breath)
  breath.connect(context.destination)
  voice.start(start)
  voice.stop(end)
}
