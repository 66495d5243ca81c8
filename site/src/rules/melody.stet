// The note that each word sounds. The admirer's words make a tune, and everyone else is out of key.
import ./puff { PuffId }
import ./speaker { Role }

// In semitones above the keynote, on a pentatonic scale.
const tune = [0, 4, 7, 9, 7, 4, 2, 4, 7, 12, 9, 7, 4, 2]
const keynote_hertz = 392.0

table transposition(role: Role) -> Int {
  :admirer => 0
  :flower  => 13
  :rival   => -18
}

pub fn hertz(semitones: Int) -> F64 { keynote_hertz * (F64(semitones) / 12.0).exp2() }

pub fn pitch_of(id: PuffId) -> F64 {
  hertz(tune[id.number % tune.size] + transposition(id.speaker.role))
}

expect pitch_of(PuffId { speaker: :luna, number: 14 }) == 392.0
expect pitch_of(PuffId { speaker: :luna, number: 9 }) == 784.0
expect pitch_of(PuffId { speaker: :gerald, number: 0 }).is_near(138.6, 0.1)
