// Which note each thing plays, in semitones above the G below middle C.

// "Nuts in May". Each row of the plait has a note, so unwinding plays the tune backward.
const tune = [
  12, 12, 12, 12, 16, 19, 16, 12, 12, 14, 14, 14, 16, 14, 11, 7,
  12, 12, 12, 12, 16, 19, 16, 12, 12, 14, 14, 7, 9, 11, 12, 12,
]

const pentatonic = [0, 2, 4, 7, 9]

pub fn of_row(row: Int) -> Int { 12 + tune[(row - 1).floor_mod(tune.size)] }

// The ribbons are tuned like a harp, and each goes up as it gets shorter.
pub fn of_ribbon(ribbon: Size, depth: Int) -> Int {
  step = ribbon % 8 + depth / 4
  12 * (step / pentatonic.size) + pentatonic[step % pentatonic.size]
}

pub fn hertz(note: Int) -> F64 { 196.0 * (F64(note) / 12.0).exp2() }

expect hertz(14).is_near(440.0, 0.1)
