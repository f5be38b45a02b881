// The notes that a melody can use. Each ring of the table is one step of a scale.

pub const top_pitch = 7

// A ring's number, from the innermost and lowest to the outermost, which is an octave above it.
pub type Pitch = Int where 0 <= it <= top_pitch

// Where a note starts when there's nothing to go by.
pub const middle_pitch: Pitch = top_pitch / 2

pub const pitches: List<Pitch> = [0, 1, 2, 3, 4, 5, 6, 7]

// `semitones` is how far the note is above do.
pub table Syllable | semitones: Int {
  do               | 0
  re               | 2
  mi               | 4
  fa               | 5
  sol              | 7
  la               | 9
  ti               | 11
}

// Every scale is eight white keys in a row. `lowest` counts white keys from middle C.
pub table Scale | label: Str     | lowest: Int {
  major         | "C major"      | 0
  minor         | "A minor"      | -2
  dorian        | "D Dorian"     | 1
  mixolydian    | "G Mixolydian" | -3
}

// How many white keys a pitch is above middle C.
pub fn Scale.white_key(self, pitch: Pitch) -> Int { @lowest + pitch }

pub fn Scale.syllable(self, pitch: Pitch) -> Syllable {
  Syllable.all[@white_key(pitch).floor_mod(7)]
}

// How many semitones a pitch is above middle C.
pub fn Scale.semitones(self, pitch: Pitch) -> Int {
  12 * @white_key(pitch).floor_div(7) + @syllable(pitch).semitones
}

// The innermost and outermost rings share a syllable, so the outer one is called "high".
pub fn Scale.note_name(self, pitch: Pitch) -> Text {
  if pitch == top_pitch { "high {@syllable(pitch).name}" } else { @syllable(pitch).name }
}
