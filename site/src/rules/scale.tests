test "each scale has the semitones that a piano gives it" {
  expect pitches.map(pitch => Scale.major.semitones(pitch)) == [0, 2, 4, 5, 7, 9, 11, 12]
  expect pitches.map(pitch => Scale.minor.semitones(pitch)) == [-3, -1, 0, 2, 4, 5, 7, 9]
  expect pitches.map(pitch => Scale.dorian.semitones(pitch)) == [2, 4, 5, 7, 9, 11, 12, 14]
  expect pitches.map(pitch => Scale.mixolydian.semitones(pitch)) == [-5, -3, -1, 0, 2, 4, 5, 7]
}

test "every ring has a name of its own" {
  names = pitches.map(pitch => Scale.minor.note_name(pitch))
  expect names == ["la", "ti", "do", "re", "mi", "fa", "sol", "high la"]
}
