import ./composer { compose }
import ./model { sounds_right }
import ./scale { pitches }

test "each table has a few required notes, from a round that sounds right" {
  puzzle = all[each(0..all.size)].puzzle
  expect sounds_right(puzzle.answer)
  expect 3 <= puzzle.required_places.size <= 6
}

test "after the first table, holding one note between the pins never passes" {
  opening = all[each(1..all.size)].puzzle.opening()
  for pitch in pitches {
    melody = Melody.plain(opening.melody.pitches().map(note => some(note else pitch)))
    expect not Round { ..opening, melody }.passes()
  }
}

test "new notes can be composed for each table, and they aren't dull" {
  setting = all[each(0..all.size)].puzzle.answer.setting
  for seed in 0..10 {
    puzzle = compose(setting, 4, seed) else panic("nothing was composed")
    expect Set.of(puzzle.answer.melody.pitches()).size >= 5
    expect Set.of(puzzle.required_places.map(place => puzzle.answer.melody.pitch(place))).size >= 3
  }
}
