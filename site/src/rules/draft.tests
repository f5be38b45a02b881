import ./model { sounds_right }
import ./tables

type TableNumber = Int where 0 <= it <= 9

test "hints turn any scribble into a round, and touch no note twice" (
  number: TableNumber,
  scribble: [Pitch?; 24],
) {
  puzzle = tables.all[number].puzzle
  var draft = Draft(puzzle), touched = Set<Int>()
  for place in 0..draft.round.setting.beats { draft.draw(place, scribble[place]) }

  while draft.take_hint() is some(place) {
    expect not touched.has(place)
    touched.add(place)
  }

  expect sounds_right(draft.round)
  for place in puzzle.required_places {
    expect draft.round.sign(place) == puzzle.answer.sign(place)
  }
}

test "a hint mends the player's own tune, however unlike the table's it is" {
  var draft = Draft(tables.all[0].puzzle)
  tune: List<Pitch> = [0, 3, 2, 5, 7, 3, 3, 3]
  for place, pitch in tune { draft.draw(place, pitch) }
  expect draft.take_hint() == 6
  expect draft.take_hint() is none
}
