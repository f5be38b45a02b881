import ./harmony { Harmony }
import ./model { AnySetting, Press, round_from, signs_of, sounds_right }
import ./scale { pitches }
import ./search { Wish, nearest_round }
import ./setting { Setting }
import ./tables

type TableNumber = Int where 0 <= it <= 9

fn scribbled(puzzle: Puzzle, scribble: [Pitch?], rhythm: [Press]) -> Draft {
  var draft = Draft(puzzle)
  beats = puzzle.answer.setting.beats
  for place in 0..beats { draft.draw(place, scribble[place]) }
  for press in rhythm { _ = draft.write(press.at % beats, press.sign()) }
  draft
}

test "hints turn any scribble into a round, and touch no note twice" (
  number: TableNumber,
  scribble: [Pitch?; 24],
  rhythm: List<Press>,
) {
  puzzle = tables.all[number].puzzle
  var draft = scribbled(puzzle, scribble, rhythm), touched = Set<Int>()

  while draft.take_hint() is some(place) {
    expect not touched.has(place)
    touched.add(place)
  }

  expect sounds_right(draft.round)
  for place in puzzle.required_places {
    expect draft.round.sign(place) == puzzle.answer.sign(place)
  }
}

test "a hint mends the player's own tune, however unlike the table's it is" {
  var draft = Draft(tables.all[0].puzzle)
  tune: List<Pitch> = [0, 3, 2, 5, 7, 3, 3, 3]
  for place, pitch in tune { draft.draw(place, pitch) }
  expect draft.take_hint() == 6
  expect draft.take_hint() is none
}

// The beats that hints change, counted from 1, and the round that they lead to.
fn hinted(puzzle: Puzzle, words: Str) -> (List<Int>, List<Sign>) {
  var draft = Draft(puzzle), beats = List<Int>()
  for place, sign in signs_of(words) { _ = draft.write(place, sign) }
  expect draft.round.melody.signs == signs_of(words)

  while draft.take_hint() is some(place) { beats.push(place + 1) }
  expect sounds_right(draft.round)
  (beats, draft.round.melody.signs)
}

test "one hint moves a note with its hold, and leaves the rhythm alone" {
  expect hinted(tables.all[0].puzzle, "do hold mi rest mi fa fa hold")
    == ([7], signs_of("do hold mi rest mi fa mi hold"))
}

test "a required note that's held into a clash with another loses just that hold" {
  expect hinted(tables.all[0].puzzle, "do hold mi rest mi fa hold hold")
    == ([7], signs_of("do hold mi rest mi fa mi hold"))
}

test "hints keep a hold, though breaking it would give the table's own answer at once" {
  puzzle = Puzzle.from_round(round_from([0, 4], "do re sol sol sol ti do' sol"), [0])
    else panic("it doesn't pass")
  (beats, signs) = hinted(puzzle, "do hold sol sol sol ti do' sol")
  expect not beats.has(2) and signs[1] == :hold
}

test "where a friend's pins need a rest, hints take one of the player's, and leave the other" {
  answer = round_from([0, 4], "do rest do' sol sol rest sol mi")
  narrow = Round {
    ..answer,
    setting: Setting { ..answer.setting, harmony: Harmony { widest_leap: 3 } },
  }

  puzzle = Puzzle.from_round(narrow, [0, 2]) else panic("it doesn't pass")
  (beats, signs) = hinted(puzzle, "do hold do' sol rest sol rest mi")
  expect beats == [5, 2] and signs == signs_of("do rest do' sol sol sol rest mi")
}

test "hints lead from any rhythm to a round, whatever rhythm the answer has" (
  table: AnySetting,
  theirs: List<Press>,
  pins: List<u8>,
  scribble: [Pitch?; 24],
  rhythm: List<Press>,
) {
  signs = table.round(pitches.map(pitch => Pitch.of(pitch * 3 % 8)), theirs).melody.signs
  wishes = signs.map(sign => match sign {
    :note(pitch) => Wish.near(pitch)
    :hold => Wish.hold
    else => Wish.rest
  })

  answer = nearest_round(table.setting(), wishes, 0, 200) else return
  required = pins.map(pin => Int(pin) % table.beats).filter(place => signs[place] is :note(_))
  puzzle = Puzzle.from_round(answer, required) else panic("it doesn't pass")
  var draft = scribbled(puzzle, scribble, rhythm)
  while draft.take_hint() is not none {}
  expect sounds_right(draft.round)
    and required.all(place => draft.round.sign(place) == answer.sign(place))
}

// Tries every pitch at each of these places.
fn can_be_finished(draft: Draft, free: [Int]) -> Bool {
  place = free.first() else return sounds_right(draft.round)
  pitches.any(pitch => {
    var trial = copy draft
    trial.draw(place, pitch)
    can_be_finished(trial, free[1..])
  })
}

test "at Tea for Two, hints keep every rhythm that any round has" {
  free: List<Int> = [1, 3, 4, 6, 7]
  (choices, first) = (signs_of("ti hold rest"), each(0..3))
  for number in first..243 by 3 {
    var draft = Draft.solved(tables.all[0].puzzle)
    for digit, place in free { _ = draft.write(place, choices[number / 3.pow(digit) % 3]) }
    drawn = copy draft
    while draft.take_hint() is not none {}

    was_kept = free.all(place => draft.round.sign(place).is_timed_like(drawn.round.sign(place)))
    expect was_kept
      or not can_be_finished(drawn, free.filter(place => drawn.round.sign(place) is :note(_)))
  }
}
