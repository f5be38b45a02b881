import ./composer { compose }
import ./draft { Draft }
import ./harmony { Harmony }
import ./melody { Sign }
import ./model { AnySetting, Press, signs_of, sounds_right }
import ./puzzle_code
import ./scale { Pitch }

fn solved(code: Str) -> Draft {
  Draft.solved(puzzle_code.read(code) else panic("it doesn't pass"))
}

test "a guest is offered the seats between their neighbors, and the leader none" {
  setting = Setting { beats: 8, delays: [0, 1, 2, 5] }
  expect [0, 1, 2, 3].map(singer => setting.seats_for(singer))
    == [[], [1], [2, 3, 4], [3, 4, 5, 6, 7]]
}

test "after any move the melody is as it was, and hints lead to a round at the new seats" (
  table: AnySetting,
  notes: [Pitch?; 24],
  rhythm: List<Press>,
  choices: [u8; 3],
) {
  var draft = Draft(compose(table.setting(), choices[0] % table.beats, 0) else return)
  for place in 0..table.beats { draft.draw(place, notes[place]) }
  for press in rhythm { _ = draft.write(press.at % table.beats, press.sign()) }
  before = copy draft

  singer = 1 + choices[1] % (table.setting().singers() - 1)
  seats = table.setting().seats_for(singer)
  seat = seats[choices[2] % seats.size]
  has_moved = draft.move_guest(singer, seat)
  expect has_moved or (draft == before and table.harmony.clashes.has(:unison))
  expect draft.round.melody == before.round.melody
  if not has_moved { return }

  while draft.take_hint() is not none {}
  expect sounds_right(draft.round) and draft.round.setting.delays[singer] == seat
}

test "a pin that would clash with two others comes out, and they stay" {
  var draft = solved("major-0.3-168-4-b2c1c2")
  expect draft.move_guest(1, 2) and draft.puzzle.required_places == [2, 4]
}

test "pins stay though they need a rest that the player has drawn over" {
  var draft = solved("major-0.4-168-3-arh44r42")
  for place in [1, 5] { draft.draw(place, 1) }
  expect draft.move_guest(1, 3) and draft.puzzle.required_places == [0, 2]
}

// Only thirds are sweet here. Two beats' delay links these loops' beats in two odd circles, and
// thirds can't go all the way round either, so each needs a rest.
test "where only rests make a round, a guest can move if there are enough" {
  var six = solved("major-0.3-01345678-4-a00222")
  expect not six.move_guest(1, 2) and six == solved("major-0.3-01345678-4-a00222")

  var ten = solved("major-0.5-01345678-4-a000022222")
  expect ten.move_guest(1, 2) and ten.puzzle.required_places == [0]
}

// Every round of four beats that passes, by the plain model.
fn every_round(setting: Setting) -> List<Round> {
  signs = signs_of("do re mi fa sol la ti do' rest")
  List
    .filled_by(9.pow(4), number => [1, 9, 81, 729].map(digit => signs[number / digit % 9]))
    .filter_map(written => Melody.from_signs(written))
    .map(melody => Round { setting, melody })
    .filter(sounds_right)
}

fn has_pins(round: Round, pins: [Int], answer: Round) -> Bool {
  pins.all(pin => round.sign(pin) == answer.sign(pin))
}

test "on four beats, a pin comes out only if no melody at all has it with those that stay" {
  set_time_limit(120s)
  harmony =
    each(Harmony { widest_leap: 2 }, Harmony { clashes: Set.of([:unison, :second, :third]) })
  possible = every_round(Setting { beats: 4, delays: [0, 1], harmony })
  answers = every_round(Setting { beats: 4, delays: [0, 2], harmony })

  var losses = 0
  for number in 0..answers.size by 7 {
    answer = answers[number]
    pins = [0, 1, 2, 3].filter(place => place != number % 5 and answer.sign(place) != :rest)
    var draft = Draft(Puzzle.from_round(answer, pins) else panic("it doesn't pass"))
    expect draft.move_guest(1, 1)

    kept = draft.puzzle.required_places
    for lost in pins.filter(pin => not kept.has(pin)) {
      losses += 1
      expect not possible.any(
        round => has_pins(round, kept, answer) and has_pins(round, [lost], answer)
      )
    }
  }

  expect losses > 0
}
