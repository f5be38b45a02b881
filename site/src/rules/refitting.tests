import ../codes
import ./composer { compose }
import ./draft { Draft }
import ./harmony { Harmony }
import ./melody { Sign }
import ./model { AnySetting, Press, signs_of, sounds_right, sour_moments }
import ./puzzle_code
import ./scale { Pitch, pitches }

fn solved(code: Str) -> Draft {
  Draft.solved(puzzle_code.read(code) else panic("it doesn't pass"))
}

test "a guest is offered the seats between their neighbors, and the leader none" {
  setting = Setting { beats: 8, delays: [0, 1, 2, 5] }
  expect [0, 1, 2, 3].map(singer => setting.seats_for(singer))
    == [[], [1], [2, 3, 4], [3, 4, 5, 6, 7]]
}

test "after any move the melody is as it was, and hints lead to a round at the new seats" (
  table: AnySetting,
  notes: [Pitch?; 24],
  rhythm: List<Press>,
  choices: [u8; 3],
) {
  var draft = Draft(compose(table.setting(), choices[0] % table.beats, 0) else return)
  for place in 0..table.beats { draft.draw(place, notes[place]) }
  for press in rhythm { _ = draft.write(press.at % table.beats, press.sign()) }
  before = copy draft

  singer = 1 + choices[1] % (table.setting().singers() - 1)
  seats = table.setting().seats_for(singer)
  seat = seats[choices[2] % seats.size]
  has_moved = draft.move_guest(singer, seat)
  expect has_moved or (draft == before and table.harmony.clashes.has(:unison))
  expect draft.round.melody == before.round.melody
  if not has_moved { return }

  while draft.take_hint() is not none {}
  expect sounds_right(draft.round) and draft.round.setting.delays[singer] == seat
}

test "a pin that would clash with two others comes out, and they stay" {
  var draft = solved("major-0.3-168-4-b2c1c2")
  expect draft.move_guest(1, 2) and draft.puzzle.required_places == [2, 4]
}

test "pins stay though they need a rest that the player has drawn over" {
  var draft = solved("major-0.4-168-3-arh44r42")
  for place in [1, 5] { draft.draw(place, 1) }
  expect draft.move_guest(1, 3) and draft.puzzle.required_places == [0, 2]
}

// Only thirds are sweet here. Two beats' delay links these loops' beats in two odd circles, and
// thirds can't go all the way round either, so each needs a rest.
test "where only rests make a round, a guest can move if there are enough" {
  var six = solved(codes.thirds_on_six_beats)
  expect not six.move_guest(1, 2) and six == solved(codes.thirds_on_six_beats)

  var ten = solved(codes.thirds_on_ten_beats)
  expect ten.move_guest(1, 2) and ten.puzzle.required_places == [0]
}

// Every round of four beats that passes, by the plain model.
fn every_round(setting: Setting) -> List<Round> {
  signs = signs_of("do re mi fa sol la ti do' rest")
  List
    .filled_by(9.pow(4), number => [1, 9, 81, 729].map(digit => signs[number / digit % 9]))
    .filter_map(written => Melody.from_signs(written))
    .map(melody => Round { setting, melody })
    .filter(sounds_right)
}

fn has_pins(round: Round, pins: [Int], answer: Round) -> Bool {
  pins.all(pin => round.sign(pin) == answer.sign(pin))
}

test "on four beats, a pin comes out only if no melody at all has it with those that stay" {
  set_time_limit(120s)
  harmony =
    each(Harmony { widest_leap: 2 }, Harmony { clashes: Set.of([:unison, :second, :third]) })
  possible = every_round(Setting { beats: 4, delays: [0, 1], harmony })
  answers = every_round(Setting { beats: 4, delays: [0, 2], harmony })

  var losses = 0
  for number in 0..answers.size by 7 {
    answer = answers[number]
    pins = [0, 1, 2, 3].filter(place => place != number % 5 and answer.sign(place) != :rest)
    var draft = Draft(Puzzle.from_round(answer, pins) else panic("it doesn't pass"))
    expect draft.move_guest(1, 1)

    kept = draft.puzzle.required_places
    for lost in pins.filter(pin => not kept.has(pin)) {
      losses += 1
      expect not possible.any(
        round => has_pins(round, kept, answer) and has_pins(round, [lost], answer)
      )
    }
  }

  expect losses > 0
}

// Whether notes alone can fill a melody's gaps, by the plain model.
fn can_do_without_rests(round: Round) -> Bool {
  if not sour_moments(round).is_empty() { return false }
  gap = round.melody.signs.find(:undrawn) else return true
  pitches.any(pitch => {
    var trial = copy round
    _ = trial.melody.write(gap, :note(pitch))
    can_do_without_rests(trial)
  })
}

// Takes hints to the end, and returns whether any gave a rest.
fn hints_give_a_rest(edit draft: Draft) -> Bool {
  var has_rested = false
  while draft.take_hint() is some(place) {
    if draft.round.sign(place) == :rest { has_rested = true }
  }

  has_rested
}

// What a player does after a move. None of it writes a rest.
type Sequel = nothing | clear | rub_out_rests | hold_everything

fn carry_on(edit draft: Draft, sequel: Sequel) {
  for place in draft.round.setting.places() {
    match sequel {
      :nothing => {}
      :clear => draft.draw(place, none)
      :rub_out_rests => if draft.round.sign(place) == :rest { draft.draw(place, none) }
      :hold_everything => _ = draft.write(place, :hold)
    }
  }
}

test "wherever a guest has been, hints give a rest only where the pins can't do without" {
  set_time_limit(120s)
  start = each(
    Draft(solved(codes.small_leaps).puzzle),
    solved(codes.small_leaps),
    Draft(solved("major-0.2.5-168-2-4f422a20c").puzzle),
    solved("major-0.2.5-168-2-c35f7575d"),
  )
  seats = start.round.setting.seats_for(2)

  var times_needed = 0
  for first in seats {
    for has_hinted in [false, true] {
      var moved = copy start
      expect moved.move_guest(2, first)
      if has_hinted { _ = hints_give_a_rest(edit moved) }

      for second in seats {
        var settled = copy moved
        expect settled.move_guest(2, second)
        are_needed = not can_do_without_rests(settled.puzzle.opening())
        if are_needed { times_needed += 1 }
        for sequel in Sequel.all {
          var draft = copy settled
          carry_on(edit draft, sequel)
          expect not hints_give_a_rest(edit draft) or are_needed
          expect sounds_right(draft.round)
        }
      }
    }
  }

  expect times_needed > 0
}

test "hints still bring back a friend's rest, after a guest has gone and come back" {
  var draft = Draft(solved(codes.frere_jacques_with_rests).puzzle)
  for seat in [4, 8] { expect draft.move_guest(1, seat) }
  expect hints_give_a_rest(edit draft)
  expect draft.round == solved(codes.frere_jacques_with_rests).round
}
