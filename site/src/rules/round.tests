import ./harmony { Harmony }
import ./model { round_from, sounds_right }
import ./scale { Scale, pitches }

test "the opening of Frère Jacques passes" {
  expect round_from([0, 4], "do re mi do mi fa sol sol").passes()
}

test "a guest sings the leader's notes later, and not earlier" {
  round = round_from([0, 1], "do mi sol do'")
  expect [0, 1, 2, 3].map(beat => round.sung(1, beat)) == [7, 0, 2, 4]
}

test "a melody with a gap has no faults, but doesn't pass" {
  round = round_from([0, 2], "do do - do")
  expect round.faults().is_empty() and not round.passes()
}

test "a clash is found across the join" {
  expect round_from([0, 1], "do - - re").faults() == [Fault { beat: 0, singer: 0, kind: :clash(1) }]
}

test "a leap is found across the join, in every voice" {
  expect round_from([0, 2], "do mi sol do'").faults()
    == [Fault { beat: 3, singer: 0, kind: :leap }, Fault { beat: 1, singer: 1, kind: :leap }]
}

test "two guests can clash with each other while neither clashes with the leader" {
  round = round_from([0, 3, 4], "do re - - - - - - - -")
  expect round.faults() == [Fault { beat: 4, singer: 1, kind: :clash(2) }]
}

test "on four beats, the judge agrees with a listener about every melody" {
  harmony = Harmony { scale: Scale.all[each(0..4)] }
  setting = Setting { beats: 4, delays: each([0, 2], [0, 3], [0, 1, 2, 3]), harmony }

  var passing = 0
  signs = pitches.map(pitch => Sign.note(pitch)) + [Sign.hold, Sign.rest]
  for number in 0..10_000 {
    melody =
      Melody.from_signs([1, 10, 100, 1000].map(digit => signs[number / digit % 10])) else continue
    round = Round { setting, melody }
    expect round.passes() == sounds_right(round)
    if round.passes() { passing += 1 }
  }

  expect 100 < passing < 4000
}

test "a held beat clashes and leaps as if it were sung afresh, even across the join" {
  expect round_from([0, 2], "hold hold re do").faults()
    == round_from([0, 2], "do do re do").faults()
  expect round_from([0, 2], "hold hold re do").faults().size == 2
  expect round_from([0, 4], "do re mi do mi fa do' hold").faults()
    == [Fault { beat: 7, singer: 0, kind: :leap }, Fault { beat: 3, singer: 1, kind: :leap }]
}

test "a rest counts as drawn, clashes with nothing, and has no leap across it" {
  expect round_from([0, 4], "do re mi hold mi fa sol rest").passes()
  expect round_from([0, 4], "do re mi do mi fa do' rest").passes()
}
