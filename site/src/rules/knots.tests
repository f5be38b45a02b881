import ./model { AnySetting, count_sour_moments }
import ./scale { Pitch }
import ./setting { Setting }

test "a clash that's heard twice in a lap is one knot" {
  round = Round { setting: Setting { beats: 4, delays: [0, 2] }, notes: [0, 0, 0, 1] }
  [knot] = knots_of(round) else panic("there should be one knot")
  expect knot.cause == Cause { kind: :clash, first: 1, second: 3 }
  expect knot.interval == :second
  expect knot.faults.map(fault => fault.beat) == [1, 3]
}

test "the knots hold as many faults as a listener would count" (
  table: AnySetting,
  notes: List<Pitch?>,
) {
  round = table.round(notes)
  expect knots_of(round).sum(knot => knot.faults.size) == count_sour_moments(round)
}
