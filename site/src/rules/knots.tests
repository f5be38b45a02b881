import ./melody { Melody }
import ./model { AnySetting, Press, crowded_scribble, round_from, sour_moments }
import ./scale { Pitch }
import ./setting { Setting }

test "a clash that's heard twice in a lap is one knot" {
  round = Round {
    setting: Setting { beats: 4, delays: [0, 2] },
    melody: Melody.plain([0, 0, 0, 1]),
  }

  [knot] = knots_of(round) else panic("there should be one knot")
  expect knot.cause == Cause { kind: :clash, first: 1, second: 3 }
  expect knot.interval == :second
  expect knot.faults.map(fault => fault.beat) == [1, 3]
}

fn check_knots(round: Round) {
  (knots, moments) = (knots_of(round), sour_moments(round))
  expect knots.sum(knot => knot.faults.size) == moments.size
  expect knots.size == Set.of(moments.map(moment => (moment.is_leap, moment.places()))).size

  for moment in moments {
    knot = knots.first_where(knot => knot.faults.has(moment.fault())) else panic("no knot has it")
    expect [knot.cause.first, knot.cause.second] == moment.places()
    expect (knot.cause.kind == :leap) == moment.is_leap and knot.interval.name == moment.interval
  }

  order = knots.map(knot => (knot.cause.first, knot.cause.second))
  expect order == order.sorted()
}

test "each pair of notes that a listener finds sour is one knot, which names them" (
  table: AnySetting,
  notes: List<Pitch?>,
  rhythm: List<Press>,
) {
  check_knots(table.round(notes, rhythm))
}

test "the knots are right where every two of six singers clash" {
  clashes = sour_moments(crowded_scribble()).filter(moment => not moment.is_leap)
  expect Set.of(clashes.map(moment => (moment.from.singer, moment.to.singer))).size == 15
  check_knots(crowded_scribble())
}

test "a pitch fits just where a listener would find nothing sour about it" (
  table: AnySetting,
  notes: List<Pitch?>,
  rhythm: List<Press>,
  at: u8,
) {
  (round, place) = (table.round(notes, rhythm), at % table.beats)
  fitting = fitting_pitches(round, place)
  var moved: List<Int> = [place]
  while round.sign((place + moved.size) % table.beats) == :hold {
    moved.push((place + moved.size) % table.beats)
  }

  for pitch in pitches {
    var trial = copy round
    expect trial.melody.write(place, :note(pitch)) is none
    sour_places = sour_moments(trial).flat_map(moment => moment.places())
    expect fitting.has(pitch) == not moved.any(other => sour_places.has(other))
  }
}

test "a pitch doesn't fit if one of its holds would clash, or leap too far" {
  expect fitting_pitches(round_from([0, 4], "do re - - - - - -"), 4) == [0, 2, 3, 4, 5, 7]
  expect fitting_pitches(round_from([0, 4], "do re - - do hold - -"), 4) == [3, 4, 5]
  expect fitting_pitches(round_from([0, 4], "do re - - do hold do -"), 4) == [3, 4]
}
