// Proposes a melody for a puzzle whose guests have changed seats, with the required notes that
// still fit. Nothing here is proved, since the proposal goes before the judge.
import ./knots { knots_of }
import ./melody { Melody }
import ./puzzle { Puzzle }
import ./round { Round }
import ./scale { middle_pitch }
import ./search { Wish, nearest_round }
import ./setting { Setting }

const steps_for_every_pin = 4000
const steps_for_one_more = 500

// Returns none if it finds no round at all.
pub fn refit(puzzle: Puzzle, setting: Setting) -> Melody? {
  require setting.beats == puzzle.answer.setting.beats

  if melody_through(puzzle, puzzle.required_places, setting, steps_for_every_pin) is some(melody) {
    return melody
  }

  // The pins go back in one at a time. Those that clash with the most others are left till last.
  knots = knots_of(Round { setting, melody: puzzle.opening().melody })
  var melody = try melody_through(puzzle, [], setting, steps_for_every_pin), kept = List<Int>()
  for pin in puzzle.required_places.sorted_by(
    pin => knots.count(knot => knot.cause.involves(pin))
  ) {
    kept.push(pin)
    match melody_through(puzzle, kept, setting, steps_for_one_more) {
      some(found) => melody = found
      none => _ = kept.pop()
    }
  }

  melody
}

// It has rests only if it can't be found without.
fn melody_through(puzzle: Puzzle, pins: [Int], setting: Setting, steps: Int) -> Melody? {
  for may_rest in [false, true] {
    wishes = wishes_through(puzzle, pins, may_rest)
    if nearest_round(setting, wishes, 0, steps) is some(round) { return round.melody }
  }

  none
}

// Asks for a melody like the old answer. A hold would never help, since it's judged as a note.
fn wishes_through(puzzle: Puzzle, pins: [Int], may_rest: Bool) -> List<Wish> {
  List.filled_by(puzzle.answer.setting.beats, place => {
    pitch = puzzle.answer.melody.pitch(place) else middle_pitch
    if pins.has(place) {
      Wish.must(pitch)
    } else if may_rest {
      Wish.near_or_rest(pitch)
    } else {
      Wish.near(pitch)
    }
  })
}
