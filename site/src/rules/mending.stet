// Proposes rounds for hints to lead to. Nothing here is proved, since each goes before the judge.
import ./melody { Melody }
import ./puzzle { Puzzle }
import ./round { Round }
import ./scale { middle_pitch }
import ./search { Wish, nearest_round }

const steps_for_a_hint = 4000
const steps_for_a_rhythm = 1000

// A round that's like the player's melody, in its rhythm first and then in its pitches.
pub fn mend(puzzle: Puzzle, drawn: Melody) -> Round {
  if nearest_in_rhythm(puzzle, drawn, drawn) is some(round) { return round }
  workable = workable_rhythm(puzzle, drawn)
  nearest_in_rhythm(puzzle, drawn, workable.melody) else workable
}

// A round that has all the pins, and no rests.
pub fn without_rests(puzzle: Puzzle) -> Round? {
  pins_alone = puzzle.opening().melody
  nearest_in_rhythm(puzzle, pins_alone, pins_alone)
}

fn nearest_in_rhythm(puzzle: Puzzle, drawn: Melody, rhythm: Melody) -> Round? {
  setting = puzzle.answer.setting
  nearest_round(setting, wishes_for(puzzle, drawn, rhythm), setting.beats, steps_for_a_hint)
}

// Starts from the answer, and takes on the player's rhythm a beat at a time, wherever some round
// still passes. One change can make way for another, so it goes round until there are no more.
fn workable_rhythm(puzzle: Puzzle, drawn: Melody) -> Round {
  var round = puzzle.answer, has_changed = true
  while has_changed {
    has_changed = false
    for place, sign in drawn.signs {
      var rhythm = copy round.melody
      if sign.is_timed_like(rhythm.signs[place]) or rhythm.write(place, sign) is not none {
        continue
      }

      // Any round will do for now, and that's far quicker to find than the nearest.
      wishes = wishes_for(puzzle, drawn, rhythm)
        .map(wish => if wish is :keep(pitch) { Wish.near(pitch) } else { wish })
      round = nearest_round(round.setting, wishes, 0, steps_for_a_rhythm) else continue
      has_changed = true
    }
  }

  round
}

// Asks for the holds and rests of `rhythm`, and elsewhere for the notes that have been drawn.
fn wishes_for(puzzle: Puzzle, drawn: Melody, rhythm: Melody) -> List<Wish> {
  List.filled_by(drawn.signs.size, place => match (rhythm.signs[place], drawn.signs[place]) {
    (:hold, _) => Wish.hold
    (:rest, _) => Wish.rest
    (_, :note(pitch)) => if puzzle.is_required(place) { Wish.must(pitch) } else { Wish.keep(pitch) }
    else => Wish.near(drawn.pitch(place) else puzzle.answer.melody.pitch(place) else middle_pitch)
  })
}
