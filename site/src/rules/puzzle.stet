// A puzzle keeps a whole round, and says which of its notes are required. It has no other way to
// name a note, so it can't ask for the impossible.
import ./round { Round }
import ./scale { Pitch }

pub type Puzzle { pub readonly answer: Round, pub readonly required_places: List<Int> }
  claim @answer.is_harmonious()

pub fn Puzzle.from_round(take answer: Round, take required_places: List<Int>) -> Puzzle? {
  claim (result is not none) == answer.is_harmonious()
  claim if result is some(puzzle) {
    puzzle.answer == answer and puzzle.required_places == required_places
  }

  if not answer.passes() { return none }
  Puzzle { answer, required_places }
}

pub fn Puzzle.is_required(self, place: Int) -> Bool { @required_places.has(place) }

// Whether a melody is for this table, and has all the required notes.
pub fn Puzzle.admits(self, round: Round) -> Bool {
  round.setting == @answer.setting
    and round.notes.size.all_below(
      place => not @is_required(place) or round.notes[place] == @answer.notes[place]
    )
}

// The melody that a player starts from, which has just the required notes.
pub fn Puzzle.opening(self) -> Round {
  claim result.setting == @answer.setting
  claim every place in 0..@answer.notes.size {
    result.notes[place] == if @is_required(place) { @answer.notes[place] } else { none }
  }

  var notes = List<Pitch?>()
  for place, note in @answer.notes {
    notes.push(if @is_required(place) { note } else { none })
  }

  Round { setting: @answer.setting, notes }
}
