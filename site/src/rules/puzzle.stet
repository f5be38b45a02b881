// A puzzle keeps a whole round, and says which of its notes are required. It has no other way to
// name a note, so it can't ask for the impossible.
import ./melody { Melody }
import ./round { Round }

pub type Puzzle { pub readonly answer: Round, pub readonly required_places: List<Int> }
  claim @answer.is_harmonious()
  claim starts_notes_at(@answer, @required_places)

pub fn Puzzle.from_round(take answer: Round, take required_places: List<Int>) -> Puzzle? {
  claim (result is not none)
    == (answer.is_harmonious() and starts_notes_at(answer, required_places))
  claim if result is some(puzzle) {
    puzzle.answer == answer and puzzle.required_places == required_places
  }

  if not answer.passes() or not starts_notes_at(answer, required_places) { return none }
  Puzzle { answer, required_places }
}

fn starts_notes_at(round: Round, places: [Int]) -> Bool {
  round.melody.signs.size.all_below(place => round.sign(place) is :note(_) or not places.has(place))
}

pub fn Puzzle.is_required(self, place: Int) -> Bool { @required_places.has(place) }

// Whether a melody is for this table, and has all the required notes.
pub fn Puzzle.admits(self, round: Round) -> Bool {
  round.setting == @answer.setting
    and round.melody.signs.size.all_below(
      place => not @is_required(place) or round.sign(place) == @answer.sign(place)
    )
}

// The melody that a player starts from, which has just the required notes.
pub fn Puzzle.opening(self) -> Round {
  claim result.setting == @answer.setting
  claim every place in 0..@answer.setting.beats {
    result.sign(place) == if @is_required(place) { @answer.sign(place) } else { :undrawn }
  }

  pitches = List.filled_by(@answer.setting.beats, place => {
    if @is_required(place) { @answer.melody.pitch(place) } else { none }
  })

  Round { setting: @answer.setting, melody: Melody.plain(pitches) }
}
