// The player's melody as it stands, and how it's edited. Moving a guest and taking a hint change
// its puzzle too, and each has a part of its own.
import ./melody { Refusal, Sign }
import ./mending { mend, without_rests }
import ./puzzle { Puzzle }
import ./refitting { refit }
import ./round { Round, a_copy_passes_too }
import ./scale { Pitch }
import ./steps { open_steps, step_toward }

part moves, hints

pub type Draft {
  pub readonly puzzle: Puzzle,
  pub readonly round: Round,
  // The places where a guest's move has ever put a rest in the answer that nobody wrote.
  pub readonly made_up_rests: Set<Int> = Set(),
}
  // However it's drawn over, it has all the required notes.
  claim @puzzle.admits(@round)

// This spells out what `admits` has to mean, since the code and the claim above both rely on it.
pub proof fn required_notes_come_from_a_passing_round(draft: Draft, place: Int) {
  require 0 <= place < draft.round.setting.beats and draft.puzzle.required_places.has(place)

  spec answer = draft.puzzle.answer
  claim answer.is_harmonious() and answer.setting == draft.round.setting
  claim draft.round.sign(place) is :note(_) and draft.round.sign(place) == answer.sign(place)
}

pub fn Draft.new(take puzzle: Puzzle, take made_up_rests: Set<Int> = Set()) -> Draft {
  claim result.puzzle == puzzle and result.round == puzzle.opening()

  Draft { round: puzzle.opening(), puzzle, made_up_rests }
}

pub fn Draft.solved(take puzzle: Puzzle) -> Draft {
  claim result.puzzle == puzzle and result.round == puzzle.answer

  Draft { round: puzzle.answer, puzzle }
}

// Writes on one beat, or says why it can't.
pub fn Draft.write(edit self, place: Int, sign: Sign) -> Refusal? {
  require 0 <= place < @round.setting.beats
  claim @puzzle == old @puzzle
  claim if result is none { @round.sign(place) == sign } else { @round == old @round }
  claim (result is none)
    == (not @puzzle.is_required(place) and old @round.melody.allows(place, sign))

  if @puzzle.is_required(place) { return :required }
  @round.melody.write(place, sign)
}

// Draws a note, or rubs it out, unless it's a required one.
pub fn Draft.draw(edit self, place: Int, note: Pitch?) {
  require 0 <= place < @round.setting.beats
  claim @puzzle == old @puzzle
  claim @round.sign(place) == Sign.from_pitch(note) or @puzzle.is_required(place)
  claim every other in 0..@round.setting.beats {
    other == place
      or @round.sign(other) == old @round.sign(other)
      or (note is none and old @round.melody.is_held_from(place, other))
  }

  _ = @write(place, Sign.from_pitch(note))
}

pub fn Draft.clear(edit self) {
  claim @puzzle == old @puzzle and @round == @puzzle.opening()

  @round = @puzzle.opening()
}
