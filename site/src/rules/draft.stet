// The player's melody, as it stands.
import ./puzzle { Puzzle }
import ./round { Round }
import ./scale { Pitch }

pub type Draft { pub readonly puzzle: Puzzle, pub readonly round: Round }
  // However it's drawn over, it has all the required notes.
  claim @puzzle.admits(@round)

pub fn Draft.new(take puzzle: Puzzle) -> Draft { Draft { round: puzzle.opening(), puzzle } }

// Draws a note, or rubs it out, unless it's a required one.
pub fn Draft.draw(edit self, place: Int, note: Pitch?) {
  require 0 <= place < @round.notes.size
  claim @round.notes[place] == note or @puzzle.is_required(place)
  claim every other in 0..@round.notes.size {
    other == place or @round.notes[other] == old @round.notes[other]
  }

  if not @puzzle.is_required(place) { @round.notes[place] = note }
}

pub fn Draft.clear(edit self) { @round = @puzzle.opening() }
