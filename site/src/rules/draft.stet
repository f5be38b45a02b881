// The player's melody, as it stands.
import ./melody { Refusal, Sign }
import ./puzzle { Puzzle }
import ./round { Round }
import ./scale { Pitch }
import ./search { Wish, nearest_round }

const steps_for_a_hint = 4000

pub type Draft { pub readonly puzzle: Puzzle, pub readonly round: Round }
  // However it's drawn over, it has all the required notes.
  claim @puzzle.admits(@round)

// This spells out what `admits` has to mean, since the code and the claim above both rely on it.
pub proof fn required_notes_come_from_a_passing_round(draft: Draft, place: Int) {
  require 0 <= place < draft.round.setting.beats and draft.puzzle.required_places.has(place)

  spec answer = draft.puzzle.answer
  claim answer.is_harmonious() and answer.setting == draft.round.setting
  claim draft.round.sign(place) is :note(_) and draft.round.sign(place) == answer.sign(place)
}

pub fn Draft.new(take puzzle: Puzzle) -> Draft {
  claim result.puzzle == puzzle and result.round == puzzle.opening()

  Draft { round: puzzle.opening(), puzzle }
}

pub fn Draft.solved(take puzzle: Puzzle) -> Draft {
  claim result.puzzle == puzzle and result.round == puzzle.answer

  Draft { round: puzzle.answer, puzzle }
}

// Writes on one beat, or says why it can't.
pub fn Draft.write(edit self, place: Int, sign: Sign) -> Refusal? {
  require 0 <= place < @round.setting.beats

  if @puzzle.is_required(place) { return :required }
  @round.melody.write(place, sign)
}

// Draws a note, or rubs it out, unless it's a required one.
pub fn Draft.draw(edit self, place: Int, note: Pitch?) {
  require 0 <= place < @round.setting.beats
  claim @puzzle == old @puzzle
  claim @round.sign(place) == Sign.from_pitch(note) or @puzzle.is_required(place)
  claim every other in 0..@round.setting.beats {
    other == place
      or @round.sign(other) == old @round.sign(other)
      or (note is none and old @round.melody.is_held_from(place, other))
  }

  _ = @write(place, Sign.from_pitch(note))
}

pub fn Draft.clear(edit self) {
  claim @puzzle == old @puzzle and @round == @puzzle.opening()

  @round = @puzzle.opening()
}

// Moves one note to where it is in the nearest passing round that can be found, and returns its
// place. A note that has to change comes before one that hasn't been drawn.
pub fn Draft.take_hint(edit self) -> Int? {
  claim (result is none) == old @round.is_harmonious()

  // So taking hint after hint always ends in a round that passes.
  claim result is none or distance(@round, @puzzle.answer) < old distance(@round, @puzzle.answer)
  claim every place in 0..@round.setting.beats {
    place == result or @round.sign(place) == old @round.sign(place)
  }

  claim if result is some(place) { not old @puzzle.is_required(place) }
  claim if result is some(place) {
    0 <= place < @round.setting.beats and @round.sign(place) != old @round.sign(place)
  }

  // The hinted note is a right one. A nearer answer could otherwise make up for a wrong note.
  claim if result is some(place) { @round.sign(place) == @puzzle.answer.sign(place) }

  // The hidden answer may change, but the player is still at the same table, with the same pins.
  claim @round.setting == old @round.setting
  claim @puzzle.answer.setting == old @puzzle.answer.setting
  claim @puzzle.required_places == old @puzzle.required_places

  if @round.passes() { return none }
  @adopt_nearer_answer()

  places = @round.setting.places().filter(place => @round.sign(place) != @puzzle.answer.sign(place))
  place = places.first_where(place => @round.sign(place) != :undrawn) else places[0]
  _ = @round.melody.write(place, @puzzle.answer.sign(place))
  proof one_note_nearer(old @round, @round, @puzzle.answer, place)
  place
}

// The puzzle's answer follows the player's own ideas, so that a hint undoes as little as it can.
fn Draft.adopt_nearer_answer(edit self) {
  claim @round == old @round and @puzzle.required_places == old @puzzle.required_places
  claim distance(@round, @puzzle.answer) <= old distance(@round, @puzzle.answer)

  found =
    nearest_round(@round.setting, @wishes(), @round.setting.beats, steps_for_a_hint) else return
  if distance(@round, found) >= distance(@round, @puzzle.answer) { return }
  puzzle = Puzzle.from_round(found, @puzzle.required_places) else return
  if puzzle.admits(@round) { @puzzle = puzzle }
}

fn Draft.wishes(self) -> List<Wish> {
  List.filled_by(@round.setting.beats, place => match @round.melody.pitch(place) {
    some(pitch) => if @puzzle.is_required(place) { Wish.must(pitch) } else { Wish.keep(pitch) }
    none => Wish.near(@puzzle.answer.melody.pitch(place) else panic("an answer has no gaps"))
  })
}

// How many notes two melodies disagree about.
fn distance(a: Round, b: Round) -> Int {
  claim 0 <= result <= a.setting.beats
  claim if a.setting == b.setting { (result == 0) == (a.melody.signs == b.melody.signs) }

  a.setting.places().count(place => a.melody.signs.get(place) != b.melody.signs.get(place))
}

proof fn one_note_nearer(before: Round, after: Round, goal: Round, place: Int) {
  require before.setting == after.setting == goal.setting and 0 <= place < goal.setting.beats
  require after.melody.signs == before.melody.signs.with_item_at(place, goal.sign(place))
  require before.sign(place) != goal.sign(place)
  claim distance(after, goal) == distance(before, goal) - 1
}
