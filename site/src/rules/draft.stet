// The player's melody, as it stands.
import ./melody { Melody, Refusal, Sign }
import ./mending { mend }
import ./puzzle { Puzzle }
import ./refitting { refit }
import ./round { Round, a_copy_passes_too, one_pitch_passes }
import ./scale { Pitch, pitches }
import ./steps { open_steps, step_toward }

// Changing the rhythm of one beat counts for more than changing every pitch of the longest loop.
const cost_of_rhythm = 25

pub type Draft { pub readonly puzzle: Puzzle, pub readonly round: Round }
  // However it's drawn over, it has all the required notes.
  claim @puzzle.admits(@round)

// This spells out what `admits` has to mean, since the code and the claim above both rely on it.
pub proof fn required_notes_come_from_a_passing_round(draft: Draft, place: Int) {
  require 0 <= place < draft.round.setting.beats and draft.puzzle.required_places.has(place)

  spec answer = draft.puzzle.answer
  claim answer.is_harmonious() and answer.setting == draft.round.setting
  claim draft.round.sign(place) is :note(_) and draft.round.sign(place) == answer.sign(place)
}

pub fn Draft.new(take puzzle: Puzzle) -> Draft {
  claim result.puzzle == puzzle and result.round == puzzle.opening()

  Draft { round: puzzle.opening(), puzzle }
}

pub fn Draft.solved(take puzzle: Puzzle) -> Draft {
  claim result.puzzle == puzzle and result.round == puzzle.answer

  Draft { round: puzzle.answer, puzzle }
}

// Writes on one beat, or says why it can't.
pub fn Draft.write(edit self, place: Int, sign: Sign) -> Refusal? {
  require 0 <= place < @round.setting.beats
  claim @puzzle == old @puzzle
  claim if result is none { @round.sign(place) == sign } else { @round == old @round }
  claim (result is none)
    == (not @puzzle.is_required(place) and old @round.melody.allows(place, sign))

  if @puzzle.is_required(place) { return :required }
  @round.melody.write(place, sign)
}

// Draws a note, or rubs it out, unless it's a required one.
pub fn Draft.draw(edit self, place: Int, note: Pitch?) {
  require 0 <= place < @round.setting.beats
  claim @puzzle == old @puzzle
  claim @round.sign(place) == Sign.from_pitch(note) or @puzzle.is_required(place)
  claim every other in 0..@round.setting.beats {
    other == place
      or @round.sign(other) == old @round.sign(other)
      or (note is none and old @round.melody.is_held_from(place, other))
  }

  _ = @write(place, Sign.from_pitch(note))
}

pub fn Draft.clear(edit self) {
  claim @puzzle == old @puzzle and @round == @puzzle.opening()

  @round = @puzzle.opening()
}

// Gives a guest another of the seats that they're offered. Pins that don't fit there come out,
// and leave their notes. Returns false if no round at all is found there.
pub fn Draft.move_guest(edit self, singer: Int, seat: Int) -> Bool {
  require 0 <= singer < @round.setting.singers() and @round.setting.seats_for(singer).has(seat)

  spec before = old self
  spec setting = before.round.setting
  claim @round.melody == before.round.melody
  claim if not result { identical(self, before) }

  // Only that guest moves, and the table's rules stay.
  claim @round.setting.beats == setting.beats and @round.setting.harmony == setting.harmony
  claim if result {
    @round.setting.delays == setting.delays.with_item_at(singer, seat)
  }

  // No pin is added. None comes out if the player's melody passes there, or the old answer does.
  claim every place in @puzzle.required_places { before.puzzle.is_required(place) }
  spec wanted = setting.with_seat(singer, seat)
  claim if Round { setting: wanted, melody: before.round.melody }.is_harmonious()
      or Round { setting: wanted, melody: before.puzzle.answer.melody }.is_harmonious() {
    result and every place in setting.places() {
      @puzzle.is_required(place) == before.puzzle.is_required(place)
    }
  }

  // At a table where unisons are sweet, every seat can be taken.
  claim result or setting.harmony.clashes.has(:unison)

  moved = Round { ..@round, setting: @round.setting.with_seat(singer, seat) }
  answer = answer_for(@puzzle, moved)
  pins = @puzzle.required_places.filter(place => answer.sign(place) == moved.sign(place))
  puzzle = Puzzle.from_round(answer, pins) else return false
  self = Draft { puzzle, round: moved }
  true
}

// The first of these that passes at the new seats: the player's melody, the old answer, and what
// the search finds. Failing those, it's a melody that stays on one pitch.
fn answer_for(puzzle: Puzzle, moved: Round) -> Round {
  claim result.is_harmonious() or moved.setting.harmony.clashes.has(:unison)

  if moved.passes() { return moved }
  same = Round { ..moved, melody: puzzle.answer.melody }
  if same.passes() { return same }
  if refit(puzzle, moved.setting) is some(melody) and Round { ..moved, melody }.passes() {
    return Round { ..moved, melody }
  }

  level = Round {
    ..moved,
    melody: Melody.plain(List.filled(moved.setting.beats, some(pitches[0]))),
  }

  proof one_pitch_passes(level, pitches[0])
  level
}

// Changes one beat to what it is in the nearest passing round that can be found, and returns its
// place. A beat that has to change comes before one that hasn't been drawn.
pub fn Draft.take_hint(edit self) -> Int? {
  claim (result is none) == old @round.is_harmonious()

  // So taking hint after hint always ends in a round that passes.
  claim result is none or distance(@round, @puzzle.answer) < old distance(@round, @puzzle.answer)
  claim every place in 0..@round.setting.beats {
    place == result or @round.sign(place) == old @round.sign(place)
  }

  claim if result is some(place) { not old @puzzle.is_required(place) }
  claim if result is some(place) {
    0 <= place < @round.setting.beats and @round.sign(place) != old @round.sign(place)
  }

  // The hinted note is a right one. A nearer answer could otherwise make up for a wrong note.
  claim if result is some(place) { @round.sign(place) == @puzzle.answer.sign(place) }

  // The hidden answer may change, but the player is still at the same table, with the same pins.
  claim @round.setting == old @round.setting
  claim @puzzle.answer.setting == old @puzzle.answer.setting
  claim @puzzle.required_places == old @puzzle.required_places

  if @round.passes() { return none }
  @adopt_nearer_answer()

  goal = @puzzle.answer.melody
  places = open_steps(@round.melody, goal)
  proof a_copy_passes_too(@puzzle.answer, old @round)

  // So there's always a hint that the rules of rhythm allow.
  prove not places.is_empty()
  place = places.first_where(place => @round.sign(place) != :undrawn) else places[0]
  @round.melody = step_toward(@round.melody, goal, place) else panic("this step is open")
  proof one_note_nearer(old @round, @round, @puzzle.answer, place)
  place
}

// The puzzle's answer follows the player's own ideas, so that a hint undoes as little as it can.
fn Draft.adopt_nearer_answer(edit self) {
  claim @round == old @round and @puzzle.required_places == old @puzzle.required_places
  claim distance(@round, @puzzle.answer) <= old distance(@round, @puzzle.answer)

  found = mend(@puzzle, @round.melody)
  if distance(@round, found) >= distance(@round, @puzzle.answer) { return }
  puzzle = Puzzle.from_round(found, @puzzle.required_places) else return
  if puzzle.admits(@round) { @puzzle = puzzle }
}

// How much of a melody has to change, to make it into the goal.
fn distance(round: Round, goal: Round) -> Int {
  require round.setting == goal.setting
  claim 0 <= result <= cost_of_rhythm * round.setting.beats
  claim (result == 0) == (round.melody.signs == goal.melody.signs)

  round.setting.places().sum(place => cost_of_change(round.sign(place), goal.sign(place)))
}

fn cost_of_change(from: Sign, to: Sign) -> Int {
  if from == to { return 0 }
  if from == :undrawn or from.is_timed_like(to) { 1 } else { cost_of_rhythm }
}

proof fn one_note_nearer(before: Round, after: Round, goal: Round, place: Int) {
  require before.setting == after.setting == goal.setting and 0 <= place < goal.setting.beats
  require after.melody.signs == before.melody.signs.with_item_at(place, goal.sign(place))
  require before.sign(place) != goal.sign(place)
  claim distance(after, goal) < distance(before, goal)
}
