// The player's melody, as it stands.
import ./melody { Refusal, Sign }
import ./mending { mend, without_rests }
import ./puzzle { Puzzle }
import ./refitting { refit }
import ./round { Round, a_copy_passes_too }
import ./scale { Pitch }
import ./steps { open_steps, step_toward }

// Changing the rhythm of one beat counts for more than changing every pitch of the longest loop.
const cost_of_rhythm = 25

// And giving a rest that nobody wrote counts for more than changing the rhythm of every beat.
const cost_of_made_up_rest = cost_of_rhythm * cost_of_rhythm

pub type Draft {
  pub readonly puzzle: Puzzle,
  pub readonly round: Round,
  // The places where a guest's move has ever put a rest in the answer that nobody wrote.
  pub readonly made_up_rests: Set<Int> = Set(),
}
  // However it's drawn over, it has all the required notes.
  claim @puzzle.admits(@round)

// This spells out what `admits` has to mean, since the code and the claim above both rely on it.
pub proof fn required_notes_come_from_a_passing_round(draft: Draft, place: Int) {
  require 0 <= place < draft.round.setting.beats and draft.puzzle.required_places.has(place)

  spec answer = draft.puzzle.answer
  claim answer.is_harmonious() and answer.setting == draft.round.setting
  claim draft.round.sign(place) is :note(_) and draft.round.sign(place) == answer.sign(place)
}

pub fn Draft.new(take puzzle: Puzzle, take made_up_rests: Set<Int> = Set()) -> Draft {
  claim result.puzzle == puzzle and result.round == puzzle.opening()

  Draft { round: puzzle.opening(), puzzle, made_up_rests }
}

pub fn Draft.solved(take puzzle: Puzzle) -> Draft {
  claim result.puzzle == puzzle and result.round == puzzle.answer

  Draft { round: puzzle.answer, puzzle }
}

// Writes on one beat, or says why it can't.
pub fn Draft.write(edit self, place: Int, sign: Sign) -> Refusal? {
  require 0 <= place < @round.setting.beats
  claim @puzzle == old @puzzle
  claim if result is none { @round.sign(place) == sign } else { @round == old @round }
  claim (result is none)
    == (not @puzzle.is_required(place) and old @round.melody.allows(place, sign))

  if @puzzle.is_required(place) { return :required }
  @round.melody.write(place, sign)
}

// Draws a note, or rubs it out, unless it's a required one.
pub fn Draft.draw(edit self, place: Int, note: Pitch?) {
  require 0 <= place < @round.setting.beats
  claim @puzzle == old @puzzle
  claim @round.sign(place) == Sign.from_pitch(note) or @puzzle.is_required(place)
  claim every other in 0..@round.setting.beats {
    other == place
      or @round.sign(other) == old @round.sign(other)
      or (note is none and old @round.melody.is_held_from(place, other))
  }

  _ = @write(place, Sign.from_pitch(note))
}

pub fn Draft.clear(edit self) {
  claim @puzzle == old @puzzle and @round == @puzzle.opening()

  @round = @puzzle.opening()
}

// Gives a guest another of the seats that they're offered. Pins that don't fit there come out,
// and leave their notes. Returns false if no round at all is found there.
pub fn Draft.move_guest(edit self, singer: Int, seat: Int) -> Bool {
  require 0 <= singer < @round.setting.singers() and @round.setting.seats_for(singer).has(seat)

  spec before = old self
  spec setting = before.round.setting
  claim @round.melody == before.round.melody
  claim if not result { identical(self, before) }

  // Only that guest moves, and the table's rules stay.
  claim @round.setting.beats == setting.beats and @round.setting.harmony == setting.harmony
  claim if result {
    @round.setting.delays == setting.delays.with_item_at(singer, seat)
  }

  // No pin is added. None comes out if the player's melody passes there, or the old answer does.
  claim every place in @puzzle.required_places { before.puzzle.is_required(place) }
  spec wanted = setting.with_seat(singer, seat)
  claim if Round { setting: wanted, melody: before.round.melody }.is_harmonious()
      or Round { setting: wanted, melody: before.puzzle.answer.melody }.is_harmonious() {
    result and every place in setting.places() {
      @puzzle.is_required(place) == before.puzzle.is_required(place)
    }
  }

  // At a table where unisons are sweet, every seat can be taken.
  claim result or setting.harmony.clashes.has(:unison)

  moved = Round { ..@round, setting: @round.setting.with_seat(singer, seat) }
  answer = answer_for(@puzzle, moved)
  pins = @puzzle.required_places.filter(place => answer.sign(place) == moved.sign(place))
  new_rests = moved.setting.places().filter(place => {
    is_new_rest(moved, answer, place) and is_new_rest(@puzzle.answer, answer, place)
  })

  puzzle = Puzzle.from_round(answer, pins) else return false
  self = Draft { puzzle, round: moved, made_up_rests: Set.of(@made_up_rests.keys() + new_rests) }
  true
}

// The first of these that passes at the new seats: the player's melody, the old answer, and what
// the search finds. Failing those, it's a melody that stays on one pitch.
fn answer_for(puzzle: Puzzle, moved: Round) -> Round {
  claim result.is_harmonious() or moved.setting.harmony.clashes.has(:unison)

  if moved.passes() { return moved }
  same = Round { ..moved, melody: puzzle.answer.melody }
  if same.passes() { return same }
  if refit(puzzle, moved.setting) is some(melody) and Round { ..moved, melody }.passes() {
    return Round { ..moved, melody }
  }

  Round.on_one_pitch(moved.setting)
}

// Changes one beat to what it is in the nearest passing round that can be found, and returns its
// place. A beat that has to change comes before one that hasn't been drawn.
pub fn Draft.take_hint(edit self) -> Int? {
  claim (result is none) == old @round.is_harmonious()

  // So taking hint after hint always ends in a round that passes.
  claim result is none or @left_to_change() < old @left_to_change()
  claim every place in 0..@round.setting.beats {
    place == result or @round.sign(place) == old @round.sign(place)
  }

  claim if result is some(place) { not old @puzzle.is_required(place) }
  claim if result is some(place) {
    0 <= place < @round.setting.beats and @round.sign(place) != old @round.sign(place)
  }

  // The hinted note is a right one. A nearer answer could otherwise make up for a wrong note.
  claim if result is some(place) { @round.sign(place) == @puzzle.answer.sign(place) }

  // The hidden answer may change, but the player is still at the same table, with the same pins.
  claim @round.setting == old @round.setting
  claim @puzzle.answer.setting == old @puzzle.answer.setting
  claim @puzzle.required_places == old @puzzle.required_places

  if @round.passes() { return none }
  @adopt_nearer_answer()

  goal = @puzzle.answer.melody
  places = open_steps(@round.melody, goal)
  proof a_copy_passes_too(@puzzle.answer, old @round)

  // So there's always a hint that the rules of rhythm allow.
  prove not places.is_empty()
  place = places.first_where(place => @round.sign(place) != :undrawn) else places[0]
  @round.melody = step_toward(@round.melody, goal, place) else panic("this step is open")
  proof one_note_nearer(old @round, @round, @puzzle.answer, @made_up_rests, place)
  place
}

// The puzzle's answer follows the player's own ideas, so that a hint undoes as little as it can.
// A made-up rest may have been for seats that have changed since, so it first tries to do without.
fn Draft.adopt_nearer_answer(edit self) {
  claim @round == old @round and @puzzle.required_places == old @puzzle.required_places
  claim @made_up_rests == old @made_up_rests and @left_to_change() <= old @left_to_change()

  would_make_up_a_rest = @round.setting.places().any(place => {
    @made_up_rests.has(place) and is_new_rest(@round, @puzzle.answer, place)
  })

  if would_make_up_a_rest and without_rests(@puzzle) is some(found) { @adopt_if_nearer(found) }
  @adopt_if_nearer(mend(@puzzle, @round.melody))
}

fn Draft.adopt_if_nearer(edit self, take found: Round) {
  claim @round == old @round and @puzzle.required_places == old @puzzle.required_places
  claim @made_up_rests == old @made_up_rests and @left_to_change() <= old @left_to_change()

  if distance(@round, found, @made_up_rests) >= @left_to_change() { return }
  puzzle = Puzzle.from_round(found, @puzzle.required_places) else return
  if puzzle.admits(@round) { @puzzle = puzzle }
}

fn is_new_rest(from: Round, to: Round, place: Int) -> Bool {
  to.sign(place) == :rest and from.sign(place) != :rest
}

fn Draft.left_to_change(self) -> Int { distance(@round, @puzzle.answer, @made_up_rests) }

// How much of a melody has to change, to make it into the goal.
fn distance(round: Round, goal: Round, made_up_rests: Set<Int>) -> Int {
  require round.setting == goal.setting
  claim 0 <= result <= cost_of_made_up_rest * round.setting.beats
  claim (result == 0) == (round.melody.signs == goal.melody.signs)

  round.setting.places().sum(place => {
    cost_of_change(round.sign(place), goal.sign(place), made_up_rests.has(place))
  })
}

fn cost_of_change(from: Sign, to: Sign, is_rest_made_up: Bool) -> Int {
  if from == to { return 0 }
  if to == :rest and is_rest_made_up { return cost_of_made_up_rest }
  if from == :undrawn or from.is_timed_like(to) { 1 } else { cost_of_rhythm }
}

proof fn one_note_nearer(before: Round, after: Round, goal: Round, made_up: Set<Int>, place: Int) {
  require before.setting == after.setting == goal.setting and 0 <= place < goal.setting.beats
  require after.melody.signs == before.melody.signs.with_item_at(place, goal.sign(place))
  require before.sign(place) != goal.sign(place)
  claim distance(after, goal, made_up) < distance(before, goal, made_up)
}
