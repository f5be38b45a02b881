// Hints, and the costs by which they choose a round to lead to.
part of draft

// Changing the rhythm of one beat counts for more than changing every pitch of the longest loop.
const cost_of_rhythm = 25

// And giving a rest that nobody wrote counts for more than changing the rhythm of every beat.
const cost_of_made_up_rest = cost_of_rhythm * cost_of_rhythm

// Changes one beat to what it is in the nearest passing round that can be found, and returns its
// place. A beat that has to change comes before one that hasn't been drawn.
pub fn Draft.take_hint(edit self) -> Int? {
  claim (result is none) == old @round.is_harmonious()

  // So taking hint after hint always ends in a round that passes.
  claim result is none or @left_to_change() < old @left_to_change()
  claim every place in 0..@round.setting.beats {
    place == result or @round.sign(place) == old @round.sign(place)
  }

  claim if result is some(place) { not old @puzzle.is_required(place) }
  claim if result is some(place) {
    0 <= place < @round.setting.beats and @round.sign(place) != old @round.sign(place)
  }

  // The hinted note is a right one. A nearer answer could otherwise make up for a wrong note.
  claim if result is some(place) { @round.sign(place) == @puzzle.answer.sign(place) }

  // The hidden answer may change, but the player is still at the same table, with the same pins.
  claim @round.setting == old @round.setting
  claim @puzzle.answer.setting == old @puzzle.answer.setting
  claim @puzzle.required_places == old @puzzle.required_places

  if @round.passes() { return none }
  @rethink_answer()

  goal = @puzzle.answer.melody
  places = open_steps(@round.melody, goal)
  proof a_copy_passes_too(@puzzle.answer, old @round)

  // So there's always a hint that the rules of rhythm allow.
  prove not places.is_empty()
  place = places.first_where(place => @round.sign(place) != :undrawn) else places[0]
  @round.melody = step_toward(@round.melody, goal, place) else panic("this step is open")
  proof one_note_nearer(old @round, @round, @puzzle.answer, @made_up_rests, place)
  place
}

// The puzzle's answer follows the player's own ideas, so that a hint undoes as little as it can.
// A made-up rest may have been for seats that have changed since, so it first tries to do without.
fn Draft.rethink_answer(edit self) {
  claim @round == old @round and @puzzle.required_places == old @puzzle.required_places
  claim @made_up_rests == old @made_up_rests and @left_to_change() <= old @left_to_change()

  would_make_up_a_rest = @round.setting.places().any(place => {
    @made_up_rests.has(place)
      and @puzzle.answer.sign(place) == :rest
      and @round.sign(place) != :rest
  })

  if would_make_up_a_rest and without_rests(@puzzle) is some(found) { @try_as_answer(found) }
  @try_as_answer(mend(@puzzle, @round.melody))
}

// A round becomes the answer only if it passes, has the pins and leaves less to change.
fn Draft.try_as_answer(edit self, take found: Round) {
  claim @round == old @round and @puzzle.required_places == old @puzzle.required_places
  claim @made_up_rests == old @made_up_rests and @left_to_change() <= old @left_to_change()

  if distance(@round, found, @made_up_rests) >= @left_to_change() { return }
  puzzle = Puzzle.from_round(found, @puzzle.required_places) else return
  if puzzle.admits(@round) { @puzzle = puzzle }
}

fn Draft.left_to_change(self) -> Int { distance(@round, @puzzle.answer, @made_up_rests) }

// How much of a melody has to change, to make it into the goal.
fn distance(round: Round, goal: Round, made_up_rests: Set<Int>) -> Int {
  require round.setting == goal.setting
  claim 0 <= result <= cost_of_made_up_rest * round.setting.beats
  claim (result == 0) == (round.melody.signs == goal.melody.signs)

  round.setting.places().sum(place => {
    cost_of_change(round.sign(place), goal.sign(place), made_up_rests.has(place))
  })
}

fn cost_of_change(from: Sign, to: Sign, is_rest_made_up: Bool) -> Int {
  if from == to { return 0 }
  if to == :rest and is_rest_made_up { return cost_of_made_up_rest }
  if from == :undrawn or from.is_timed_like(to) { 1 } else { cost_of_rhythm }
}

proof fn one_note_nearer(before: Round, after: Round, goal: Round, made_up: Set<Int>, place: Int) {
  require before.setting == after.setting == goal.setting and 0 <= place < goal.setting.beats
  require after.melody.signs == before.melody.signs.with_item_at(place, goal.sign(place))
  require before.sign(place) != goal.sign(place)
  claim distance(after, goal, made_up) < distance(before, goal, made_up)
}
