// Moving a guest, and finding a hidden round for the new seats.
part of draft

// Gives a guest another of the seats that they're offered. Pins that don't fit there come out,
// and leave their notes. Returns false if no round at all is found there.
pub fn Draft.move_guest(edit self, singer: Int, seat: Int) -> Bool {
  require 0 <= singer < @round.setting.singers() and @round.setting.seats_for(singer).has(seat)

  spec before = old self
  spec setting = before.round.setting
  claim @round.melody == before.round.melody
  claim if not result { identical(self, before) }

  // Only that guest moves, and the table's rules stay.
  claim @round.setting.beats == setting.beats and @round.setting.harmony == setting.harmony
  claim if result {
    @round.setting.delays == setting.delays.with_item_at(singer, seat)
  }

  // No pin is added. None comes out if the player's melody passes there, or the old answer does.
  claim every place in @puzzle.required_places { before.puzzle.is_required(place) }
  spec wanted = setting.with_seat(singer, seat)
  claim if Round { setting: wanted, melody: before.round.melody }.is_harmonious()
      or Round { setting: wanted, melody: before.puzzle.answer.melody }.is_harmonious() {
    result and every place in setting.places() {
      @puzzle.is_required(place) == before.puzzle.is_required(place)
    }
  }

  // At a table where unisons are sweet, every seat can be taken.
  claim result or setting.harmony.clashes.has(:unison)

  moved = Round { ..@round, setting: @round.setting.with_seat(singer, seat) }
  answer = answer_for(@puzzle, moved)
  pins = @puzzle.required_places.filter(place => answer.sign(place) == moved.sign(place))

  // This move made up a rest only if it's in neither of these. One in the melody may be the
  // player's own, and one in the old answer may be a friend's that has since been drawn over.
  new_rests = moved.setting.places().filter(place => {
    is_in_melody = moved.sign(place) == :rest
    is_in_old_answer = @puzzle.answer.sign(place) == :rest
    answer.sign(place) == :rest and not is_in_melody and not is_in_old_answer
  })

  puzzle = Puzzle.from_round(answer, pins) else return false
  self = Draft { puzzle, round: moved, made_up_rests: Set.of(@made_up_rests.keys() + new_rests) }
  true
}

// The first of these that passes at the new seats: the player's melody, the old answer, and what
// the search finds. Failing those, it's a melody that stays on one pitch.
fn answer_for(puzzle: Puzzle, moved: Round) -> Round {
  claim result.is_harmonious() or moved.setting.harmony.clashes.has(:unison)

  if moved.passes() { return moved }
  same = Round { ..moved, melody: puzzle.answer.melody }
  if same.passes() { return same }
  if refit(puzzle, moved.setting) is some(melody) and Round { ..moved, melody }.passes() {
    return Round { ..moved, melody }
  }

  Round.on_one_pitch(moved.setting)
}
