// The form in which one table is saved, and how a draft goes into it and comes back.
import json { Json }
import ../rules/draft { Draft }
import ../rules/puzzle { Puzzle }
import ../rules/puzzle_code
import ../rules/scale { Pitch }
import ../rules/tables { Origin }

// The puzzle is kept as its code, so that it goes before the judge again when it's read.
// `notes` has the pitch that's heard on each beat, and the other lists have places.
pub data SavedTable {
  name: Text,
  puzzle: Text,
  notes: List<Pitch?>,
  holds: List<Int>,
  rests: List<Int>,
  made_up_rests: List<Int>,
  is_solved: Bool,
}

pub SavedTable is Json { is_saved = true }

pub fn SavedTable.new(name: Str, draft: Draft, was_solved: Bool = false) -> SavedTable {
  places = draft.round.setting.places()
  SavedTable {
    name,
    puzzle: puzzle_code.write(draft.puzzle),
    notes: draft.round.melody.pitches(),
    holds: places.filter(place => draft.round.sign(place) == :hold),
    rests: places.filter(place => draft.round.sign(place) == :rest),
    made_up_rests: draft.made_up_rests.keys(),
    is_solved: was_solved or draft.round.passes(),
  }
}

// No field says where a table came from, so that's read from how its name begins.
pub fn SavedTable.origin(self) -> Origin? {
  Origin.all.first_where(origin => @name.starts_with(origin.title))
}

// Returns none if the code is damaged, or isn't for these notes.
pub fn SavedTable.read_puzzle(self) -> Puzzle? {
  puzzle = try puzzle_code.read(@puzzle)
  if @notes.size == puzzle.answer.setting.beats { puzzle } else { none }
}

pub fn SavedTable.read_draft(self) -> Draft? {
  var draft = Draft(try @read_puzzle(), made_up_rests: Set.of(@made_up_rests))
  for place, note in @notes { draft.draw(place, note) }

  // The notes come first, since a hold on the first beat continues one of the last.
  for place in 0..@notes.size {
    if @holds.has(place) { _ = draft.write(place, :hold) }
    if @rests.has(place) { _ = draft.write(place, :rest) }
  }

  draft
}
