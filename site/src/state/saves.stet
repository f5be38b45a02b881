// What the browser remembers between visits.
import json { Json }
import storage
import ../rules/draft { Draft }
import ../rules/puzzle_code
import ../rules/scale { Pitch }
import ../rules/tables { Table }

// The puzzle is kept as its code, so that it goes before the judge again when it's read.
data Sitting is Json { puzzle: Text, notes: List<Pitch?>, is_solved: Bool }

// Tables are known by their names.
data Evening is Json { last_table: Text = "", sittings: Map<Text, Sitting> = Map() }

live evening = storage.slot("evening", Evening {})

// The tables that have been added to the usual ones.
pub live own_table = draft_at(tables.own_name).map(draft => tables.of_ones_own(draft.puzzle))

pub live friends_table =
  draft_at(tables.friends_name).map(draft => tables.from_a_friend(draft.puzzle))

pub fn last_table() -> Table {
  name = @evening.value.last_table
  if @own_table is some(table) and table.name == name { return table }
  if @friends_table is some(table) and table.name == name { return table }
  tables.all.first_where(table => table.name == name) else tables.all[0]
}

// Whether a round has ever passed at this table.
pub fn is_solved(table: Str) -> Bool { @evening.value.sittings.get(table)?.is_solved else false }

pub fn draft_at(table: Str) -> Draft? {
  sitting = try @evening.value.sittings.get(table)
  var draft = Draft(try puzzle_code.read(sitting.puzzle))
  if sitting.notes.size != draft.round.notes.size { return none }
  for place, note in sitting.notes { draft.draw(place, note) }
  draft
}

pub fn save(table: Str, draft: Draft) {
  (puzzle, notes, passes) =
    (puzzle_code.write(draft.puzzle), draft.round.notes, draft.round.passes())
  @evening.change(it => {
    was_solved = it.sittings.get(table)?.is_solved else false
    it.sittings[table] = Sitting { puzzle, notes, is_solved: passes or was_solved }
    it.last_table = table
  })
}
