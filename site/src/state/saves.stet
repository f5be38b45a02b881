// What the browser remembers between visits.
import json { Json }
import storage
import ../rules/draft { Draft }
import ../rules/puzzle_code
import ../rules/scale { Pitch }
import ../rules/tables { Origin, Table }
import ./game

// The puzzle is kept as its code, so that it goes before the judge again when it's read.
// `notes` has the pitch that's heard on each beat, and `holds` and `rests` are places.
data Sitting is Json {
  puzzle: Text,
  notes: List<Pitch?>,
  holds: List<Int> = [],
  rests: List<Int> = [],
  is_solved: Bool,
}

// Tables are known by their names.
data Evening is Json { last_table: Text = "", sittings: Map<Text, Sitting> = Map() }

live evening = storage.slot("evening", Evening {}, on.outside_change: game.catch_up())

// A tab that's frozen in the background doesn't hear of other tabs' saves.
task read_on_waking {
  loop {
    await Window.wait_for(["visibilitychange"])
    @evening.read_again()
  }
}

// The tables that have been added to the usual ones.
pub live added_tables = @evening.value.sittings.keys().filter_map(name => {
  tables.added(try tables.origin_of(name), name, (try draft_at(name)).puzzle)
})

pub fn last_table() -> Table {
  name = @evening.value.last_table
  (tables.all + @added_tables).first_where(table => table.name == name) else tables.all[0]
}

// Whether a round has ever passed at this table.
pub fn is_solved(table: Str) -> Bool { @evening.value.sittings.get(table)?.is_solved else false }

pub fn draft_at(table: Str) -> Draft? {
  sitting = try @evening.value.sittings.get(table)
  var draft = Draft(try puzzle_code.read(sitting.puzzle))
  if sitting.notes.size != draft.round.setting.beats { return none }
  for place, note in sitting.notes { draft.draw(place, note) }

  // The notes come first, since a hold on the first beat continues one of the last.
  for place in 0..sitting.notes.size {
    if sitting.holds.has(place) { _ = draft.write(place, :hold) }
    if sitting.rests.has(place) { _ = draft.write(place, :rest) }
  }

  draft
}

// Finds a place where a draft won't be saved over anything else. A link that's opened twice gets
// the same place, unless that has been drawn on.
pub fn find_place(origin: Origin, draft: Draft) -> Table {
  var number = 1
  loop {
    name = origin.table_name(number)
    if not @evening.value.sittings.has(name) or draft_at(name) == draft {
      return tables.added(origin, name, draft.puzzle)
    }

    number += 1
  }
}

pub fn forget(table: Str) {
  @evening.change(it => it.sittings.retain((name, _) => name != table))
}

pub fn save(table: Str, draft: Draft) {
  (puzzle, notes, passes) =
    (puzzle_code.write(draft.puzzle), draft.round.melody.pitches(), draft.round.passes())
  places = draft.round.setting.places()
  holds = places.filter(place => draft.round.sign(place) == :hold)
  rests = places.filter(place => draft.round.sign(place) == :rest)
  @evening.change(it => {
    was_solved = it.sittings.get(table)?.is_solved else false
    it.sittings[table] = Sitting { puzzle, notes, holds, rests, is_solved: passes or was_solved }
    it.last_table = table
  })
}
