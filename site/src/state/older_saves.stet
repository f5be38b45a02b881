// Brings what earlier versions of the page saved into today's form.
import json { Json }
import ../rules/puzzle_code
import ../rules/scale { Pitch }
import ./saved_table { SavedTable }

// A SavedTable as any version wrote it, which may lack the fields that were added later.
pub data Sitting {
  name: Text? = none,
  puzzle: Text,
  notes: List<Pitch?>,
  holds: List<Int> = [],
  rests: List<Int> = [],
  made_up_rests: List<Int>? = none,
  is_solved: Bool,
}

pub Sitting is Json { is_saved = true }

pub fn read(key: Str, text: Str) -> SavedTable? { upgrade(key, try json.try_decode<Sitting>(text)) }

pub fn upgrade_all(sittings: Map<Text, Sitting>) -> Map<Text, SavedTable> {
  var upgraded = Map<Text, SavedTable>()
  for key, older in sittings { upgraded[key] = upgrade(key, older) }
  upgraded
}

fn upgrade(key: Str, older: Sitting) -> SavedTable {
  var saved = SavedTable {
    // Tables used to be saved under their names.
    name: older.name else key,
    puzzle: older.puzzle,
    notes: older.notes,
    holds: older.holds,
    rests: older.rests,
    made_up_rests: [],
    is_solved: older.is_solved,
  }

  saved.made_up_rests = older.made_up_rests else doubtful_rests(saved)
  saved
}

// An older save doesn't say who wrote the rests that only its answer has. At an added table, a
// guest's move may have made them up.
fn doubtful_rests(saved: SavedTable) -> List<Int> {
  if saved.origin() is none { return [] }
  puzzle_code.rests_in(saved.puzzle).filter(place => not saved.rests.has(place))
}
