// Which tables there are besides the ten, and the name on each one's place card.
import ../rules/draft { Draft }
import ../rules/tables { Origin, Table, TableId }
import ./saves

// These are oldest first. A save that can't be opened still keeps its number and its name taken.
live saved_ids = saves.by_key.keys().map(key => TableId.from_key(key)).sorted_by(id => id.serial)
live saved_names = Set.of(saves.by_key.map((_, saved) => copy saved.name))

pub live added_tables = list_added()

// Tables that were laid at the same moment may have the same name, so the later ones get another.
fn list_added() -> List<Table> {
  var added = List<Table>(), taken = copy @saved_names
  for id in @saved_ids {
    saved = saves.by_key[id.key]
    origin = saved.origin() else continue
    puzzle = saved.read_puzzle() else continue
    is_repeated = added.any(table => table.name == saved.name)
    name = if is_repeated { origin.free_name(taken) } else { copy saved.name }
    taken.add(name)
    added.push(tables.added(origin, id, name, puzzle))
  }

  added
}

fn table_with(key: Str) -> Table? {
  (tables.all + @added_tables).first_where(table => table.id.key == key)
}

pub fn last_table() -> Table { table_with(saves.last_key) else tables.all[0] }

// A table as it's listed now. If it has been removed, that's any that has taken its name.
pub fn latest_of(table: Table) -> Table? {
  table_with(table.id.key) else @added_tables.first_where(other => other.name == table.name)
}

// Finds a table where a draft won't be saved over anything else. A link that's opened twice gets
// the same one, unless that has been drawn on.
pub fn table_for(origin: Origin, draft: Draft) -> Table {
  for table in @added_tables {
    if table.origin != origin or table.puzzle != draft.puzzle { continue }
    if saves.draft_at(table.id)?.round == draft.round { return table }
  }

  id = TableId.numbered(1 + (@saved_ids.last()?.serial else 0), draft.puzzle)
  taken = Set.of(@saved_names.keys() + @added_tables.map(table => copy table.name))
  tables.added(origin, id, origin.free_name(taken), draft.puzzle)
}
