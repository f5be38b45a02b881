// What the browser remembers between visits. Its storage has no lock, so when two tabs write one
// key at once, one write is lost. Each table therefore has a key of its own.
import json { Json }
import storage
import widgets/toasts
import ../rules/draft { Draft }
import ../rules/tables { Table, TableId }
import ./older_saves { Sitting }
import ./other_tabs
import ./saved_table { SavedTable }

pub const key_prefix = "table/"

// Nothing is added to `sittings` any more. It's where earlier versions kept all their tables.
data Evening is Json { last_table: Text = "", sittings: Map<Text, Sitting> = Map() }

live evening =
  storage.slot("evening", Evening {}, shows_notice: false, on.outside_change: other_tabs.follow())

// The key of the table that was saved last, in any tab.
pub live last_key = @evening.value.last_table

// This is a step of its own so that a change of last table doesn't upgrade them all again.
live older_sittings = @evening.value.sittings

// These go by the keys of the tables' ids. `unsaved` has what the browser had no room for.
live upgraded = older_saves.upgrade_all(@older_sittings)
var stored = read_stored()
var unsaved = Map<Text, SavedTable>()

// The latest that this tab knows of each table.
pub live by_key = latest_by_key()

fn latest_by_key() -> Map<Text, SavedTable> {
  var latest = copy @upgraded
  for key, saved in @stored { latest[key] = saved }
  for key, saved in @unsaved { latest[key] = saved }
  latest
}

// Whether a round has ever passed at this table.
pub fn is_solved(id: TableId) -> Bool { @by_key.get(id.key)?.is_solved else false }

pub fn draft_at(id: TableId) -> Draft? { (try @by_key.get(id.key)).read_draft() }

fn read_stored() -> Map<Text, SavedTable> {
  var found = Map<Text, SavedTable>()
  for storage_key in Storage.keys(:local) {
    key = storage_key.strip_prefix(key_prefix) else continue
    text = Storage.get(:local, storage_key) else continue
    found[key] = json.try_decode<SavedTable>(text) else older_saves.read(key, text) else continue
  }

  found
}

// If another tab has saved a table, that takes the place of what this one couldn't save there.
pub fn read_tables_again() {
  (before, after) = (copy @stored, read_stored())
  @stored = after
  @unsaved.retain((key, _) => after.get(key) == before.get(key))
}

pub fn read_evening_again() { @evening.read_again() }

pub fn save(table: Table, draft: Draft) {
  key = copy table.id.key
  @unsaved[key] = SavedTable(table.name, draft, was_solved: is_solved(table.id))
  store_unsaved()
  @evening.change(it => it.last_table = key)
}

fn store_unsaved() {
  for key, saved in copy @unsaved {
    if not Storage.set(:local, key_prefix + key, json.encode(saved)) { continue }
    @stored[key] = saved
    _ = @unsaved.swap_remove(key)
  }
}

pub fn forget(id: TableId) {
  @evening.change(it => it.sittings.retain((key, _) => key != id.key))
  _ = @unsaved.swap_remove(id.key)
  if Storage.set(:local, key_prefix + id.key, none) { _ = @stored.swap_remove(id.key) }
}

task warn_while_unsaved {
  run while not @unsaved.is_empty() or @evening.has_failed

  warning = "Your changes couldn't be saved on this device."
  _ = await toasts.show_with_button(warning, "OK", kind: :error, duration: 0s)
}
