// What the browser remembers between visits. Its storage has no lock, so when two tabs write one
// key at once, one write is lost. Each table therefore has a key of its own.
import json { Json }
import storage
import widgets/toasts
import ../rules/draft { Draft }
import ../rules/puzzle { Puzzle }
import ../rules/puzzle_code
import ../rules/scale { Pitch }
import ../rules/tables { Origin, Table, TableId }
import ./game

const key_prefix = "table/"

// The puzzle is kept as its code, so that it goes before the judge again when it's read.
// `notes` has the pitch that's heard on each beat, and `holds` and `rests` are places.
data Sitting {
  // In older saves, a table's id is its name.
  name: Text? = none,
  puzzle: Text,
  notes: List<Pitch?>,
  holds: List<Int> = [],
  rests: List<Int> = [],
  made_up_rests: List<Int>? = none,
  is_solved: Bool,
}

Sitting is Json { is_saved = true }

// Older saves have all their tables here. One that has since been given a key is read from there.
data Evening is Json { last_table: Text = "", sittings: Map<Text, Sitting> = Map() }

live evening =
  storage.slot("evening", Evening {}, shows_notice: false, on.outside_change: game.catch_up())

live other_tabs = storage.watch(key_prefix, on.outside_change: catch_up())

// These go by the tables' ids. `unsaved` has what the browser had no room for.
var stored = read_stored()
var unsaved = Map<Text, Sitting>()
live sittings = overlay(overlay(@evening.value.sittings, @stored), @unsaved)

fn overlay(take under: Map<Text, Sitting>, over: Map<Text, Sitting>) -> Map<Text, Sitting> {
  for id, sitting in over { under[id] = sitting }
  under
}

fn read_stored() -> Map<Text, Sitting> {
  var found = Map<Text, Sitting>()
  for key in Storage.keys(:local) {
    id = key.strip_prefix(key_prefix) else continue
    found[id] = json.try_decode<Sitting>(Storage.get(:local, key) else continue) else continue
  }

  found
}

fn catch_up() {
  (before, after) = (copy @stored, read_stored())
  @stored = after
  @unsaved.retain((id, _) => after.get(id) == before.get(id))
  game.catch_up()
}

// A tab that's frozen in the background doesn't hear of other tabs' saves.
task read_on_waking {
  loop {
    await Window.wait_for(["visibilitychange"])
    @evening.read_again()
    catch_up()
  }
}

task warn_while_unsaved {
  run while not @unsaved.is_empty() or @evening.has_failed

  warning = "Your changes couldn't be saved on this device."
  _ = await toasts.show_with_button(warning, "OK", kind: :error, duration: 0s)
}

// These are oldest first.
live ids = @sittings.keys().map(key => TableId.from_key(key)).sorted_by(id => id.serial)

// A save has no field for its table's origin, so that's read from the name.
fn origin_of(name: Str) -> Origin? {
  Origin.all.first_where(origin => name.starts_with(origin.title))
}

live names = Set.of(@sittings.map((id, sitting) => sitting.name else id))

// The tables that have been added to the usual ones, oldest first.
pub live added_tables = list_added()

// Tables that were laid at the same moment may have the same name, so the later ones get another.
fn list_added() -> List<Table> {
  var added = List<Table>(), taken = copy @names
  for id in @ids {
    var name = @sittings[id.key].name else id.key
    origin = origin_of(name) else continue
    draft = draft_at(id) else continue
    if added.any(table => table.name == name) { name = origin.free_name(taken) }
    taken.add(name)
    added.push(tables.added(origin, id, name, draft.puzzle))
  }

  added
}

fn table_with(key: Str) -> Table? {
  (tables.all + @added_tables).first_where(table => table.id.key == key)
}

pub fn last_table() -> Table { table_with(@evening.value.last_table) else tables.all[0] }

// A table as it's listed now. If it has been removed, that's any that has taken its name.
pub fn latest_of(table: Table) -> Table? {
  table_with(table.id.key) else @added_tables.first_where(other => other.name == table.name)
}

// Whether a round has ever passed at this table.
pub fn is_solved(id: TableId) -> Bool { @sittings.get(id.key)?.is_solved else false }

pub fn draft_at(id: TableId) -> Draft? {
  sitting = try @sittings.get(id.key)
  puzzle = try puzzle_code.read(sitting.puzzle)
  made_up = sitting.made_up_rests else doubtful_rests(id.key, puzzle, sitting)
  var draft = Draft(puzzle, made_up_rests: Set.of(made_up))
  if sitting.notes.size != draft.round.setting.beats { return none }
  for place, note in sitting.notes { draft.draw(place, note) }

  // The notes come first, since a hold on the first beat continues one of the last.
  for place in 0..sitting.notes.size {
    if sitting.holds.has(place) { _ = draft.write(place, :hold) }
    if sitting.rests.has(place) { _ = draft.write(place, :rest) }
  }

  draft
}

// An older save doesn't say who wrote the rests that only its answer has.
fn doubtful_rests(id: Str, puzzle: Puzzle, sitting: Sitting) -> List<Int> {
  can_guests_move = origin_of(sitting.name else id) is not none
  puzzle.answer.setting.places().filter(place => {
    can_guests_move and puzzle.answer.sign(place) == :rest and not sitting.rests.has(place)
  })
}

// Finds a place where a draft won't be saved over anything else. A link that's opened twice gets
// the same place, unless that has been drawn on.
pub fn find_place(origin: Origin, draft: Draft) -> Table {
  for table in @added_tables {
    if table.origin != origin or table.puzzle != draft.puzzle { continue }
    if draft_at(table.id)?.round == draft.round { return table }
  }

  taken = Set.of(@names.keys() + @added_tables.map(table => copy table.name))
  id = TableId.numbered(1 + (@ids.last()?.serial else 0), draft.puzzle)
  tables.added(origin, id, origin.free_name(taken), draft.puzzle)
}

pub fn forget(table: TableId) {
  id = table.key
  @evening.change(it => it.sittings.retain((other, _) => other != id))
  _ = @unsaved.swap_remove(id)
  if Storage.set(:local, key_prefix + id, none) { _ = @stored.swap_remove(id) }
}

pub fn save(table: Table, draft: Draft) {
  (id, places) = (table.id.key, draft.round.setting.places())
  @unsaved[id] = Sitting {
    name: table.name,
    puzzle: puzzle_code.write(draft.puzzle),
    notes: draft.round.melody.pitches(),
    holds: places.filter(place => draft.round.sign(place) == :hold),
    rests: places.filter(place => draft.round.sign(place) == :rest),
    made_up_rests: draft.made_up_rests.keys(),
    is_solved: draft.round.passes() or is_solved(table.id),
  }

  store_unsaved()
  @evening.change(it => it.last_table = id)
}

fn store_unsaved() {
  for id, sitting in copy @unsaved {
    if not Storage.set(:local, key_prefix + id, json.encode(sitting)) { continue }
    @stored[id] = sitting
    _ = @unsaved.swap_remove(id)
  }
}
