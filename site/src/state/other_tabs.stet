// Hears of what other tabs have saved, and keeps this one in step with them.
import storage
import ./game
import ./place_cards
import ./saves

live watcher = storage.watch(saves.key_prefix, on.outside_change: read_and_follow())

// A tab that's frozen in the background doesn't hear of other tabs' saves.
task read_on_waking {
  loop {
    await Window.wait_for(["visibilitychange"])
    saves.read_evening_again()
    read_and_follow()
  }
}

fn read_and_follow() {
  saves.read_tables_again()
  follow()
}

// Brings the game into line with what's saved for its table, unless that has been removed.
pub fn follow() {
  latest = place_cards.latest_of(game.table) else return
  saved = saves.draft_at(latest.id) else return
  is_same_table =
    latest.id == game.table.id and saved.round.setting.is_same_but_for_seats(game.setting)
  is_renumbered = latest.name != game.table.name

  if is_same_table { game.take_in_edit(saved) } else { game.move_to_replacement(latest, saved) }
  if is_renumbered { game.keep_new_name(latest) }
}
