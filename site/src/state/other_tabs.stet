// Hears of what other tabs have saved, and keeps this one in step with them.
import storage
import ./game
import ./saves

live watcher = storage.watch(saves.key_prefix, on.outside_change: read_and_follow())

// A tab that's frozen in the background doesn't hear of other tabs' saves.
task read_on_waking {
  loop {
    await Window.wait_for(["visibilitychange"])
    saves.read_evening_again()
    read_and_follow()
  }
}

fn read_and_follow() {
  saves.read_tables_again()
  follow()
}

pub fn follow() { game.catch_up() }
