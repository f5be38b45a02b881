// The shortcuts that work anywhere on the page.
import widgets/shortcuts { Command, Listener }
import ./choir
import ./game

pub type Deed = hold | rest | sing | hint | undo | redo

pub const all: List<Command<Deed>> = [
  Command { id: Deed.hold, label: "Hold", keys: "t" },
  Command { id: Deed.rest, label: "Rest", keys: "r" },
  Command { id: Deed.sing, label: "Sing it, or stop", keys: "s" },
  Command { id: Deed.hint, label: "Hint", keys: "h" },
  Command { id: Deed.undo, label: "Undo", keys: "mod+z" },
  Command { id: Deed.redo, label: "Redo", keys: "mod+shift+z" },
]

var listener = Listener()

// Returns whether the key was a shortcut.
pub fn press(event: KeyEvent) -> Bool {
  match @listener.press(event, all) else return false {
    :hold => game.write_selected(:hold)
    :rest => game.write_selected(:rest)
    :sing => choir.start_or_stop()
    :hint => game.take_hint()
    :undo => game.undo()
    :redo => game.redo()
  }

  true
}
