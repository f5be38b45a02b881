// The buttons beside and below the table.
import icons { Icon }
import widgets/dialog
import ../rules/tables { Table }
import ../state/choir
import ../state/game

pub view Controls() {
  <div class="controls">
    <button class="primary sing" on.click={choir.start_or_stop()}>
      if choir.is_singing {
        <Icon name={icons.square}/>"Stop"
      } else {
        <Icon name={icons.play}/>"Sing it"
      }
    </button>
    <button
      data-tip="Moves one note toward a round"
      disabled={game.passes}
      on.click={game.take_hint()}
    >
      <Icon name={icons.lightbulb}/>"Hint"
    </button>
    <label class="tempo">
      "Tempo"
      <input
        type="range"
        min="60"
        max="180"
        step="5"
        value={choir.beats_a_minute}
        on.input={choir.set_tempo(value)}
      />
    </label>
  </div>
}

pub view EditBar() {
  <div class="tray" role="group" aria-label="The whole melody">
    <button
      class="ghost icon"
      aria-label="Undo"
      data-tip="Undo"
      disabled={not game.history.can_undo()}
      on.click={game.undo()}
    >
      <Icon name={icons.undo_2}/>
    </button>
    <button
      class="ghost icon"
      aria-label="Redo"
      data-tip="Redo"
      disabled={not game.history.can_redo()}
      on.click={game.redo()}
    >
      <Icon name={icons.redo_2}/>
    </button>
    <button
      class="ghost icon"
      aria-label="Clear the table"
      data-tip="Clear the table"
      disabled={game.is_blank}
      on.click={game.clear()}
    >
      <Icon name={icons.eraser}/>
    </button>
    <button
      class="ghost icon"
      aria-label="New required notes"
      data-tip="New required notes"
      on.click={game.deal_again()}
    >
      <Icon name={icons.dices}/>
    </button>
    if game.table.is_added() {
      <button
        class="ghost icon"
        aria-label="Remove this table"
        data-tip="Remove this table"
        on.click={offer_to_remove(game.table)}
      >
        <Icon name={icons.trash_2}/>
      </button>
    }
  </div>
}

action offer_to_remove(table: Table) {
  skip if running

  detail = "Its melody goes with it, and Undo can't bring it back."
  if await dialog.confirm(
    "Remove {table.name}?",
    detail: detail,
    accept: "Remove",
    is_destructive: true,
  ) {
    game.remove_table(table.id)
  }
}
