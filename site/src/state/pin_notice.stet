// The notice that a guest's move took pins out. It lasts while the table is as that move left it.
import ../rules/draft { Draft }
import ../rules/tables { TableId }
import ./game

data Notice { freed_pins: List<Int>, table_id: TableId, left_by_move: Draft }

var notice: Notice? = none
pub live freed_pins: List<Int> = @notice?.freed_pins else []

pub fn show(take freed_pins: List<Int>) {
  @notice = Notice { freed_pins, table_id: game.table.id, left_by_move: game.draft }
}

task forget_when_stale {
  restart on game.table.id, game.draft

  shown = @notice else return
  if shown.table_id != game.table.id or shown.left_by_move != game.draft { @notice = none }
}
