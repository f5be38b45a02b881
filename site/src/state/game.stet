// The table that the player is at, and the melody on it.
import ../rules/knots { knots_of }
import ../rules/tables

pub var table = tables.all[0]

pub live round = @table.puzzle.opening()
pub live setting = @round.setting
pub live beats = @setting.beats
pub live knots = knots_of(@round)
