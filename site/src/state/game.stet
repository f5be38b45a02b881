// The table that the player is at, and the melody on it.
import extra/undo { History }
import widgets/toasts
import ../drawing/geometry { Spot }
import ../drawing/stroke { Stroke }
import ../rules/composer { compose }
import ../rules/draft { Draft }
import ../rules/guests { Guest }
import ../rules/knots { knots_of }
import ../rules/melody { Refusal, Sign }
import ../rules/scale { Pitch, middle_pitch, top_pitch }
import ../rules/tables { Origin, Table, TableId }
import ./choir
import ./place_cards
import ./saves

pub var table = place_cards.last_table()
pub var history = History<Draft>.new()

// A stroke is kept apart until it ends, so that it's one step to undo, and can be abandoned.
// Any other change finishes it first.
var settled = draft_for(@table)
var stroke: Stroke? = none

// The place in the melody that the keyboard works on.
pub var selected: Int? = none

// Why the last Hold or Rest changed nothing, until the player moves on.
pub var refusal: Refusal? = none

// The pins that the last move took out, for as long as the table is as that move left it.
pub var freed_pins = List<Int>()
var left_by_move: Draft? = none

pub live draft = with_stroke(@settled, @stroke)
pub live round = @draft.round
pub live setting = @round.setting
pub live beats = @setting.beats
pub live knots = knots_of(@round)
pub live gaps = @round.melody.signs.count(sign => sign == :undrawn)
pub live passes = @round.passes()
pub live is_blank = @round == @draft.puzzle.opening()

fn with_stroke(take drawn: Draft, latest: Stroke?) -> Draft {
  if latest is some(line) {
    for place, pitch in line.notes() { drawn.draw(place, pitch) }
  }

  drawn
}

fn draft_for(chosen: Table) -> Draft { saves.draft_at(chosen.id) else Draft(chosen.puzzle) }

pub fn sit_at(chosen: Table) {
  if chosen.id == @table.id { return }
  stand_up()
  sit_down(chosen, draft_for(chosen))
}

// Adds a table for a draft from elsewhere.
pub fn lay(origin: Origin, laid: Draft) {
  stand_up()
  sit_down(place_cards.table_for(origin, laid), laid)
}

pub fn remove_table(id: TableId) {
  if id == @table.id { sit_at(tables.all[0]) }
  saves.forget(id)
}

fn stand_up() {
  finish_stroke()
  choir.dismiss()
  @selected = none
  @freed_pins = []
}

fn sit_down(chosen: Table, take found: Draft) {
  @history.clear()
  @table = chosen
  settle(found)
}

// Takes new required notes from a newly composed round.
pub fn deal_again() {
  puzzle = compose(@setting, @settled.puzzle.required_places.size, new_seed()) else {
    toasts.show("No new round without rests was found for this table, so nothing has changed.")
    return
  }

  finish_stroke()
  choir.stop()
  @selected = none
  change_to(Draft(puzzle))
}

// Gives a guest one of the seats that they're offered, or tells the player why it can't.
pub fn move_guest(singer: Int, seat: Int) {
  if seat == @setting.delays[singer] { return }
  finish_stroke()
  var next = @settled
  if not next.move_guest(singer, seat) {
    toasts.show(
      "No round was found with {Guest.all[singer].label} on beat {seat + 1}, so nobody has moved.",
      kind: :warning,
      duration: 10s,
    )
    return
  }

  @freed_pins = @settled.puzzle.required_places.filter(place => not next.puzzle.is_required(place))
  @left_by_move = next
  choir.stop()
  change_to(next)
}

task forget_freed_pins {
  restart on @draft

  if @draft != @left_by_move { @freed_pins = [] }
}

pub fn new_seed() -> Int { Random.below(1_000_000_000) }

pub fn begin_stroke(spot: Spot) {
  @stroke = Stroke(@beats, spot)
  @selected = @stroke?.place
}

pub fn extend_stroke(spot: Spot) {
  if edit @stroke is some(line) {
    line.move_to(spot)
    @selected = line.place
  }
}

pub fn finish_stroke() { change_to(@draft) }

pub fn abandon_stroke() { @stroke = none }

pub fn select_next(direction: Int) {
  from = @selected else if direction > 0 { -1 } else { 0 }
  @selected = (from + direction).floor_mod(@beats)
}

pub fn set_selected(note: Pitch?) {
  finish_stroke()
  var next = @settled
  next.draw(@selected else return, note)
  change_to(next)
}

// Writes a hold or a rest on the selected beat, or tells the player why it can't.
pub fn write_selected(sign: Sign) {
  finish_stroke()
  var next = @settled
  @refusal = next.write(@selected else return, sign)
  change_to(next)
}

task forget_refusal {
  restart on @selected, @round

  @refusal = none
}

// Moves the selected note up or down, or starts a new one from a hold. A rest or an undrawn beat
// starts level with the beat before.
pub fn nudge(rings: Int) {
  place = @selected else return
  before = @round.melody.pitch((place - 1).floor_mod(@beats)) else middle_pitch
  pitch = if @round.melody.pitch(place) is some(note) { note + rings } else { before }
  set_selected(pitch.clamp(0, top_pitch))
}

pub fn take_hint() {
  finish_stroke()
  var next = @settled
  @selected = some(next.take_hint() else return)
  change_to(next)
}

pub fn clear() {
  finish_stroke()
  var next = @settled
  next.clear()
  change_to(next)
}

fn change_to(take next: Draft) {
  abandon_stroke()
  if next == @settled { return }
  if next.round.passes() and not @settled.round.passes() { choir.start() }
  @history.record(replace(edit @settled, next))
  save()
}

pub fn undo() {
  finish_stroke()
  var earlier = @settled
  if @history.undo(edit earlier) { settle(earlier) }
}

pub fn redo() {
  finish_stroke()
  var later = @settled
  if @history.redo(edit later) { settle(later) }
}

// Takes in what another tab has done at this table, as one more step that can be undone. Otherwise
// the next save here would wipe it out.
pub fn catch_up() {
  latest = place_cards.latest_of(@table) else return
  saved = saves.draft_at(latest.id) else return
  if latest.id != @table.id or not saved.round.setting.is_same_but_for_seats(@setting) {
    abandon_stroke()
    stand_up()
    @history.clear()
  } else if saved != @settled {
    if saved.round.setting != @setting { choir.stop() }
    @history.record(@settled)
  }

  is_renumbered = latest.name != @table.name
  @table = latest
  @settled = saved
  if is_renumbered { save() }
}

fn settle(take other: Draft) {
  if other.round.setting != @setting { choir.stop() }
  @settled = other
  save()
}

fn save() { saves.save(@table, @settled) }
