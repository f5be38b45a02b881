// The table that the player is at, and the melody on it.
import extra/undo { History }
import widgets/toasts
import ../drawing/geometry { Spot }
import ../drawing/stroke { Stroke }
import ../rules/composer { compose }
import ../rules/draft { Draft }
import ../rules/guests { Guest }
import ../rules/knots { knots_of }
import ../rules/melody { Refusal, Sign }
import ../rules/scale { Pitch, middle_pitch, top_pitch }
import ../rules/tables { Origin, Table, TableId }
import ./choir
import ./pin_notice
import ./place_cards
import ./saves

pub var table = place_cards.last_table()
pub var history = History<Draft>.new()

// A stroke is kept apart until it ends, so that it's one step to undo, and can be abandoned.
// Any other change finishes it first.
var settled = draft_for(@table)
var stroke: Stroke? = none

// The place in the melody that the keyboard works on.
pub var selected: Int? = none

// Why the last Hold or Rest changed nothing, until the player moves on.
pub var refusal: Refusal? = none

pub live draft = with_stroke(@settled, @stroke)
pub live round = @draft.round
pub live setting = @round.setting
pub live beats = @setting.beats
pub live knots = knots_of(@round)
pub live gaps = @round.melody.signs.count(sign => sign == :undrawn)
pub live passes = @round.passes()
pub live is_blank = @round == @draft.puzzle.opening()

fn with_stroke(take drawn: Draft, latest: Stroke?) -> Draft {
  if latest is some(line) {
    for place, pitch in line.notes() { drawn.draw(place, pitch) }
  }

  drawn
}

fn draft_for(chosen: Table) -> Draft { saves.draft_at(chosen.id) else Draft(chosen.puzzle) }

type UndoEffect = add_step | leave | clear

// Each occasion on which the draft is replaced. What came from another tab is saved already.
table Occasion   | undo: UndoEffect | can_start_singing: Bool | needs_saving: Bool {
  own_edit       | :add_step        | true                    | true
  undo_or_redo   | :leave           | false                   | true
  chosen_table   | :clear           | false                   | true
  edit_elsewhere | :add_step        | false                   | false
  replaced_table | :clear           | false                   | false
}

// Only this changes `settled`. On any occasion, new seats stop the singing.
fn replace_draft(take next: Draft, occasion: Occasion) {
  if occasion.undo == :add_step and next == @settled { return }
  if next.round.setting != @settled.round.setting { choir.stop() }
  if occasion.can_start_singing and next.round.passes() and not @settled.round.passes() {
    choir.start()
  }

  before = replace(edit @settled, next)
  match occasion.undo {
    :add_step => @history.record(before)
    :leave => {}
    :clear => @history.clear()
  }

  if occasion.needs_saving { save() }
}

fn save() { saves.save(@table, @settled) }

// Makes one of the player's edits, as a step of its own after any stroke that's under way.
fn edit_draft(change: fn(edit Draft)) {
  finish_stroke()
  var next = @settled
  change(edit next)
  replace_draft(next, :own_edit)
}

pub fn sit_at(chosen: Table) {
  if chosen.id == @table.id { return }
  stand_up()
  sit_down(chosen, draft_for(chosen))
}

// Adds a table for a draft from elsewhere.
pub fn lay(origin: Origin, laid: Draft) {
  stand_up()
  sit_down(place_cards.table_for(origin, laid), laid)
}

pub fn remove_table(id: TableId) {
  if id == @table.id { sit_at(tables.all[0]) }
  saves.forget(id)
}

fn stand_up() {
  finish_stroke()
  choir.dismiss()
  @selected = none
}

fn sit_down(chosen: Table, take found: Draft) {
  @table = chosen
  replace_draft(found, :chosen_table)
}

// Takes new required notes from a newly composed round.
pub fn deal_again() {
  puzzle = compose(@setting, @settled.puzzle.required_places.size, new_seed()) else {
    toasts.show("No new round without rests was found for this table, so nothing has changed.")
    return
  }

  finish_stroke()
  choir.stop()
  @selected = none
  replace_draft(Draft(puzzle), :own_edit)
}

// Gives a guest one of the seats that they're offered, or tells the player why it can't.
pub fn move_guest(singer: Int, seat: Int) {
  if seat == @setting.delays[singer] { return }
  pins = copy @settled.puzzle.required_places
  var has_moved = false
  edit_draft(it => has_moved = it.move_guest(singer, seat))
  if has_moved {
    pin_notice.show(pins.filter(place => not @settled.puzzle.is_required(place)))
  } else {
    toasts.show(
      "No round was found with {Guest.all[singer].label} on beat {seat + 1}, so nobody has moved.",
      kind: :warning,
      duration: 10s,
    )
  }
}

pub fn new_seed() -> Int { Random.below(1_000_000_000) }

pub fn begin_stroke(spot: Spot) {
  @stroke = Stroke(@beats, spot)
  @selected = @stroke?.place
}

pub fn extend_stroke(spot: Spot) {
  if edit @stroke is some(line) {
    line.move_to(spot)
    @selected = line.place
  }
}

pub fn finish_stroke() {
  replace_draft(@draft, :own_edit)
  @stroke = none
}

pub fn abandon_stroke() { @stroke = none }

pub fn select_next(direction: Int) {
  from = @selected else if direction > 0 { -1 } else { 0 }
  @selected = (from + direction).floor_mod(@beats)
}

pub fn set_selected(note: Pitch?) { edit_draft(it => it.draw(@selected else return, note)) }

// Writes a hold or a rest on the selected beat, or tells the player why it can't.
pub fn write_selected(sign: Sign) {
  edit_draft(it => @refusal = it.write(@selected else return, sign))
}

task forget_refusal {
  restart on @selected, @round

  @refusal = none
}

// Moves the selected note up or down, or starts a new one from a hold. A rest or an undrawn beat
// starts level with the beat before.
pub fn nudge(rings: Int) {
  place = @selected else return
  before = @round.melody.pitch((place - 1).floor_mod(@beats)) else middle_pitch
  pitch = if @round.melody.pitch(place) is some(note) { note + rings } else { before }
  set_selected(pitch.clamp(0, top_pitch))
}

pub fn take_hint() {
  edit_draft(it => @selected = some(it.take_hint() else return))
}

pub fn clear() { edit_draft(it => it.clear()) }

pub fn undo() {
  finish_stroke()
  var earlier = @settled
  if @history.undo(edit earlier) { replace_draft(earlier, :undo_or_redo) }
}

pub fn redo() {
  finish_stroke()
  var later = @settled
  if @history.redo(edit later) { replace_draft(later, :undo_or_redo) }
}

// Takes in what another tab has done at this table, as one more step that can be undone. Otherwise
// the next save here would wipe it out. A stroke that's under way carries on.
pub fn take_in_edit(take saved: Draft) { replace_draft(saved, :edit_elsewhere) }

// Moves to the table that another tab has laid in this one's place.
pub fn move_to_replacement(replacement: Table, take saved: Draft) {
  abandon_stroke()
  stand_up()
  @table = replacement
  replace_draft(saved, :replaced_table)
}

// The new name is saved, so that it outlasts the table that had the old one.
pub fn keep_new_name(renumbered: Table) {
  @table = renumbered
  save()
}
