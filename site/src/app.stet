// A Round for the Table: draw one melody that harmonizes with delayed copies of itself.
import site
import widgets/dialog { ConfirmDialog }
import widgets/toasts { ToastList }
import widgets/tooltips { Tooltips }
import ./sound/speakers { BrowserSpeakers, Speakers }
import ./state/commands
import ./state/game
import ./views/board { Board }
import ./views/controls { Controls, EditBar }
import ./views/cursor { NoteBar, RhythmBar }
import ./views/guest_list { GuestList }
import ./views/help { HelpButton }
import ./views/intervals { IntervalTable }
import ./views/keepsake { ShareButton }
import ./views/pin_notice { PinNotice }
import ./views/seat_pickers { SeatPickers }
import ./views/table_picker { NextTable, TablePicker }
import ./views/tangles { KnotList }
import ./views/wording

const config = site.Config { base: "./" }

with Speakers = BrowserSpeakers {}

view Page() {
  <div class="room dark" on.keydown={_ = commands.press(event)}>
    <header><h1>"A Round for the Table"</h1><HelpButton/><TablePicker/></header>
    <main>
      <hgroup class="welcome"><h2>{game.table.name}</h2><p>{game.table.welcome}</p></hgroup>
      <div class="stage"><Board/><div class="trays"><NoteBar/><RhythmBar/><EditBar/></div></div>
      <div
        class="sideboard"
        style.height={if board.held_height is some(height) { "{height}px" } else { "auto" }}
      >
        <Verdict/>
        <Controls/>
        <GuestList/>
        <SeatPickers/>
        <PinNotice/>
        <IntervalTable/>
        <KnotList/>
      </div>
    </main>
    <ConfirmDialog/>
    <Tooltips/>
    <ToastList/>
  </div>
}

view Verdict() {
  <div class="outcome">
    <p class="verdict" class.passes={game.passes} role="status">
      {wording.verdict(game.gaps, game.knots.size)}
    </p>
    if game.passes { <ShareButton/><NextTable/> }
  </div>
}
