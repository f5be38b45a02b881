// A Round for the Table: draw one melody that harmonizes with delayed copies of itself.
import widgets/tooltips { Tooltips }
import ./state/game
import ./views/board { Board }
import ./views/controls { Controls }

view Page() {
  <div class="room dark">
    <header><h1>"A Round for the Table"</h1></header>
    <main>
      <hgroup class="welcome"><h2>{game.table.name}</h2><p>{game.table.welcome}</p></hgroup>
      <div class="stage"><Board/></div>
      <div class="sideboard"><Controls/></div>
    </main>
    <Tooltips/>
  </div>
}
