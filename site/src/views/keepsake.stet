// What a player can take away from a finished round.
import icons { Icon }
import widgets/dialog { Dialog }
import ../state/game
import ./score { Score }

pub view ShareButton() {
  var is_open = false

  <button on.click={@is_open = true}><Icon name={icons.music}/>"Share"</button>
  if @is_open { <Keepsake on.close={@is_open = false}/> }
}

view Keepsake(on.close) {
  <Dialog class="roomy" aria-label="Share this round" on.close={on.close()}>
    <h2>"A round for {game.setting.singers()} voices"</h2>
    <p>
      "To sing it at a real table, have each voice start from the top as the leader reaches their number."
    </p>
    <Score round={game.round}/>
    <footer>
      <button on.click={on.close()}>"Close"</button>
    </footer>
  </Dialog>
}
