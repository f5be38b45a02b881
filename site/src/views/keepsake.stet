// What a player can take away from a finished round.
import icons { Icon }
import widgets/dialog { Dialog }
import ../state/game
import ../state/links
import ./score { Score }

pub view ShareButton() {
  var is_open = false

  <button on.click={@is_open = true}><Icon name={icons.music}/>"Share"</button>
  if @is_open and links.fragment_of(game.draft) is some(fragment) {
    <Keepsake key={fragment} fragment={fragment} on.close={@is_open = false}/>
  }
}

view Keepsake(fragment: Str, on.close) {
  var link = links.link_to(fragment)
  var notice = ""

  action copy_link() {
    skip if running

    was_copied = await Clipboard.write(@link)
    @notice = if was_copied { "Copied." } else { "Select the link to copy it by hand." }
  }

  <Dialog class="roomy" aria-label="Share this round" on.close={on.close()}>
    <h2>"A round for {game.setting.singers()} voices"</h2>
    <p>
      "To sing it at a real table, have each voice start from the top as the leader reaches their number."
    </p>
    <Score round={game.round}/>
    <label>"Link" <input readonly value={@link}/></label>
    <footer>
      <span role="status">{@notice}</span>
      <button class="primary" autofocus on.click={copy_link()}>
        <Icon name={icons.link}/>"Copy link"
      </button>
      <button on.click={on.close()}>"Close"</button>
    </footer>
  </Dialog>
}
