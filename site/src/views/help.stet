// How to play, in words and in a gesture.
import icons { Icon }
import widgets/dialog { Dialog }
import widgets/shortcuts
import ../drawing/thread
import ../state/commands

const first_stroke: Text = thread.path([0, 3, 2, 5, none, none, none, none])

// Shows a newcomer how a line might begin on the first table.
pub view Invitation() {
  <g class="invitation">
    <path class="trail" d={first_stroke}/>
    <text x="0" y="262">"Press, and draw round the table"</text>
  </g>
}

pub view HelpButton() {
  var is_open = false

  <button class="ghost small" on.click={@is_open = true}>
    <Icon name={icons.book_open}/>"How to play"
  </button>
  if @is_open { <Help on.close={@is_open = false}/> }
}

view Help(on.close) {
  <Dialog class="roomy" aria-label="How to play" on.close={on.close()}>
    <h2 tabindex="-1" autofocus>"How to play"</h2>
    <p>
      "In a round, everyone sings the same tune but starts at a different time. So the tune has to be its own harmony."
    </p>
    <ol>
      <li>
        <strong>"Draw a loop. "</strong>
        "Each spoke is a beat and each ring is a note, higher as you go out. The brass pins are required notes, and won't move."
      </li>
      <li>
        <strong>"Watch the copies. "</strong>
        "Each guest's thread is yours, turned to start at their seat."
      </li>
      <li>
        <strong>"Untie the knots. "</strong>
        "One appears where two voices clash or the tune leaps too far, as the table of intervals says. Small knots are echoes of large ones. Move a note that glows red: the green circles on its spoke show where it fits."
      </li>
      <li>
        <strong>"Give it a rhythm. "</strong>
        "Choose a beat, and press Hold to continue the note before it, for up to four beats in all. A held beat is judged like any note. Press Rest for silence, which never clashes and excuses any leap across it. A quarter of the beats may be rests. A pin always starts a note."
      </li>
      <li>
        <strong>"Light the candle. "</strong>
        "With every beat drawn and no knots left, it's a round."
      </li>
    </ol>
    <p>
      <strong>"Move a guest. "</strong>
      "At a table that you laid, or a friend's, press the guest's beat beside “Move a guest” and choose another, or use Tab, Enter and the arrow keys. Guests keep their order, and your melody stays as it is. A pin that can't be part of a round at the new seats comes out, and Undo puts everything back."
    </p>
    <p>
      "While the table has the focus, ← and → choose a beat, ↑ and ↓ or 1 to 8 set its note, and Delete rubs it out."
    </p>
    <shortcuts.Sheet commands={commands.all}/>
    <footer><button on.click={on.close()}>"Close"</button></footer>
  </Dialog>
}
