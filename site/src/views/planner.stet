// The form with which a player lays a table of their own.
import widgets/dialog { Dialog }
import ../rules/composer { compose }
import ../rules/draft { Draft }
import ../rules/harmony { Harmony, Interval }
import ../rules/scale { Scale }
import ../rules/setting { Beats, Setting, is_seating, max_singers }
import ../state/game

// It starts as a copy of the table that the player is at.
pub view Planner(on.close) {
  var beats: Beats = game.beats
  var seats = Set.of(game.setting.delays)
  var harmony = game.setting.harmony
  var pins: Int = game.draft.puzzle.required_places.size
  var hopeless: Setting? = none

  // A seat past the end of a shortened loop is kept, in case the loop grows again.
  live delays = @seats.keys().filter(seat => seat < @beats).sorted()
  live setting = if is_seating(@beats, @delays) {
    some(Setting { beats: @beats, delays: @delays, harmony: @harmony })
  } else {
    none
  }

  live required_count = min(@pins, @beats / 2)

  fn lay() {
    planned = @setting else return
    puzzle = compose(planned, @required_count, game.new_seed()) else {
      @hopeless = planned
      return
    }

    game.lay(:own, Draft(puzzle))
    on.close()
  }

  <Dialog class="roomy" aria-label="Lay your own table" on.close={on.close()}>
    <h2>"Lay your own table"</h2>
    <form on.submit={lay()}>
      <div class="pair">
        <label>
          "{@beats} beats"
          <input type="range" aria-label="Beats" min="4" max="24" value={edit @beats}/>
        </label>
        <label>
          {@required_count.with_noun("required note")}
          <input
            type="range"
            aria-label="Required notes"
            min="0"
            max={@beats / 2}
            value={@required_count}
            on.input={@pins = value}
          />
        </label>
      </div>
      <SeatFields beats={@beats} seats={edit @seats}/>
      <HarmonyFields harmony={edit @harmony}/>
      <footer>
        <p role="alert">
          if @setting is none {
            "Seat from 1 to {max_singers - 1} guests."
          } else if @setting == @hopeless {
            "No round was found. Try fewer guests or fewer clashes."
          }
        </p>
        <button type="button" on.click={on.close()}>"Cancel"</button>
        <button class="primary" disabled={@setting is none}>"Lay the table"</button>
      </footer>
    </form>
  </Dialog>
}

view SeatFields(beats: Int, edit seats: Set<Int>) {
  <fieldset>
    <legend>"Guests come in on these beats"</legend>
    <div class="toggles">
      for seat in 1..beats {
        <button
          type="button"
          class="small"
          aria-label="Beat {seat + 1}"
          aria-pressed={@seats.has(seat)}
          on.click={toggle(edit @seats, seat)}
        >
          "{seat + 1}"
        </button>
      }
    </div>
  </fieldset>
}

view HarmonyFields(edit harmony: Harmony) {
  <fieldset>
    <legend>"These intervals clash"</legend>
    <div class="toggles">
      for interval in Interval.all {
        <button
          type="button"
          class="small"
          aria-pressed={@harmony.is_clash(interval)}
          on.click={toggle(edit @harmony.clashes, interval)}
        >
          {interval.label}
        </button>
      }
    </div>
  </fieldset>
  <div class="pair">
    <label>
      "Leaps of up to {@harmony.widest_leap.with_noun("ring")}"
      <input
        type="range"
        aria-label="Widest leap"
        min="1"
        max="7"
        value={edit @harmony.widest_leap}
      />
    </label>
    <label>
      "Scale"
      <select value={edit @harmony.scale}>
        for scale in Scale.all { <option value={scale.name}>{scale.label}</option> }
      </select>
    </label>
  </div>
}

fn toggle<T: Key + Owned>(edit items: Set<T>, take item: T) {
  if not items.swap_remove(item) { items.put(item) }
}
