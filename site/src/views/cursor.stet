// Working on one note at a time, which suits a keyboard or a small screen.
import icons { Icon }
import ../drawing/geometry { degrees, ring_radius }
import ../rules/knots { fitting_pitches }
import ../rules/scale { Pitch, top_pitch }
import ../state/game
import ./wording

// Lights up a beat's spoke, and circles the rings where its note would tie no knot.
pub view Guide(place: Int) {
  live fitting = if game.draft.puzzle.is_required(place) {
    []
  } else {
    fitting_pitches(game.round, place)
  }

  <g class="guide" transform="rotate({degrees(F64(place), game.beats)})">
    <path d="M 0 {-ring_radius(0)} V {-ring_radius(top_pitch)}"/>
    for pitch in @fitting {
      <circle data-pitch={pitch} cy={-ring_radius(pitch)} r="11"/>
    }
  </g>
}

pub fn press_key(event: KeyEvent) {
  if event.ctrl or event.meta or event.alt { return }
  match event.key {
    "ArrowLeft" => game.select_next(-1)
    "ArrowRight" => game.select_next(1)
    "ArrowUp" => game.nudge(1)
    "ArrowDown" => game.nudge(-1)
    "Backspace" | "Delete" => game.set_selected(none)
    "Escape" => game.abandon_stroke()
    else => game.set_selected(some(Pitch.of((event.key.to_int() else return) - 1) else return))
  }

  event.prevent_default()
}

pub view NoteBar() {
  live is_fixed = game.selected is some(place) and game.draft.puzzle.is_required(place)
  live is_stuck = @is_fixed or game.selected is none

  <div class="tray note-bar" role="group" aria-label="One note at a time">
    <button class="ghost icon" aria-label="Previous beat" on.click={game.select_next(-1)}>
      <Icon name={icons.chevron_left}/>
    </button>
    <button class="ghost icon" aria-label="Next beat" on.click={game.select_next(1)}>
      <Icon name={icons.chevron_right}/>
    </button>
    <p aria-live="polite">
      if game.selected is some(place) {
        "Beat {place + 1}: {wording.beat_name(game.round, place)}"
        if @is_fixed { ", required" }
      } else {
        "Further out is higher"
      }
    </p>
    <button class="ghost icon" aria-label="Lower" disabled={@is_stuck} on.click={game.nudge(-1)}>
      <Icon name={icons.arrow_down}/>
    </button>
    <button class="ghost icon" aria-label="Higher" disabled={@is_stuck} on.click={game.nudge(1)}>
      <Icon name={icons.arrow_up}/>
    </button>
  </div>
}

// These stay enabled where the rules forbid them, so that a press can say why.
pub view RhythmBar() {
  <div class="tray rhythm-bar" role="group" aria-label="Rhythm">
    <button
      class="ghost"
      data-tip="Continues the note on the beat before"
      data-tip-keys="T"
      disabled={game.selected is none}
      on.click={game.write_selected(:hold)}
    >
      "Hold"
    </button>
    <button
      class="ghost"
      data-tip="Makes this beat silent"
      data-tip-keys="R"
      disabled={game.selected is none}
      on.click={game.write_selected(:rest)}
    >
      "Rest"
    </button>
    <p aria-live="polite">"{game.round.melody.rests_left().with_noun("rest")} left"</p>
  </div>
  <p class="refusal" aria-live="polite">
    if game.refusal is some(refusal) { <span>{refusal.reason}</span> }
  </p>
}
