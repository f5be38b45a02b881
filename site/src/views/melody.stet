// The melody, as a thread with beads on it, and each guest's copy of it.
import ../drawing/geometry { degrees, on_spoke, ring_radius }
import ../drawing/thread
import ../rules/guests { Guest }
import ../state/choir
import ../state/game

// A guest's thread is the leader's own, turned so that it starts at their seat.
pub view Threads() {
  live path = thread.path(game.round.melody.pitches())

  for singer in reverse 0..game.setting.singers() {
    turn = degrees(F64(game.setting.delays.get(singer) else continue), game.beats)
    <g
      class="voice"
      class.leader={singer == 0}
      class.hushed={choir.hushed.has(singer)}
      style.color={Guest.all[singer].color}
      transform="rotate({turn})"
    >
      <path class="thread" d={@path}/>
      <path class="twist" d={@path}/>
      for place, note in game.round.melody.pitches() key place {
        at = on_spoke(place, game.beats, ring_radius(note else continue))
        <circle cx={at.x} cy={at.y} r="7"/>
      }
    </g>
  }
}

pub view Beads() {
  // On a long loop, full-sized beads would overlap on the inner ring.
  live size = if game.beats > 16 { 1.0 } else { 1.25 }

  for place, note in game.round.melody.pitches() key place {
    pitch = note else continue
    is_required = game.draft.puzzle.is_required(place)
    <g
      class="bead"
      class.required={is_required}
      data-beat={place + 1}
      transform="translate({on_spoke(place, game.beats, ring_radius(pitch)).svg()}) scale({@size})"
    >
      if is_required { <circle class="collar" r="18"/> }
      <circle r="14"/>
      <text>{game.setting.harmony.scale.syllable(pitch).name}</text>
    </g>
  }
}
