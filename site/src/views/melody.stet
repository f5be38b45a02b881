// The melody, as a thread with beads on it, and each guest's copy of it.
import ../drawing/geometry { degrees, on_spoke, ring_gap, ring_radius }
import ../drawing/notation { rest_path }
import ../drawing/thread
import ../rules/guests { Guest }
import ../rules/scale { top_pitch }
import ../state/choir
import ../state/game

// A guest's thread is the leader's own, turned so that it starts at their seat.
pub view Threads() {
  live pitches = game.round.melody.pitches()
  live path = thread.path(@pitches)

  // The thread is thicker on its way into a hold.
  live held_path = game.setting.places()
    .filter(place => game.round.sign(game.setting.after(place)) == :hold)
    .filter_map(place => thread.stretch_path(@pitches, place))
    .join("")

  for singer in reverse 0..game.setting.singers() {
    turn = degrees(F64(game.setting.delays.get(singer) else continue), game.beats)
    <g
      class="voice"
      class.leader={singer == 0}
      class.hushed={choir.hushed.has(singer)}
      style.color={Guest.all[singer].color}
      transform="rotate({turn})"
    >
      <path class="thread" d={@path}/>
      <path class="twist" d={@path}/>
      <path class="held" d={@held_path}/>
      for place, sign in game.round.melody.signs key place {
        :note(pitch) = sign else continue
        at = on_spoke(place, game.beats, ring_radius(pitch))
        <circle cx={at.x} cy={at.y} r="7"/>
      }
    </g>
  }
}

pub view Beads() {
  // On a long loop, full-sized beads would overlap on the inner ring.
  live size = if game.beats > 16 { 1.0 } else { 1.25 }

  for place, note in game.round.melody.pitches() key place {
    pitch = note else continue
    is_required = game.draft.puzzle.is_required(place)
    is_hold = game.round.melody.signs.get(place) == :hold
    <g
      class="bead"
      class.required={is_required}
      class.hold={is_hold}
      data-beat={place + 1}
      transform="translate({on_spoke(place, game.beats, ring_radius(pitch)).svg()}) scale({@size})"
    >
      if is_required { <circle class="collar" r="18"/> }
      if is_hold {
        // It's a dark diamond, since the guide's marks are white and round.
        <path d="M 0 -14 L 14 0 L 0 14 L -14 0 Z"/>
      } else {
        <circle r="14"/>
        <text>{game.setting.harmony.scale.syllable(pitch).name}</text>
      }
    </g>
  }
}

// A rest is on no ring, so it shades its whole spoke. Its sign is far out, where threads are few.
pub view Rests() {
  (inner, outer) = (ring_radius(0), ring_radius(top_pitch))

  for place, sign in game.round.melody.signs key place {
    if sign != :rest { continue }
    (from, to) = (on_spoke(place, game.beats, inner), on_spoke(place, game.beats, outer))
    at = on_spoke(place, game.beats, outer - ring_gap / 2.0)
    <g class="rest" data-beat={place + 1}>
      <path class="shade" d="M {from.svg()} {to.svg()}"/>
      <path class="sign" d={rest_path} transform="translate({at.svg()}) scale(2.2)"/>
    </g>
  }
}
