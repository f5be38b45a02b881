// The singers in their seats, and the hand that sweeps the table as they sing.
import ../drawing/geometry { Spot, cloth_radius, degrees, on_spoke, ring_radius }
import ../drawing/thread
import ../rules/guests { Guest }
import ../state/choir
import ../state/game
import ./faces { Face, Mood }

const seat_radius = 454.0

pub view Seats() {
  for singer, delay in game.setting.delays key singer { <Seat singer={singer} delay={delay}/> }
}

view Seat(singer: Int, delay: Int) {
  live mood = mood_of(singer)
  live is_holding = choir.is_holding(singer)
  live beside =
    Spot { beat: F64(delay) + F64(game.beats) / 36.0, radius: seat_radius }.point(game.beats)

  <g transform="translate({on_spoke(delay, game.beats, seat_radius).svg()})">
    <g
      class="head"
      class.swaying={@mood == :singing}
      class.holding={@is_holding}
      class.back={((choir.step else 0) + singer) % 2 == 1}
    >
      <Face guest={Guest.all[singer]} mood={@mood}/>
    </g>
  </g>
  if choir.note_of(singer) is some(pitch) {
    <text key={choir.step} class="syllable" class.holding={@is_holding} x={@beside.x} y={@beside.y}>
      {game.setting.harmony.scale.syllable(pitch).name}
    </text>
  }
}

fn mood_of(singer: Int) -> Mood {
  if choir.is_clashing(singer) { return :wincing }
  if choir.note_of(singer) is not none { return :singing }
  if game.passes { :pleased } else { :waiting }
}

// Each voice that's singing is a light, where the hand crosses its thread.
pub view Hand(progress: F64) {
  live pitches = game.round.melody.pitches()

  <g class="hand" transform="rotate({degrees(progress, game.beats).to_fixed(2)})">
    <path d="M 0 -74 V {-cloth_radius}"/>
    for singer, delay in game.setting.delays key singer {
      pitch = choir.note_of(singer) else continue
      place = (choir.step else continue) - delay
      radius =
        thread.radius_at(@pitches, place, progress - progress.floor()) else ring_radius(pitch)
      <circle cy={-radius} r="11" fill={Guest.all[singer].color}/>
    }
  </g>
}
