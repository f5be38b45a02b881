// The picture of the table, with everything on it and everyone round it.
import ../drawing/geometry { on_spoke }
import ../rules/guests { Guest }
import ../state/game
import ./cloth { Cloth }
import ./faces { Face }
import ./melody { Beads, Threads }

const seat_radius = 448.0

pub view Board() {
  <svg id="board" viewBox="-500 -500 1000 1000" role="img" aria-label="The table">
    <Cloth beats={game.beats} scale={game.setting.harmony.scale}/>
    <Threads/>
    <Beads/>
    for singer, delay in game.setting.delays key singer {
      <g transform="translate({on_spoke(delay, game.beats, seat_radius).svg()})">
        <Face guest={Guest.all[singer]}/>
      </g>
    }
  </svg>
}
