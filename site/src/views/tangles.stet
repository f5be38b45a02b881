// The knots, both on the table and in a list.
import ../drawing/geometry { on_spoke, ring_radius }
import ../drawing/tangle
import ../rules/knots { Cause }
import ../state/game
import ./wording

// With more knots than this, all their echoes would bury the threads.
const most_with_echoes = 8

// The knot whose line in the list is under the pointer, or has the focus.
var singled_out: Cause? = none

pub view Tangles() {
  live has_single = game.knots.any(knot => knot.cause == @singled_out)

  for knot in game.knots key knot.cause {
    is_of_interest = if @has_single {
      knot.cause == @singled_out
    } else {
      game.selected is some(place) and knot.cause.involves(place)
    }
    has_echoes = is_of_interest or game.knots.size <= most_with_echoes

    <g class="knot" class.faded={@has_single and knot.cause != @singled_out}>
      for place in [knot.cause.first, knot.cause.second] {
        at = on_spoke(place, game.beats, ring_radius(game.round.melody.pitch(place) else continue))
        <circle class="culprit" data-beat={place + 1} cx={at.x} cy={at.y} r="29"/>
      }
      for index, fault in knot.faults key index {
        if index > 0 and not has_echoes { continue }
        mark = tangle.mark_of(game.round, fault) else continue
        <g class.echo={index > 0}>
          <path class="cord" d={mark.cord}/>
          <g class="mark" transform="translate({mark.middle.svg()})"><Tangle/></g>
        </g>
      }
    </g>
  }
}

view Tangle() {
  <g class="tangle"><path class="outline" d={tangle.path}/><path d={tangle.path}/></g>
}

pub view KnotList() {
  // The list itself gets the focus when the knot that had it is untied.
  <ul
    class="knot-list"
    aria-label="Knots"
    tabindex="-1"
    on.pointerleave={@singled_out = none}
    on.focus={@singled_out = none}
  >
    for knot in game.knots key knot.cause {
      <li
        tabindex="0"
        on.pointerenter={@singled_out = knot.cause}
        on.focus={@singled_out = knot.cause}
        on.blur={@singled_out = none}
      >
        <svg viewBox="-32 -32 64 64" aria-hidden="true"><path d={tangle.path}/></svg>
        <span>
          <strong>"{wording.knot_title(knot)}: "</strong>{wording.knot_notes(game.round, knot)}
        </span>
      </li>
    }
  </ul>
}
