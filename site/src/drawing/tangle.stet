// The shapes that mark a fault on the table.
import math { tau }
import ../rules/round { Fault, Round }
import ./geometry { Point, Spot, on_spoke, ring_radius }
import ./thread

// SVG path data for a tangle of thread round the origin.
pub const path: Text = scribble()

fn scribble() -> Text {
  points = List.filled_by(120, step => {
    angle = tau * F64(step) / 120.0
    x = 17.0 * (4.0 * angle).sin() + 9.0 * (3.0 * angle).sin() + 4.0 * angle.cos()
    y = 17.0 * (4.0 * angle).cos() - 8.0 * angle.cos() + 4.0 * (5.0 * angle).sin()
    Point { x, y }.svg()
  })

  "M {points.join(" ")} Z"
}

// `cord` is SVG path data that joins the two notes at fault, and the tangle goes at `middle`.
pub data Mark { cord: Text, middle: Point }

pub fn mark_of(round: Round, fault: Fault) -> Mark? {
  beats = round.setting.beats
  match fault.kind {
    :clash(other) => {
      from = ring_radius(try round.sung(fault.singer, fault.beat))
      to = ring_radius(try round.sung(other, fault.beat))
      cord = "M {on_spoke(fault.beat, beats, from).svg()} {on_spoke(fault.beat, beats, to).svg()}"
      Mark { cord, middle: on_spoke(fault.beat, beats, (from + to) / 2.0) }
    }
    :leap => {
      part = List.filled_by(beats, beat => round.sung(fault.singer, beat))
      middle = Spot {
        beat: F64(fault.beat) + 0.5,
        radius: try thread.radius_at(part, fault.beat, 0.5),
      }

      Mark { cord: try thread.stretch_path(part, fault.beat), middle: middle.point(beats) }
    }
  }
}
