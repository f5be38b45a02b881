// Turns the path of a pointer into notes.
import ../rules/scale { Pitch }
import ./geometry { Spot, nearest_ring, ring_gap, ring_radius, table_radius }

// These are fractions of a beat. A note is taken once the pointer is within `reach` of its spoke,
// and follows the pointer while that's coming closer, or is within `grip`.
const reach = 0.25
const grip = 0.04
const step_size = 0.02

// Whether a press here should start a stroke.
pub fn can_start_at(spot: Spot) -> Bool { not is_in_middle(spot) and spot.radius <= table_radius }

fn is_in_middle(spot: Spot) -> Bool { spot.radius < ring_radius(0) - 1.5 * ring_gap }

pub type Stroke {
  beats: Int,
  last: Spot,
  // The place that was drawn most recently.
  pub readonly place: Int,
  // The pitch at which the pointer met each spoke.
  met: Map<Int, Pitch> = Map(),
}

pub fn Stroke.new(beats: Int, start: Spot) -> Stroke {
  var stroke = Stroke { beats, last: start, place: start.nearest_beat(beats) }
  stroke.meet(start)
  stroke
}

// Until it has met a second spoke, a stroke drags its one note in and out, even with a shaky hand.
pub fn Stroke.notes(self) -> Map<Int, Pitch> {
  var notes = @met
  if notes.size == 1 { notes[@place] = nearest_ring(@last.radius) }
  notes
}

// A quick hand can pass several spokes in one move, so this follows the arc between the two spots.
pub fn Stroke.move_to(edit self, to: Spot) {
  from = replace(edit @last, to)
  if is_in_middle(from) or is_in_middle(to) { return }

  half_lap = F64(@beats) / 2.0
  turn = (to.beat - from.beat + half_lap).floor_mod(F64(@beats)) - half_lap
  steps = (turn.abs() / step_size).ceil().to_int_clamped(1, 1000)
  var last_offset = offset_from_spoke(from)
  for step in 1..=steps {
    part = F64(step) / F64(steps)
    spot = Spot {
      beat: from.beat + turn * part,
      radius: from.radius + (to.radius - from.radius) * part,
    }

    offset = offset_from_spoke(spot)
    if offset <= grip or offset <= min(reach, last_offset) { @meet(spot) }
    last_offset = offset
  }
}

fn Stroke.meet(edit self, spot: Spot) {
  @place = spot.nearest_beat(@beats)
  @met[@place] = nearest_ring(spot.radius)
}

fn offset_from_spoke(spot: Spot) -> F64 { (spot.beat - spot.beat.round()).abs() }
