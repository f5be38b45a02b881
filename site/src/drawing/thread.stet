// The smooth line through a melody's notes.
import ../rules/scale { Pitch }
import ./geometry { Spot, ring_radius }

const points_in_a_lap = 288

// How far from the center the line is, some way between a note and the next. It's none unless both
// have been drawn.
pub fn radius_at(notes: [Pitch?], place: Int, fraction: F64) -> F64? {
  from = try radius_of(notes, place)
  to = try radius_of(notes, place + 1)
  (t, rest) = (fraction, 1.0 - fraction)

  // This is a cubic Hermite curve.
  bend = t * rest * (rest * slope(notes, place) - t * slope(notes, place + 1))
  from + (to - from) * t * t * (3.0 - 2.0 * t) + bend
}

fn radius_of(notes: [Pitch?], place: Int) -> F64? {
  ring_radius(try notes[place.floor_mod(notes.size)])
}

// The line is level wherever the tune turns back, so that it never overshoots a ring.
fn slope(notes: [Pitch?], place: Int) -> F64 {
  here = radius_of(notes, place) else return 0.0
  arriving = here - (radius_of(notes, place - 1) else here)
  leaving = (radius_of(notes, place + 1) else here) - here
  if arriving * leaving <= 0.0 { 0.0 } else { 2.0 * arriving * leaving / (arriving + leaving) }
}

// SVG path data for the line from one note to the next.
pub fn stretch_path(notes: [Pitch?], place: Int) -> Text? {
  steps = points_in_a_lap / notes.size
  var path = "M"
  for step in 0..=steps {
    fraction = F64(step) / F64(steps)
    spot = Spot { beat: F64(place) + fraction, radius: try radius_at(notes, place, fraction) }
    path += " {spot.point(notes.size).svg()}"
  }

  path
}

// SVG path data for as much of the line as has been drawn.
pub fn path(notes: [Pitch?]) -> Text {
  List.filled_by(notes.size, place => stretch_path(notes, place) else "").join("")
}
