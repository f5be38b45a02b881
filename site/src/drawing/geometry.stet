// Where things are on the table. Its center is the origin, and the beats go clockwise from the top.
import math { tau }
import ../rules/scale { Pitch, top_pitch }

// The picture is this wide, and this high.
pub const picture_size = 1000.0
pub const table_radius = 408.0
pub const cloth_radius = 380.0
pub const ring_gap = 34.0

const innermost_radius = 119.0

pub data Point { x: F64, y: F64 }

pub fn Point.svg(self) -> Text { "{@x.to_fixed(1)} {@y.to_fixed(1)}" }

// A position in the table's own terms. `beat` has a fraction between two spokes.
pub data Spot { beat: F64, radius: F64 }

pub fn Spot.point(self, beats: Int) -> Point {
  angle = (@beat / F64(beats)).floor_mod(1.0) * tau
  Point { x: @radius * angle.sin(), y: -@radius * angle.cos() }
}

pub fn Point.spot(self, beats: Int) -> Spot {
  Spot { beat: (@x.atan2(-@y) / tau).floor_mod(1.0) * F64(beats), radius: @x.hypot(@y) }
}

pub fn ring_radius(pitch: Pitch) -> F64 { innermost_radius + F64(pitch) * ring_gap }

pub fn nearest_ring(radius: F64) -> Pitch {
  ((radius - innermost_radius) / ring_gap).round().to_int_clamped(0, top_pitch)
}

pub fn on_spoke(beat: Int, beats: Int, radius: F64) -> Point {
  Spot { beat: F64(beat), radius }.point(beats)
}

pub fn degrees(beat: F64, beats: Int) -> F64 { beat * 360.0 / F64(beats) }

pub fn Spot.nearest_beat(self, beats: Int) -> Int {
  @beat.round().to_int_clamped().floor_mod(beats)
}
