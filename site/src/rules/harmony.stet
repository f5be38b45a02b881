// The table of intervals. The page displays it and judges by it, through the same two functions.
import ./scale { Pitch, Scale }

// `rings` is how far apart the two notes are on the table. A tritone is fa with ti, which may be
// three rings apart or four. As a leap, it's always too far to sing.
pub table Interval | label: Str | rings: Int? {
  unison           | "Unison"   | 0
  second           | "Second"   | 1
  third            | "Third"    | 2
  fourth           | "Fourth"   | 3
  fifth            | "Fifth"    | 4
  sixth            | "Sixth"    | 5
  seventh          | "Seventh"  | 6
  octave           | "Octave"   | 7
  tritone          | "Tritone"  | none
}

// A distance in rings.
pub type Leap = Int where 1 <= it <= 7

pub data Harmony {
  scale: Scale = :major,
  clashes: Set<Interval> = Set.of([:second, :seventh, :tritone]),
  widest_leap: Leap = 4,
}

pub fn Harmony.interval(self, a: Pitch, b: Pitch) -> Interval {
  claim (result == :tritone) == ((@scale.semitones(a) - @scale.semitones(b)).abs() == 6)
  claim result == :tritone or result.rings == (a - b).abs()

  if (@scale.syllable(a), @scale.syllable(b)) is (:fa, :ti) | (:ti, :fa) { return :tritone }
  Interval.all[(a - b).abs()]
}

// Whether two voices clash when they're this far apart.
pub fn Harmony.is_clash(self, interval: Interval) -> Bool { @clashes.has(interval) }

// Whether this is too far for one voice to move from one beat to the next.
pub fn Harmony.is_too_far(self, interval: Interval) -> Bool {
  rings = interval.rings else return true
  rings > @widest_leap
}
