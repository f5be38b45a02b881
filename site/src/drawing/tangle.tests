import ../player { is_at, on_table, points_in }
import ../rules/model { AnySetting, Press, crowded_scribble, sour_moments }
import ../rules/scale { Pitch }

fn check_marks(round: Round) {
  beats = F64(round.setting.beats)
  for moment in sour_moments(round) {
    mark = mark_of(round, moment.fault()) else panic("it has no mark")
    (beat, from, to) = (F64(moment.beat), F64(moment.from.pitch), F64(moment.to.pitch))
    cord = points_in(mark.cord)
    middle = (mark.middle.x, mark.middle.y)
    span = if moment.is_leap { 1.0 } else { 0.0 }
    expect is_at(cord[0], on_table(beat / beats, from))
    expect is_at(cord[cord.size - 1], on_table((beat + span) / beats, to))

    // A leap's thread curves, so halfway along it needn't be halfway between the rings.
    ring = if moment.is_leap {
      (middle.0.hypot(middle.1) - 119.0) / 34.0
    } else {
      (from + to) / 2.0
    }

    expect min(from, to) <= ring <= max(from, to)
    expect is_at(middle, on_table((beat + span / 2.0) / beats, ring))
  }
}

test "a mark joins the two notes that a listener finds sour" (
  table: AnySetting,
  notes: List<Pitch?>,
  rhythm: List<Press>,
) {
  check_marks(table.round(notes, rhythm))
}

test "a clash between any two of six singers is tied to those two threads" {
  check_marks(crowded_scribble())
}
