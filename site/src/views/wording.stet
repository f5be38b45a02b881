// The sentences in which the page describes a round.
import ../rules/knots { Knot }
import ../rules/round { Round }

pub fn note_name(round: Round, place: Int) -> Text {
  round.setting.harmony.scale.note_name(round.melody.pitch(place) else return "no note")
}

pub fn beat_name(round: Round, place: Int) -> Text {
  match round.sign(place) {
    :hold => "{note_name(round, place)}, held"
    :rest => "rest"
    else => note_name(round, place)
  }
}

pub fn knot_title(knot: Knot) -> Text {
  match knot.cause.kind {
    :clash => "{knot.interval.label} clashes"
    :leap => "{knot.interval.label} is too far"
  }
}

pub fn knot_notes(round: Round, knot: Knot) -> Text {
  (first, second) = (knot.cause.first, knot.cause.second)
  joiner = if knot.cause.kind == :clash { "against" } else { "to" }
  "beat {first + 1} ({note_name(round, first)}) {joiner} beat {second + 1} ({note_name(round, second)})"
}

pub fn pins_taken_out(places: [Int]) -> Text {
  beats = places.map(place => "{place + 1}").join(", ")
  pins = if places.size == 1 { "pin on beat" } else { "pins on beats" }
  "No round was found for these seats with every pin, so the {pins} {beats} came out. Undo takes back the move."
}

pub fn verdict(gaps: Int, knots: Int) -> Text {
  match (gaps, knots) {
    (0, 0) => "It's a round!"
    (_, 0) => "{gaps.with_noun("note")} to draw"
    (0, _) => "{knots.with_noun("knot")} to untie"
    else => "{gaps.with_noun("note")} to draw, {knots.with_noun("knot")} to untie"
  }
}
