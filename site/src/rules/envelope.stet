// A link's fragment is the part after its "#". That has a puzzle's code with its size in front, as
// in "20-major-0.2-168-4-a020". Part of a melody may be a round too, so the code alone can't show
// that it has been cut short.

pub fn wrap(code: Str) -> Text { "{code.size}-{code}" }

// Returns the code, or none if the fragment has been cut short. An older link's fragment is just a
// code, which starts with the name of a scale.
pub fn unwrap(fragment: Str) -> Str? {
  if not (try fragment.bytes.first()).is_digit() { return fragment }
  (size, some(code)) = fragment.cut('-') else return none
  if size.to_int() == code.size { code } else { none }
}

pub proof fn a_fragment_arrives_whole_or_is_refused(code: Str, arrived: Str) {
  require not arrived.is_empty() and wrap(code).starts_with(arrived)
  claim if arrived == wrap(code) { unwrap(arrived) == code } else { unwrap(arrived) is none }
}
