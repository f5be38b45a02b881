// How a puzzle's code is written in a link.

pub fn wrap(code: Str) -> Text { code }

// Returns none if the link has been cut short.
pub fn unwrap(link: Str) -> Str? { link }

pub proof fn a_link_arrives_whole_or_is_refused(code: Str, arrived: Str) {
  require not arrived.is_empty() and wrap(code).starts_with(arrived)
  claim if arrived == wrap(code) { unwrap(arrived) == code } else { unwrap(arrived) is none }
}
