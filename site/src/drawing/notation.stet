// How a round is written as sheet music.
import ../rules/round { Round }
import ../rules/scale { Pitch }
import ../rules/setting { Setting }

// SVG path data for a quarter rest round the origin, on a staff whose lines are 10 apart.
pub const rest_path =
  "M-3 -15 L5 -6 C0 -2 0 1 5 8 C-1 5 -3 9 1 15 C-7 10 -7 2 1 4 L-5 -3 C0 -7 0 -10 -3 -15 Z"

pub fn beats_in_a_bar(setting: Setting) -> Int {
  spec is_in_threes = setting.beats % 3 == 0 and every delay in setting.delays { delay % 3 == 0 }
  claim result == if is_in_threes { 3 } else { 4 }

  if setting.beats % 3 == 0 and setting.delays.all(delay => delay % 3 == 0) { 3 } else { 4 }
}

// A note, or as much of one as is in a bar. The parts of a note are tied together.
pub data Head { pitch: Pitch, beats: Int, is_tied_in: Bool, is_tied_out: Bool }

// The head that's printed on a beat. A hold only has one of its own at the start of a bar.
pub fn head_at(round: Round, place: Int) -> Head? {
  require 0 <= place < round.setting.beats

  (bar, melody) = (beats_in_a_bar(round.setting), round.melody)
  is_tied_in = round.sign(place) == :hold
  if is_tied_in and place % bar != 0 { return none }

  room = min(bar - place % bar, round.setting.beats - place)
  length = 1 + melody.holds_after(place)
  Head {
    pitch: try melody.pitch(place),
    beats: min(length, room),
    is_tied_in,
    is_tied_out: length > room,
  }
}
