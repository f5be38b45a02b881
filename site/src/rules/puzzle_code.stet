// A puzzle as a short text, to save or to put in a link. In "major-0.4-168-4-a1c02d44" the parts
// are the scale, the delays, the rows of the intervals that clash, the widest leap and the melody,
// where a required note is a letter from "a" to "h", a hold is "t" and a rest is "r".
import ./harmony { Harmony, Interval, Leap }
import ./melody { Melody, Sign }
import ./puzzle { Puzzle }
import ./round { Round }
import ./scale { Pitch, Scale }
import ./setting { Beats, Setting, is_seating }

const free_notes = "01234567"
const required_notes = "abcdefgh"

pub fn write(puzzle: Puzzle) -> Text {
  (setting, harmony) = (puzzle.answer.setting, puzzle.answer.setting.harmony)
  delays = setting.delays.map(delay => "{delay}").join(".")
  clashes = harmony.clashes.map(interval => "{Int(interval)}").join("")

  var melody = ""
  for place, sign in puzzle.answer.melody.signs {
    symbols = if puzzle.is_required(place) { required_notes } else { free_notes }
    melody.push_char(match sign {
      :note(pitch) => Char(symbols[pitch])
      :hold => 't'
      :rest => 'r'
      :undrawn => panic("an answer has no gaps")
    })
  }

  "{harmony.scale.name}-{delays}-{clashes}-{harmony.widest_leap}-{melody}"
}

// Returns none if the text is damaged, or if its round doesn't pass.
pub fn read(code: Str) -> Puzzle? {
  [scale, seats, clashes, leap, melody] = code.split('-').list() else return none
  beats = try Beats.of(melody.size)
  delays = try read_delays(seats)
  if not is_seating(beats, delays) { return none }
  setting = Setting { beats, delays, harmony: try read_harmony(scale, clashes, leap) }

  var signs = List<Sign>(), required_places = List<Int>()
  for place, symbol in melody.bytes {
    if required_notes.bytes.has(symbol) { required_places.push(place) }
    signs.push(try read_sign(symbol))
  }

  Puzzle.from_round(Round { setting, melody: try Melody.from_signs(signs) }, required_places)
}

// The places where a code has rests. It's quick, since it doesn't check the code as `read` does.
pub fn rests_in(code: Str) -> List<Int> {
  var places = List<Int>()
  for place, symbol in (code.cut_last('-').1 else "").bytes {
    if read_sign(symbol) == :rest { places.push(place) }
  }

  places
}

fn read_sign(symbol: u8) -> Sign? {
  if symbol == 't' { return :hold }
  if symbol == 'r' { return :rest }
  :note(try Pitch.of(required_notes.bytes.find(symbol) else try free_notes.bytes.find(symbol)))
}

fn read_delays(text: Str) -> List<Int>? {
  var delays = List<Int>()
  for number in text.split('.') { delays.push(try number.to_int()) }
  delays
}

fn read_harmony(scale: Str, rows: Str, leap: Str) -> Harmony? {
  var clashes = Set<Interval>()
  for row in rows.bytes { clashes.add(try Interval.all.get(try row.to_digit(10))) }
  Harmony {
    scale: try Scale.from_name(scale),
    clashes,
    widest_leap: try Leap.of(try leap.to_int()),
  }
}
