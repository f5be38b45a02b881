// What a table is, and the ten that are built in.
import ./harmony { Harmony, Interval }
import ./melody { Melody }
import ./puzzle { Puzzle }
import ./puzzle_code
import ./round { Round }
import ./scale { Pitch }
import ./setting { Setting }

// One of the ten built-in tables has no origin.
pub data Table { id: TableId, origin: Origin?, name: Text, welcome: Text, puzzle: Puzzle }

pub fn Table.is_added(self) -> Bool { @origin is not none }

// `key` is what a table is saved under, and `serial` puts the added tables in order.
pub type TableId { pub readonly key: Text, pub readonly serial: Int }

// An added table's name won't do as its key, since two tabs may choose the same one. This way,
// tabs that lay tables at the same moment only choose the same key for the same puzzle.
pub fn TableId.numbered(serial: Int, puzzle: Puzzle) -> TableId {
  TableId { key: "{serial}/{puzzle_code.write(puzzle)}", serial }
}

// A key that's just a name, as a built-in table's is, comes before the numbered ones.
pub fn TableId.from_key(key: Str) -> TableId {
  TableId { key, serial: key.cut('/').0.to_int() else 0 }
}

// Where an added table came from.
pub table Origin | title: Str {
  friend         | "A Friend's Round"
  own            | "Your Own Table"
}

// Each has a place card of its own, so the second and later ones are numbered.
pub fn Origin.free_name(self, taken: Set<Text>) -> Text {
  var name: Text = @title, number = 1
  while taken.has(name) {
    number += 1
    name = "{@title} {number}"
  }

  name
}

const no_doubling: Set<Interval> = Set.of([:unison, :second, :seventh, :tritone])

// These go from the easiest to the hardest.
pub const all: List<Table> = [
  built_in(
    "Tea for Two",
    "Draw a line all the way round, through the brass pins. Your guest sings it too, half a lap behind.",
    lay([0, 4], Harmony {}, "0! 1 2! 0 2 3! 4 4"),
  ),
  built_in(
    "Late for Lunch",
    "Your guest is three beats behind, and won't share a note with you. Unisons clash here.",
    lay([0, 3], Harmony { clashes: no_doubling }, "4! 5 7 6 7! 5 4 3! 1 0! 1 3"),
  ),
  built_in(
    "Three's Company",
    "With three voices, each note has to agree with two others.",
    lay([0, 4, 8], Harmony {}, "0! 1 2 3! 4 5 7! 5 4 3 2! 3"),
  ),
  built_in(
    "A Winter Supper",
    "It's a minor key, with smaller leaps, and everyone wants a note of their own.",
    lay(
      [0, 4, 8],
      Harmony { scale: :minor, clashes: no_doubling, widest_leap: 3 },
      "0! 2 3 1! 3 4 7 6! 5 6 5! 3",
    ),
  ),
  built_in(
    "Sunday Roast",
    "Four voices sit square to the table, as in the rounds that you sang at school.",
    lay([0, 4, 8, 12], Harmony { widest_leap: 3 }, "4! 5 6! 5 4 3! 1 0! 2 3 4 5 6 7! 6 5"),
  ),
  built_in(
    "A Baker's Dozen",
    "Thirteen beats won't divide by anything, so each note tugs at all the rest.",
    lay([0, 5, 10], Harmony { scale: :dorian, widest_leap: 3 }, "0! 1 3 4! 5 7 6! 3 2 1! 3 4 3"),
  ),
  built_in(
    "The In-Laws",
    "Two couples face each other. In each, one finishes the other's sentences.",
    lay(
      [0, 3, 10, 13],
      Harmony { scale: :minor, widest_leap: 3 },
      "0 1! 2 4 6! 7 6 4 3 2 2! 1 0 2 4 5! 6 4 3! 2",
    ),
  ),
  built_in(
    "The Wedding Party",
    "There are five voices, and nobody has looked at the seating plan.",
    lay(
      [0, 5, 7, 12, 14],
      Harmony { scale: :mixolydian, widest_leap: 3 },
      "0 1 2! 3 4 3! 1 0 1! 2 3 4 3 4! 7 6 7 6! 4 3 1",
    ),
  ),
  built_in(
    "Picky Eaters",
    "Only three are left, and they agree about almost nothing. Very few tunes will do.",
    lay(
      [0, 3, 6],
      Harmony { scale: :dorian, clashes: no_doubling },
      "0! 1 5 7! 3 1 2! 6! 3 4 1 5! 6 3",
    ),
  ),
  built_in(
    "The Midnight Feast",
    "Everyone is back. Six voices come in five beats apart, then three, then five again.",
    lay(
      [0, 5, 8, 13, 16, 21],
      Harmony { widest_leap: 3 },
      "0! 1 2 4 5 7 6! 5 2 1! 2 4 3! 2 4 5! 4 1 2 4 3 2! 1 0",
    ),
  ),
]

fn built_in(name: Str, welcome: Str, take puzzle: Puzzle) -> Table {
  Table { id: TableId.from_key(name), origin: none, name, welcome, puzzle }
}

pub fn added(origin: Origin, id: TableId, name: Str, take puzzle: Puzzle) -> Table {
  welcome = match origin {
    :friend =>
      "Someone drew this for you. Hear it sung, or clear the table and find your own way round."
    :own =>
      "You chose the guests and the rules. At least one round passes here, and there may be many."
  }

  Table { id, origin, name, welcome, puzzle }
}

// In `tune`, a required note is marked with "!". This runs as the page is built, so a table whose
// melody doesn't pass stops the build.
fn lay(take delays: List<Int>, take harmony: Harmony, tune: Str) -> Puzzle {
  var notes = List<Pitch?>(), required_places = List<Int>()
  for word in tune.words() {
    if word.ends_with("!") { required_places.push(notes.size) }
    notes.push(Pitch.of(word[0] - '0'))
  }

  round = Round {
    setting: Setting { beats: notes.size, delays, harmony },
    melody: Melody.plain(notes),
  }

  Puzzle.from_round(round, required_places) else panic("a table's melody doesn't pass")
}
