// The evening's tables, from the easiest to the hardest.
import ./harmony { Harmony, Interval }
import ./melody { Melody }
import ./puzzle { Puzzle }
import ./round { Round }
import ./scale { Pitch }
import ./setting { Setting }

pub data Table { name: Text, welcome: Text, puzzle: Puzzle, added_as: Text? = none }

// What it's saved under. An added table's name won't do, since two tabs may choose the same one.
pub fn Table.id(self) -> Text { @added_as else @name }

const no_doubling: Set<Interval> = Set.of([:unison, :second, :seventh, :tritone])

pub const all: List<Table> = [
  Table {
    name: "Tea for Two",
    welcome: "Draw a line all the way round, through the brass pins. Your guest sings it too, half a lap behind.",
    puzzle: lay([0, 4], Harmony {}, "0! 1 2! 0 2 3! 4 4"),
  },
  Table {
    name: "Late for Lunch",
    welcome: "Your guest is three beats behind, and won't share a note with you. Unisons clash here.",
    puzzle: lay([0, 3], Harmony { clashes: no_doubling }, "4! 5 7 6 7! 5 4 3! 1 0! 1 3"),
  },
  Table {
    name: "Three's Company",
    welcome: "With three voices, each note has to agree with two others.",
    puzzle: lay([0, 4, 8], Harmony {}, "0! 1 2 3! 4 5 7! 5 4 3 2! 3"),
  },
  Table {
    name: "A Winter Supper",
    welcome: "It's a minor key, with smaller leaps, and everyone wants a note of their own.",
    puzzle: lay(
      [0, 4, 8],
      Harmony { scale: :minor, clashes: no_doubling, widest_leap: 3 },
      "0! 2 3 1! 3 4 7 6! 5 6 5! 3",
    ),
  },
  Table {
    name: "Sunday Roast",
    welcome: "Four voices sit square to the table, as in the rounds that you sang at school.",
    puzzle: lay([0, 4, 8, 12], Harmony { widest_leap: 3 }, "4! 5 6! 5 4 3! 1 0! 2 3 4 5 6 7! 6 5"),
  },
  Table {
    name: "A Baker's Dozen",
    welcome: "Thirteen beats won't divide by anything, so each note tugs at all the rest.",
    puzzle: lay(
      [0, 5, 10],
      Harmony { scale: :dorian, widest_leap: 3 },
      "0! 1 3 4! 5 7 6! 3 2 1! 3 4 3",
    ),
  },
  Table {
    name: "The In-Laws",
    welcome: "Two couples face each other. In each, one finishes the other's sentences.",
    puzzle: lay(
      [0, 3, 10, 13],
      Harmony { scale: :minor, widest_leap: 3 },
      "0 1! 2 4 6! 7 6 4 3 2 2! 1 0 2 4 5! 6 4 3! 2",
    ),
  },
  Table {
    name: "The Wedding Party",
    welcome: "There are five voices, and nobody has looked at the seating plan.",
    puzzle: lay(
      [0, 5, 7, 12, 14],
      Harmony { scale: :mixolydian, widest_leap: 3 },
      "0 1 2! 3 4 3! 1 0 1! 2 3 4 3 4! 7 6 7 6! 4 3 1",
    ),
  },
  Table {
    name: "Picky Eaters",
    welcome: "Only three are left, and they agree about almost nothing. Very few tunes will do.",
    puzzle: lay(
      [0, 3, 6],
      Harmony { scale: :dorian, clashes: no_doubling },
      "0! 1 5 7! 3 1 2! 6! 3 4 1 5! 6 3",
    ),
  },
  Table {
    name: "The Midnight Feast",
    welcome: "Everyone is back. Six voices come in five beats apart, then three, then five again.",
    puzzle: lay(
      [0, 5, 8, 13, 16, 21],
      Harmony { widest_leap: 3 },
      "0! 1 2 4 5 7 6! 5 2 1! 2 4 3! 2 4 5! 4 1 2 4 3 2! 1 0",
    ),
  },
]

// Where a table came from, if it isn't one of those ten.
pub table Origin | title: Str {
  friend         | "A Friend's Round"
  own            | "Your Own Table"
}

// Each has a place of its own, so the second and later ones are numbered.
pub fn Origin.free_name(self, taken: Set<Text>) -> Text {
  var name: Text = @title, number = 1
  while taken.has(name) {
    number += 1
    name = "{@title} {number}"
  }

  name
}

pub fn origin_of(name: Str) -> Origin? {
  Origin.all.first_where(origin => name.starts_with(origin.title))
}

pub fn added(origin: Origin, id: Str, name: Str, take puzzle: Puzzle) -> Table {
  welcome = match origin {
    :friend =>
      "Someone drew this for you. Hear it sung, or clear the table and find your own way round."
    :own =>
      "You chose the guests and the rules. At least one round passes here, and there may be many."
  }

  Table { name, welcome, puzzle, added_as: id }
}

// In `tune`, a required note is marked with "!". This runs as the page is built, so a table whose
// melody doesn't pass stops the build.
fn lay(take delays: List<Int>, take harmony: Harmony, tune: Str) -> Puzzle {
  var notes = List<Pitch?>(), required_places = List<Int>()
  for word in tune.words() {
    if word.ends_with("!") { required_places.push(notes.size) }
    notes.push(Pitch.of(word[0] - '0'))
  }

  round = Round {
    setting: Setting { beats: notes.size, delays, harmony },
    melody: Melody.plain(notes),
  }

  Puzzle.from_round(round, required_places) else panic("a table's melody doesn't pass")
}
