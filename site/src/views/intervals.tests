import test_tabs { css }
import ../player { open_round, verdict }
import ../rules/harmony { Leap }
import ../rules/melody { Melody }
import ../rules/round { Round }
import ../rules/scale { Pitch }
import ../rules/setting { Setting }

with test_tabs

// Each row's heading, and two notes of C major that are that far apart.
const examples: List<(Text, Pitch, Pitch)> = [
  ("Unison 0", 2, 2),
  ("Second 1", 0, 1),
  ("Third 2", 4, 2),
  ("Fourth 3", 0, 3),
  ("Fifth 4", 5, 1),
  ("Sixth 5", 0, 5),
  ("Seventh 6", 7, 1),
  ("Octave 7", 0, 7),
  ("Tritone fa and ti", 3, 6),
]

test "two voices are knotted on just the interval that the table shows as a clash" {
  forbidden = each(0..9)
  setting = Setting {
    beats: 4,
    delays: [0, 2],
    harmony: Harmony { clashes: Set.of([Interval.all[forbidden]]) },
  }

  for row, (heading, first, second) in examples {
    tab = open_round(Round { setting, melody: Melody.plain([none, first, none, second]) })
    (ruling, knots) = if row == forbidden { ("clash", 1) } else { ("sweet", 0) }
    line = tab.texts(css(".intervals tbody tr"))[row]
    expect line.starts_with("{heading} {ruling} ")
    expect tab.count(css(".knot")) == knots
    expect tab.texts(css("tr:has(.broken[data-ruling=clash])")) == List.filled(knots, line)
    tab.close()
  }
}

test "the candle lights just when the table shows the melody's leap as fine" {
  widest_leap: Leap = each(1, 2, 3, 4, 5, 6, 7)
  setting = Setting { beats: 4, delays: [0, 2], harmony: Harmony { clashes: Set(), widest_leap } }
  for row, (heading, first, second) in examples {
    tab = open_round(Round { setting, melody: Melody.plain([first, first, second, second]) })
    is_fine = row <= widest_leap
    expect tab.texts(css(".intervals tbody tr"))[row]
      == "{heading} sweet {if is_fine { "fine" } else { "too far" }}"

    // The melody leaps there, and then back across the join.
    expect verdict(tab) == if is_fine { "It's a round!" } else { "2 knots to untie" }
    expect (tab.count(css(".flame")) == 1) == is_fine
    tab.close()
  }
}
