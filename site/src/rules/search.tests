import ./harmony { Harmony, Interval }
import ./model { AnySetting, signs_of, sounds_right }

test "one wrong note is mended by changing one note" {
  wishes: List<Wish> = [
    :must(0), :keep(1), :keep(2), :keep(0), :keep(1), :keep(3), :keep(4), :keep(4),
  ]
  setting = Setting { beats: 8, delays: [0, 4] }
  expect nearest_round(setting, wishes, 8, 1000)?.melody == Melody.plain([0, 1, 2, 0, 0, 3, 4, 4])
  expect nearest_round(setting, wishes, 0, 1000) is none
}

test "nothing is found where every interval clashes" {
  harmony = Harmony { clashes: Set.of(Interval.all) }

  setting = Setting { beats: 4, delays: [0, 1], harmony }
  expect nearest_round(setting, List.filled(4, Wish.near(0)), 4, 1000) is none
}

test "where it may, it rests between notes that no others can join, if there are rests enough" {
  setting = Setting {
    beats: each(7, 8),
    delays: [0, 1],
    harmony: Harmony { widest_leap: 1, clashes: Set<Interval>() },
  }

  (low, high, free) = (Wish.must(0), Wish.must(7), Wish.near_or_rest(0))
  wishes = [low, free, high, free, low] + List.filled(setting.beats - 5, free)
  signs = nearest_round(setting, wishes, 0, 1000)?.melody.signs

  // Seven beats allow only one rest.
  expect signs
    == if setting.beats == 7 { none } else { some(signs_of("do rest do' rest do do do do")) }
}

test "whatever is found with rests sounds right" (table: AnySetting, notes: [Pitch; 24]) {
  wishes = List.filled_by(table.beats, place => {
    if place % 3 == 0 { Wish.must(notes[place]) } else { Wish.near_or_rest(notes[place]) }
  })

  expect sounds_right(nearest_round(table.setting(), wishes, 0, 60) else return)
}

test "whatever is found sounds right" (table: AnySetting, first: Pitch, rest: Pitch) {
  wishes = [Wish.must(first)] + List.filled(table.beats - 1, Wish.keep(rest))
  round = nearest_round(table.setting(), wishes, 24, 60) else return
  expect sounds_right(round) and round.melody.pitch(0) == first
}

test "on four beats it does as well as trying every melody" {
  setting = Setting { beats: 4, delays: [0, each(1, 2)], harmony: Harmony { widest_leap: 3 } }
  drawn: List<Pitch> = each([0, 7, 1, 6], [3, 6, 3, 4], [0, 1, 2, 3])

  var most_kept = 0
  for number in 0..4096 {
    notes = [1, 8, 64, 512].map(digit => Pitch.of(number / digit % 8))
    if sounds_right(Round { setting, melody: Melody.plain(notes) }) {
      most_kept = max(most_kept, count_kept(drawn, notes))
    }
  }

  found = nearest_round(setting, drawn.map(pitch => Wish.keep(pitch)), 4, 5000) else panic("none")
  expect count_kept(drawn, found.melody.pitches()) == most_kept
}

fn count_kept(drawn: [Pitch], notes: [Pitch?]) -> Int {
  [0, 1, 2, 3].count(place => notes[place] == drawn[place])
}
