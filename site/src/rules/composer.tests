import ./harmony { Harmony, Interval }
import ./melody { Melody }
import ./model { AnySetting, round_from, sounds_right }

test "a composed puzzle is for the setting that was asked for, and can be solved" (
  table: AnySetting,
  seed: u16,
) {
  setting = table.setting()
  puzzle = compose(setting, 3, seed) else {
    // Where unisons are allowed, there's always a round to find.
    expect setting.harmony.is_clash(:unison)
    return
  }

  expect puzzle.answer.setting == setting and sounds_right(puzzle.answer)
  expect puzzle.opening().melody.pitches().count(note => note is not none) == 3
}

test "a round is found for two singers who may only move by step, on seventeen beats" {
  harmony = Harmony { scale: :mixolydian, clashes: Set.of([:second, :tritone]), widest_leap: 1 }
  expect compose(Setting { beats: 17, delays: [0, 8], harmony }, 3, 0) is not none
}

test "a round is found for two singers who may only move by step, at any length and seat" {
  beats = each(4..25)
  for delay in 1..=beats / 2 {
    setting = Setting { beats, delays: [0, delay], harmony: Harmony { widest_leap: 1 } }
    expect compose(setting, 2, 0) is some(puzzle) and sounds_right(puzzle.answer)
  }
}

test "an impossible setting gives no puzzle" {
  setting = Setting { beats: 8, delays: [0, 3], harmony: Harmony { clashes: Set.of(Interval.all) } }
  expect compose(setting, 3, 1) is none
}

test "a round that doesn't pass can't be made into a puzzle" {
  setting = Setting { beats: 4, delays: [0, 2] }
  expect Puzzle.from_round(Round { setting, melody: Melody.plain([0, 0, 2, 0]) }, [2]) is not none
  expect Puzzle.from_round(Round { setting, melody: Melody.plain([0, 0, 1, 0]) }, [2]) is none
  expect Puzzle.from_round(Round { setting, melody: Melody.plain([0, none, 2, 0]) }, [2]) is none
}

test "a hold or a rest can't be required" {
  round = round_from([0, 2], "do hold mi rest")
  expect [0, 1, 2, 3].filter(place => Puzzle.from_round(round, [place]) is not none) == [0, 2]
}
