import ../codes
import ./composer { compose }
import ./model { AnySetting, round_from, sounds_right }
import ./tables

const first_table = codes.tea_for_two

test "the first table's code is the one that old links and saves have" {
  expect write(tables.all[0].puzzle) == first_table
}

test "a puzzle reads back the same" (table: AnySetting) {
  puzzle = compose(table.setting(), 2, 0) else return
  expect read(write(puzzle)) == puzzle
}

test "a damaged code is refused" {
  code = each(
    "",
    "major-0.4-168-4",
    "lydian-0.4-168-4-a1c02d44",
    "major-0-168-4-a1c02d44",
    "major-0.8-168-4-a1c02d44",
    "major-0.4.4-168-4-a1c02d44",
    "major-0.4-169-4-a1c02d44",
    "major-0.4-168-0-a1c02d44",
    "major-0.4-168-4-a1c02d48",
    "major-0.4-168-4-a1c02dé",
    "major-0.4-168-4-0000000000000000000000000",
    "major-0.4-168-4-a1c01d44",
  )
  expect read(code) is none
}

test "a code with a slip in it is refused, or is still a good round" (at: u8, symbol: Char) {
  cut = at % first_table.size
  puzzle = read("{first_table[..cut]}{symbol}{first_table[cut + 1..]}") else return
  expect sounds_right(puzzle.answer)
}

test "no padding makes a puzzle larger than the largest that a player can lay" {
  largest = "mixolydian-0.19.20.21.22.23-012345678-7-" + "a".repeat(24)
  for from in 0..first_table.size {
    for to in from + 1..=first_table.size {
      padded = first_table[..from] + first_table[from..to].repeat(100) + first_table[to..]
      if read(padded) is some(puzzle) { expect write(puzzle).size <= largest.size }
    }
  }
}

test "a code keeps the rhythm, even where it starts on a hold" {
  puzzle = Puzzle.from_round(round_from([0, 4], "hold rest mi hold mi fa sol do"), [2, 5])
    else panic("it doesn't pass")
  expect write(puzzle) == "major-0.4-168-4-trct2d40" and read(write(puzzle)) == puzzle
}

test "a code's rests are found without reading all of it" {
  expect rests_in(codes.frere_jacques_with_rests) == [11, 15]
  expect rests_in(codes.tea_with_a_rest) == [0] and rests_in(codes.trio).is_empty()
}

// Nothing clashes at this table, and do is never too far from do.
fn is_read(melody: Str) -> Bool { read("major-0.2--7-{melody}") is not none }

test is_read {
  "0ttt"     => true
  "tttt"     => false
  "0tttt"    => false
  "tt00t"    => true
  "tt0tt"    => false
  "0rt0"     => false
  "t00r"     => false
  "0r0r000"  => false
  "0r0r0000" => true
}
