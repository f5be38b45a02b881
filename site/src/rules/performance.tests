import ./melody { Melody }
import ./model { round_from }

test "a guest waits, sings the melody three times, and finishes last" {
  round = Round {
    setting: Setting { beats: 4, delays: [0, 3] },
    melody: Melody.plain([0, 1, 2, 4]),
  }

  expect part(round, 0) == "012401240124---"
  expect part(round, 1) == "---012401240124"
}

fn part(round: Round, singer: Int) -> Text {
  notes = List.filled_by(count_steps(round.setting), step => note_at(round, singer, step))
  notes.map(note => if note is some(pitch) { "{pitch}" } else { "-" }).join("")
}

test "a note that's held across the join is cut short by the entry, and by the end" {
  round = round_from([0, 3], "hold hold mi do hold")
  expect List.filled_by(15, count => beats_to_come(round, 1, 3 + count))
    == [1, 0, 0, 3, 2, 1, 0, 0, 3, 2, 1, 0, 0, 1, 0]
}
