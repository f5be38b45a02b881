import ./melody { Melody }

test "a guest waits, sings the melody three times, and finishes last" {
  round = Round {
    setting: Setting { beats: 4, delays: [0, 3] },
    melody: Melody.plain([0, 1, 2, 4]),
  }

  expect part(round, 0) == "012401240124---"
  expect part(round, 1) == "---012401240124"
}

fn part(round: Round, singer: Int) -> Text {
  notes = List.filled_by(count_steps(round.setting), step => note_at(round, singer, step))
  notes.map(note => if note is some(pitch) { "{pitch}" } else { "-" }).join("")
}
