import ./model { is_allowed, melody_of, pitches_heard, signs_of }

// Beats are counted from 1.
fn after_writing(words: Str, beat: Int, word: Str) -> List<Sign> {
  var melody = melody_of(words)
  expect melody.write(beat - 1, signs_of(word)[0]) is none
  melody.signs
}

test "a note's holds move with it, and a pitch on a hold starts a new note" {
  expect after_writing("do hold hold mi", 1, "re") == signs_of("re hold hold mi")
  expect after_writing("do hold hold mi", 2, "fa") == signs_of("do fa hold mi")
  expect melody_of("hold fa hold mi").pitches() == [2, 3, 3, 2]
}

test "a rest or a rubbing out leaves the holds after it undrawn, even across the join" {
  expect after_writing("hold hold mi hold do", 5, "rest") == signs_of("- - mi hold rest")
  expect after_writing("hold hold mi hold do", 1, "-") == signs_of("- - mi hold do")
  expect after_writing("do hold hold hold", 1, "-") == signs_of("- - - -")
}

fn refusal_at(words: Str, beat: Int, sign: Sign) -> Refusal? {
  var melody = melody_of(words)
  melody.write(beat - 1, sign)
}

test refusal_at {
  "do rest - -", 3, :hold               => :nothing_to_hold
  "do do do -", 1, :hold                => :nothing_to_hold
  "do hold hold hold -", 5, :hold       => :too_long
  "do hold hold hold", 1, :hold         => :too_long
  "hold mi hold - do hold", 2, :hold    => :too_long
  "hold mi hold - - do", 2, :hold       => none
  "do rest do do do do do", 4, :rest    => :no_rests_left
  "do rest do do do do do", 2, :rest    => none
  "do rest do do do do do do", 4, :rest => none
}

test "every edit of every short melody goes as the rules say" {
  (size, choices) = (each(4, 5, 6), signs_of("- do mi hold rest"))
  for number in 0..5.pow(size) {
    signs = List.filled_by(size, place => choices[number / 5.pow(place) % 5])
    expect (Melody.from_signs(signs) is not none) == is_allowed(signs)
    melody = Melody.from_signs(signs) else continue
    expect melody.pitches() == pitches_heard(signs)

    for place in [0, size - 2, size - 1] {
      for sign in choices {
        var edited = copy melody, expected = copy signs, next = (place + 1) % size
        expected[place] = sign
        while sign is :rest | :undrawn and expected[next] == :hold {
          expected[next] = :undrawn
          next = (next + 1) % size
        }

        expect (edited.write(place, sign) is none) == is_allowed(expected)
        expect edited.signs == if is_allowed(expected) { expected } else { signs }
      }
    }
  }
}
