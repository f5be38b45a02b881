import ../rules/melody { Sign }
import ../rules/model { AnySetting, Press, pitches_heard }

test "the heads and their ties spell out the melody, and none crosses a bar line" (
  table: AnySetting,
  notes: [Pitch; 24],
  rhythm: List<Press>,
) {
  round = table.round(notes.map(note => some(note)), rhythm)
  bar = beats_in_a_bar(round.setting)
  var signs = List<Sign>()
  for place in 0..table.beats {
    head = head_at(round, place) else {
      if signs.size == place { signs.push(:rest) }
      continue
    }

    expect signs.size == place and place / bar == (place + head.beats - 1) / bar
    expect head.pitch == pitches_heard(round.melody.signs)[place]
    signs.push(if head.is_tied_in { :hold } else { :note(head.pitch) })
    signs.grow_by(head.beats - 1, :hold)
    expect head.is_tied_out == (round.sign(signs.size % table.beats) == :hold)
  }

  // An undrawn beat has no head either.
  expect signs == round.melody.signs.map(sign => if sign == :undrawn { Sign.rest } else { sign })
}
