import codec
import test_tabs { BrowserTab, css }
import ../player {
  attribute_of, center_of, is_at, melody, number_in, on_table, open_round, points_in,
  try_open_round,
}
import ../rules/model { AnySetting, crowded_scribble, pitches_heard, round_from }
import ../rules/round { Round }
import ../rules/scale { Pitch }

with test_tabs

// The seats are this many rings out from the innermost.
const seat_ring = (454.0 - 119.0) / 34.0

fn as_rgb(color: Str) -> Text {
  levels = codec.from_hex(color[1..]) else panic("that isn't a color")
  "rgb({levels.map(level => "{level}").join(", ")})"
}

// The leader is drawn last, on top, so a singer's number is how many threads follow theirs.
fn voice_of(singer: Int) -> Text {
  if singer == 0 { ".leader" } else { ".voice:has({" + .voice".repeat(singer)}.leader)" }
}

fn check_threads(tab: BrowserTab, round: Round) {
  (beats, delays) = (F64(round.setting.beats), round.setting.delays)
  line = attribute_of(tab, ".leader .thread", "d")
  expect tab.count(css(".voice")) == delays.size

  for singer, delay in delays {
    (voice, guest, laps) = (voice_of(singer), Guest.all[singer], F64(delay) / beats)
    expect number_in(attribute_of(tab, voice, "transform")).is_near(360.0 * laps, 1e-9)
    expect attribute_of(tab, "{voice} > .thread", "d") == line

    seat = points_in(attribute_of(tab, "g:has(> .head > .{guest.name})", "transform"))
    expect is_at(seat[0], on_table(laps, seat_ring))
  }

  notes = pitches_heard(round.melody.signs)
  for place, note in notes {
    expected = on_table(F64(place) / beats, F64(note else continue))
    bead = points_in(attribute_of(tab, ".bead[data-beat='{place + 1}']", "transform"))
    expect is_at(bead[0], expected)

    dot = ".leader > circle:nth-of-type({notes[..place + 1].count(it => it is not none)})"
    expect is_at(center_of(tab, dot), expected)

    has_neighbor = [-1, 1].any(side => notes[(place + side).floor_mod(notes.size)] is not none)
    expect points_in(line).any(point => is_at(point, expected)) == has_neighbor
  }
}

test "each of six threads is the leader's line, turned to start at its singer's seat" {
  tab = open_round(crowded_scribble())
  check_threads(tab, crowded_scribble())

  // Reading a style takes Chromium, which would be too slow for the generated tables below.
  for singer, guest in Guest.all {
    expect attribute_of(tab, voice_of(singer), "style") == "color: {as_rgb(guest.color)};"
  }
}

test "the threads, seats and beads are in their places at any table" (
  table: AnySetting,
  notes: List<Pitch?>,
) {
  round = table.round(notes, [])
  check_threads(try_open_round(round) else return, round)
}

test "every thread runs level and thick through a hold, and breaks at a rest" {
  tab = open_round(round_from([0, 3, 4], "hold do rest la la - do' mi"))
  expect melody(tab) == "hold do rest la la - do mi"
  expect is_at(points_in(attribute_of(tab, ".rest .sign", "transform"))[0], on_table(0.25, 6.5))

  for singer in 0..3 {
    line = points_in(attribute_of(tab, "{voice_of(singer)} > .thread", "d"))
    held = points_in(attribute_of(tab, "{voice_of(singer)} > .held", "d"))
    expect held.size == 37 and held.all(point => line.has(point))
    for index, point in held { expect is_at(point, on_table(F64(252 + index) / 288.0, 2.0)) }

    // Nothing is drawn between beats 2 and 4, and only a note's start has a dot.
    expect not line.any(((x, y)) => x > y.abs() + 1.0)
    expect tab.count(css("{voice_of(singer)} > circle")) == 5
  }
}

test "a hold's bead isn't round, as the guide's marks on its spoke are" {
  tab = open_round(round_from([0, 4], "hold do do do do do do do"))
  tab.click("Next beat")
  expect tab.count(css(".guide circle")) > 0 and tab.count(css(".hold circle")) == 0
  expect points_in(attribute_of(tab, ".hold path", "d")).size == 4
}

test "the rings' names are drawn over every thread, each on a halo" {
  tab = open_round(crowded_scribble())
  names = tab.texts(css(".leader ~ g:has(> .halo) + g > .ring-name"))
  expect names.join(" ") == "la ti do re mi fa sol la" and tab.count(css(".halo")) == 8
  expect tab.count(css(".ring-names ~ .voice")) == 0
}
