import test_tabs { css, open_tab, wait }
import ../player { Ears, draw, verdict }
import ../rules/guests { Guest }
import ../sound/voice { Tone }

with test_tabs, Speakers = Ears {}

// The semitones that a guest has been asked to sing, with a dash for each beat of silence.
fn heard(guest: Guest) -> Text {
  notes = Speakers.play.calls.map(call => {
    cue = call.args.cues.first_where(cue => cue.tone.guest == guest) else return "-"
    "{cue.tone.semitones}"
  })

  notes.join("")
}

test "the guest sings just what the leader sang, four beats later, and then it's over" {
  tab = open_tab("/")
  tab.set_frame_rate(4)
  tab.click("Sing it")
  wait(15s)
  expect heard(:cat) == "0-4--5--0-4--5--0-4--5------"
  expect heard(:frog) == "----0-4--5--0-4--5--0-4--5--"
  expect tab.is_visible("Sing it")
}

// Six voices at uneven seats, on a tune in which no two notes are alike. Nothing clashes here.
const six_voices = "/#major-0.1.3.4.6.7--7-a2451376"
const six_delays = [0, 1, 3, 4, 6, 7]

test "each of six voices sings the whole melody three times, from their own entry" {
  tab = open_tab(six_voices)
  tab.set_frame_rate(2)
  tab.click("Sing it")
  wait(17s)
  lap = ["0", "4", "7", "9", "2", "5", "12", "11"].join("")
  for singer, delay in six_delays {
    expect heard(Guest.all[singer]) == "-".repeat(delay) + lap.repeat(3) + "-".repeat(7 - delay)
  }

  expect tab.is_visible("Sing it")
}

test "hushing a later guest silences just them, and they come back where they'd have been" {
  tab = open_tab(six_voices)
  tab.set_frame_rate(2)
  tab.click("Rabbit +4")
  tab.click("Sing it")
  wait(3200ms)
  tab.click("Rabbit +4")
  wait(1s)
  expect Guest.all.map(heard)
    == ["04792512110", "-0479251211", "---047925", "-------92", "------047", "-------04"]
}

test "each of six singers shows their own syllable, and has a light on their own thread" {
  tab = open_tab(six_voices)
  tab.set_frame_rate(10)
  tab.click("Sing it")

  // A frame falls right on the eighth beat, when each light is on its note's ring.
  wait(3700ms)
  expect tab.texts(css(".syllable")) == ["ti", "do", "re", "la", "mi", "do"]
  for singer, ring in [6, 7, 1, 5, 2, 0] {
    light = css(".hand circle:nth-of-type({singer + 1})")
    expect tab.attribute(light, "cy") == "{-119 - 34 * ring}"
    expect tab.attribute(light, "fill") == "{Guest.all[singer].color}"
  }
}

test "among six singers, just those who clash wince" {
  tab = open_tab("/#major-0.1.3.4.6.7-1-7-a0000000")

  // On the eighth beat the rabbit reaches this mi, and the owl this fa.
  for key in ["right", "right", "4", "right", "right", "3"] { tab.press_in(css("#board"), key) }
  tab.click("Sing it")
  wait(3900ms)
  wincing = Guest.all.filter(guest => tab.count(css(".{guest.name}[data-mood=wincing]")) == 1)
  expect wincing == [:rabbit, :owl]
}

test "Stop silences the singers, and they start again from the top" {
  tab = open_tab("/")
  tab.click("Sing it")
  wait(1200ms)
  tab.click("Stop")
  wait(5s)
  expect heard(:cat) == "0-4" and Speakers.hush.calls.size == 1
  tab.click("Sing it")
  expect heard(:cat) == "0-40"
}

test "the tempo can change while they sing" {
  tab = open_tab("/")
  tab.click("Sing it")
  tab.type("Tempo", "60")
  wait(2s)
  expect Speakers.play.calls.map(call => call.args.length) == [500ms, 1s, 1s]

  // Each beat is still sent as far ahead, so it starts just as the one before it ends.
  expect Speakers.play.calls.map(call => call.args.wait) == [200ms, 200ms, 200ms]
}

test "a note that's drawn ahead of the singers is sung when they reach it" {
  tab = open_tab("/")
  tab.click("Sing it")
  draw(tab, 4, [4])
  wait(1700ms)
  expect heard(:cat) == "0-47"
}

test "the faces sing what's heard, and wince only once both voices of a clash are in" {
  set_time_limit(120s)
  tab = open_tab("/")
  draw(tab, 5, [1])
  tab.click("Sing it")
  wait(450ms)
  expect tab.texts(css(".syllable")) == ["do"] and tab.count(css("[data-mood=wincing]")) == 0
  wait(2s)
  expect tab.texts(css(".syllable")) == ["re", "do"] and tab.count(css("[data-mood=wincing]")) == 2

  // The hand is halfway from beat 5 to beat 6.
  turn = (tab.attribute(css(".hand"), "transform") else "").replace("rotate(", "").replace(")", "")
  expect turn.to_float() is some(degrees) and degrees.is_near(202.5, 4.0)
}

test "a hushed guest isn't heard, but their knots still count" {
  tab = open_tab("/")
  draw(tab, 5, [1])
  tab.click("Frog +4")
  tab.click("Sing it")
  wait(4s)
  expect heard(:frog).replace("-", "") == "" and heard(:cat).contains("0-4-25")
  expect verdict(tab) == "4 notes to draw, 1 knot to untie"
}

test "each note is tried out as it's drawn, and nothing sounds before that" {
  tab = open_tab("/")
  expect heard(:cat) == ""
  for key in ["left", "5", "up"] { tab.press_in(css("#board"), key) }
  expect heard(:cat) == "79"
}

test "a low scale is sung below middle C, by a guest who's heard from their own side" {
  tab = open_tab("/#minor-0.1-168-4-a242")
  tab.click("Sing it")
  wait(700ms)
  [leader, guest] = Speakers.play.calls[1].args.cues else panic("two should be singing")
  expect leader.tone == Tone { guest: :cat, syllable: :do, semitones: 0 } and leader.pan == 0.0
  expect guest.tone == Tone { guest: :frog, syllable: :la, semitones: -3 } and guest.pan > 0.5
}

test "each voice's light rides on its own thread" {
  tab = open_tab("/#major-0.2-168-4-a0224422")
  tab.click("Sing it")
  wait(1450ms)

  // The leader is between two notes of mi, and the guest is between two of do.
  expect tab.attribute(css(".hand circle:first-of-type"), "cy") == "-187"
  expect tab.attribute(css(".hand circle:last-of-type"), "cy") == "-119"
}

// Each sound that a guest makes, as its first step, its syllable and how many beats it lasts.
fn sounds_of(guest: Guest) -> List<(Int, Text, Int)> {
  var sounds = List<(Int, Text, Int)>()
  for step, call in Speakers.play.calls {
    cue = call.args.cues.first_where(cue => cue.tone.guest == guest) else continue
    if cue.is_held {
      sounds[sounds.size - 1].2 += 1
    } else {
      sounds.push((step, cue.tone.syllable.name, 1))
    }
  }

  sounds
}

// The leader's sounds in a whole performance, which the guest has to make too.
fn perform(tune: Str, delay: Int) -> List<(Int, Text, Int)> {
  tab = open_tab("/#major-0.{delay}-168-4-{tune}")
  tab.set_frame_rate(1)
  tab.click("Sing it")
  wait(30s)
  expect sounds_of(:frog) == sounds_of(:cat).map(sound => (sound.0 + delay, sound.1, sound.2))
  sounds_of(:cat)
}

test "in Frère Jacques each voice makes 42 sounds, and six last two beats" {
  sounds = perform("01200120234t234t", 8)
  expect sounds.size == 42
  long = sounds.filter(sound => sound.2 != 1)
  expect long.map(sound => sound.0) == [10, 14, 26, 30, 42, 46]
  expect long.all(sound => sound.1 == "sol" and sound.2 == 2)
}

test "if beat 1 is a hold, each voice starts its note on entering, and stops after three laps" {
  sounds = perform("t12230", 3)
  expect sounds.size == 16 and sounds.sum(sound => sound.2) == 18
  expect sounds.filter(sound => sound.1 == "do")
    == [(0, "do", 1), (5, "do", 2), (11, "do", 2), (17, "do", 1)]
}

test "a repeated note in an old link is still two sounds" {
  sounds = perform("a1c02d44", 4)
  expect sounds.size == 24 and sounds[6..8] == [(6, "sol", 1), (7, "sol", 1)]
}

test "a rest is silence, and a singer doesn't say a held syllable again" {
  tab = open_tab("/#major-0.4-168-4-atcr2d2t")
  tab.click("Sing it")
  for (syllables, held) in [(1, 0), (1, 1), (1, 0), (0, 0)] {
    wait(500ms)
    expect (tab.count(css(".syllable")), tab.count(css(".syllable.holding"))) == (syllables, held)
  }

  expect heard(:cat) == "004-4"
}
