import test_tabs { open_tab, wait }
import ../player { draw }

type Ears {}

Ears is Speakers {
  fn play(self, _cues: List<Cue>, _length: Duration, _wait: Duration) {}
  fn hush(self) {}
}

with test_tabs, Speakers = Ears {}

// The semitones that a guest has been asked to sing, with a dash for each beat of silence.
fn heard(guest: Guest) -> Text {
  notes = Speakers.play.calls.map(call => {
    cue = call.args.cues.first_where(cue => cue.tone.guest == guest) else return "-"
    "{cue.tone.semitones}"
  })

  notes.join("")
}

test "the guest sings just what the leader sang, four beats later, and then it's over" {
  tab = open_tab("/")
  tab.set_frame_rate(4)
  tab.click("Sing it")
  wait(15s)
  expect heard(:cat) == "0-4--5--0-4--5--0-4--5------"
  expect heard(:frog) == "----0-4--5--0-4--5--0-4--5--"
  expect tab.is_visible("Sing it")
}

test "Stop silences the singers, and they start again from the top" {
  tab = open_tab("/")
  tab.click("Sing it")
  wait(1200ms)
  tab.click("Stop")
  wait(5s)
  expect heard(:cat) == "0-4" and Speakers.hush.calls.size == 1
  tab.click("Sing it")
  expect heard(:cat) == "0-40"
}

test "the tempo can change while they sing" {
  tab = open_tab("/")
  tab.click("Sing it")
  tab.type("Tempo", "60")
  wait(2s)
  expect Speakers.play.calls.map(call => call.args.length) == [500ms, 1s, 1s]
}

test "a note that's drawn ahead of the singers is sung when they reach it" {
  tab = open_tab("/")
  tab.click("Sing it")
  draw(tab, 4, [4])
  wait(1700ms)
  expect heard(:cat) == "0-47"
}
