import test_tabs { BrowserTab, css, open_tab, role, wait }
import ../codes
import ../player {
  Ears, draw_and_hold, guests, knots, melody, move_guest, open_on_a_phone, pins, press_on, saves_of,
  solve_by_hints, verdict,
}
import ../rules/tables
import ../sound/speakers { Speakers }

with test_tabs, Speakers = Ears {}

fn offered(tab: BrowserTab, guest: Str) -> Text {
  tab.click("{guest} comes in on")
  beats = tab.texts(role(:option)).join(" ").replace("Beat ", "")
  tab.press("escape")
  beats
}

// Who was sent a note on each beat that has been played.
fn voices_by_beat() -> List<List<Guest>> {
  Speakers.play.calls.map(call => call.args.cues.map(cue => cue.tone.guest))
}

test "Frog can come in sooner, and the threads, the singing, the sheet and the link follow" {
  tab = open_tab("/#{codes.frere_jacques}")
  tab.set_frame_rate(1)
  move_guest(tab, "Frog", 5)
  expect guests(tab) == ["You", "Frog +4"] and verdict(tab) == "It's a round!"
  expect tab.attribute(css(".voice:not(.leader)"), "transform") == "rotate(90)"
  expect tab.attribute(css("g:has(> .head > .frog)"), "transform") == "translate(454.0 -0.0)"
  expect tab.texts(css("h2")) == ["A Friend's Round"] and tab.count(css(".place-card")) == 11

  tab.click("Sing it")
  wait(30s)
  expect voices_by_beat().size == 52 and voices_by_beat().find_where(it => it.has(:frog)) == 4

  tab.click("Share")
  expect tab.texts(css(".entry[data-beat='5']")) == ["2"]
  expect tab.value("Link").ends_with("#32-major-0.4-168-4-01200120234t234t")
}

test "a move stops the singing, is one step to undo, and starts the singing if it makes a round" {
  tab = open_tab("/#{codes.frere_jacques}")
  tab.click("Sing it")
  move_guest(tab, "Frog", 7)
  tied: List<Text> = [
    "Second clashes: beat 2 (re) against beat 8 (do)",
    "Second clashes: beat 10 (fa) against beat 16 (sol)",
  ]
  expect tab.is_visible("Sing it") and knots(tab) == tied

  for label in ["Sing it", "Undo"] { tab.click(label) }
  expect guests(tab) == ["You", "Frog +8"] and knots(tab).is_empty()
  expect tab.is_visible("Sing it") and tab.is_disabled("Undo")
  for label in ["Sing it", "Redo"] { tab.click(label) }
  expect tab.is_visible("Sing it") and knots(tab) == tied

  // It starts from the top even if they were in mid-song.
  if each(false, true) { tab.click("Sing it") }
  wait(1200ms)
  sung = Speakers.play.calls.size
  move_guest(tab, "Frog", 13)
  wait(1200ms)
  expect verdict(tab) == "It's a round!" and tab.is_visible("Stop")
  expect Speakers.play.calls[sung..].map(call => call.args.cues[0].tone.syllable) == [:do, :re, :mi]
}

test "a move from one round to another stops the singing, but undoing a note doesn't" {
  tab = open_tab("/#{codes.frere_jacques}")
  tab.click("Sing it")
  press_on(tab, 1, "2")
  tab.click("Undo")
  expect tab.is_visible("Stop")
  move_guest(tab, "Frog", 5)
  expect tab.is_visible("Sing it")
}

test "choosing the seat that a guest already has does nothing" {
  tab = open_tab("/#{codes.frere_jacques}")
  tab.click("Sing it")
  move_guest(tab, "Frog", 9)
  expect tab.is_visible("Stop") and tab.is_disabled("Undo") and Speakers.hush.calls.is_empty()
}

test "a move that ties knots keeps the melody and pins through a reload, and hints untie them" {
  tab = open_tab("/#{codes.tea_with_a_rest}")
  move_guest(tab, "Frog", 3)
  for _ in 0..2 {
    expect melody(tab) == "rest re mi do mi fa sol sol" and pins(tab) == [3, 6]
    expect knots(tab) == [
      "Second clashes: beat 2 (re) against beat 4 (do)",
      "Second clashes: beat 6 (fa) against beat 8 (sol)",
    ]
    tab.reload()
  }

  solve_by_hints(tab)
  expect verdict(tab) == "It's a round!" and guests(tab) == ["You", "Frog +2"]
}

test "guests are offered the beats between their neighbors, and stay hushed as they move" {
  tab = open_tab("/#{codes.long_trio}")
  expect offered(tab, "Frog") == "2 3 4 5 6 7 8" and offered(tab, "Fox") == "6 7 8 9 10 11 12"
  expect tab.texts(css(".seat-pickers button")) == ["Beat 5", "Beat 9"]
  tab.click("Fox +8")
  move_guest(tab, "Fox", 7)
  expect verdict(tab) == "It's a round!" and offered(tab, "Frog") == "2 3 4 5 6"
  expect tab.texts(css(".guest-list [aria-pressed=false]")) == ["Fox +6"]
  tab.click("Undo")
  expect tab.texts(css(".guest-list [aria-pressed=false]")) == ["Fox +8"]
}

test "a move can change the sheet's time signature" {
  tab = open_tab("/#major-0.3-168-4-0t2t42")
  tab.click("Share")
  expect tab.texts(css(".time")) == ["3", "4"]
  tab.click("Close")
  move_guest(tab, "Frog", 3)
  expect verdict(tab) == "It's a round!"
  tab.click("Share")
  expect tab.texts(css(".time")) == ["4", "4"] and tab.count(css(".bar-line")) == 1
  expect tab.count(css("[data-beat='4'] > .bar-line")) == 1
}

test "the guide follows a move" {
  tab = open_tab("/#{codes.tea_for_two}")
  press_on(tab, 2, "delete")

  // Beat 2 is sung against fa at first, and then against do and sol.
  expect tab.count(css(".guide circle")) == 3 and tab.count(css(".guide [data-pitch='3']")) == 1
  move_guest(tab, "Frog", 3)
  expect tab.count(css(".guide circle")) == 3 and tab.count(css(".guide [data-pitch='3']")) == 0
}

test "a pin that would clash with another comes out, and one Undo puts everything back" {
  tab = open_tab("/#{codes.tea_for_two}")
  saved = saves_of(tab)
  move_guest(tab, "Frog", 4)
  expect melody(tab) == "do re mi do mi fa sol sol" and pins(tab) == [1, 3]
  expect tab.has_text(css("#pin-notice"), "so the pin on beat 6 came out")
  tab.click("Undo")
  expect pins(tab) == [1, 3, 6] and saves_of(tab) == saved

  tab.click("Redo")
  tab.reload()
  expect melody(tab) == "do re mi do mi fa sol sol" and pins(tab) == [1, 3]
  solve_by_hints(tab)
  expect verdict(tab) == "It's a round!" and guests(tab) == ["You", "Frog +3"]
}

test "a seat with no round at all is refused, and the page says why" {
  tab = open_tab("/#{codes.thirds_on_six_beats}")
  tab.click("Sing it")
  move_guest(tab, "Frog", 3)
  expect tab.is_visible("No round was found with Frog on beat 3, so nobody has moved.")
  expect guests(tab) == ["You", "Frog +3"] and tab.texts(css(".seat-pickers button")) == ["Beat 4"]
  expect tab.is_visible("Stop") and tab.is_disabled("Undo")
}

test "by keyboard, a guest goes straight to the chosen seat, past one that would cost a pin" {
  tab = open_tab("/#{codes.tea_for_two}")
  tab.focus("Frog comes in on")
  for key in ["enter", "up", "up", "enter"] { tab.press(key) }
  expect guests(tab) == ["You", "Frog +2"] and pins(tab) == [1, 3, 6]
  expect tab.is_focused("Frog comes in on")
  tab.press("ctrl+z")
  expect guests(tab) == ["You", "Frog +4"] and tab.is_disabled("Undo")
}

test "after a move, S, T, R and H do their jobs, and Enter still opens the list" {
  tab = open_tab("/#{codes.tea_with_a_rest}")
  for _ in 0..4 { tab.press_in(css("#board"), "right") }
  if each(true, false) {
    move_guest(tab, "Frog", 3)
  } else {
    tab.focus("Frog comes in on")
    for key in ["enter", "up", "up", "enter"] { tab.press(key) }
  }

  for (key, button, beat_four, said) in [
    ("s", "Stop", "do", "2 knots to untie"),
    ("s", "Sing it", "do", "2 knots to untie"),
    ("t", "Sing it", "hold", "3 knots to untie"),
    ("r", "Sing it", "rest", "1 knot to untie"),
  ] {
    tab.press(key)
    expect tab.count(role(:option)) == 0 and tab.is_visible(button)
    expect melody(tab) == "rest re mi {beat_four} mi fa sol sol" and verdict(tab) == said
  }

  tab.press("h")
  expect tab.count(role(:option)) == 0 and verdict(tab) == "It's a round!"
  tab.press("enter")
  expect tab.count(role(:option)) == 7
}

test "a guest can be moved by touch, to the last of 24 beats on a phone" {
  set_time_limit(120s)
  tab = open_on_a_phone("/#major-0.1.2.3.4.5-168-4-{"0".repeat(24)}", height: 640)
  tab.tap("Bear comes in on")
  tab.tap(role(:option, "Beat 24"))
  expect guests(tab)[5] == "Bear +23" and not tab.overflows_horizontally(css("html"))
}

test "a move in mid-stroke keeps what has been drawn, as a step of its own" {
  tab = open_tab("/#{codes.tea_for_two}")
  draw_and_hold(tab, 7, [5, 5])
  tab.focus("Frog comes in on")
  for key in ["enter", "home", "enter"] { tab.press(key) }
  tab.pointer_up()
  expect melody(tab) == "do re mi do mi fa la la" and guests(tab) == ["You", "Frog +1"]
  tab.click("Undo")
  expect melody(tab) == "do re mi do mi fa la la" and guests(tab) == ["You", "Frog +4"]
}

test "none of the ten tables offers to move a guest" {
  tab = open_tab("/#{codes.tea_for_two}")
  expect tab.is_visible("Move a guest")
  for table in tables.all {
    tab.click(table.name)
    expect not tab.is_visible("Move a guest") and tab.count(css(".seat-pickers")) == 0
  }
}
