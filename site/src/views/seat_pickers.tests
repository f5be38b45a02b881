import test_tabs { BrowserTab, css, open_tab, role, wait }
import ../codes
import ../player {
  Ears, draw_and_hold, knots, lay_table, melody, move_guest, open_on_a_phone, point_at, press_on,
  remove_this_table, saves_of, solve_by_hints, verdict,
}
import ../rules/tables
import ../sound/speakers { Speakers }

with test_tabs, Speakers = Ears {}

fn guests(tab: BrowserTab) -> List<Text> { tab.texts(css(".guest-list button")) }

fn pins(tab: BrowserTab) -> List<Int> {
  List
    .filled_by(tab.count(css(".spoke")), place => place + 1)
    .filter(beat => tab.count(css(".required[data-beat='{beat}']")) == 1)
}

fn offered(tab: BrowserTab, guest: Str) -> Text {
  tab.click("{guest} comes in on")
  beats = tab.texts(role(:option)).join(" ").replace("Beat ", "")
  tab.press("escape")
  beats
}

// Who was sent a note on each beat that has been played.
fn voices_by_beat() -> List<List<Guest>> {
  Speakers.play.calls.map(call => call.args.cues.map(cue => cue.tone.guest))
}

test "Frog can come in sooner, and the threads, the singing, the sheet and the link follow" {
  tab = open_tab("/#{codes.frere_jacques}")
  tab.set_frame_rate(1)
  move_guest(tab, "Frog", 5)
  expect guests(tab) == ["You", "Frog +4"] and verdict(tab) == "It's a round!"
  expect tab.attribute(css(".voice:not(.leader)"), "transform") == "rotate(90)"
  expect tab.attribute(css("g:has(> .head > .frog)"), "transform") == "translate(454.0 -0.0)"
  expect tab.texts(css("h2")) == ["A Friend's Round"] and tab.count(css(".place-card")) == 11

  tab.click("Sing it")
  wait(30s)
  expect voices_by_beat().size == 52 and voices_by_beat().find_where(it => it.has(:frog)) == 4

  tab.click("Share")
  expect tab.texts(css(".entry[data-beat='5']")) == ["2"]
  expect tab.value("Link").ends_with("#32-major-0.4-168-4-01200120234t234t")
}

test "a move stops the singing, is one step to undo, and starts the singing if it makes a round" {
  tab = open_tab("/#{codes.frere_jacques}")
  tab.click("Sing it")
  move_guest(tab, "Frog", 7)
  tied: List<Text> = [
    "Second clashes: beat 2 (re) against beat 8 (do)",
    "Second clashes: beat 10 (fa) against beat 16 (sol)",
  ]
  expect tab.is_visible("Sing it") and knots(tab) == tied

  for label in ["Sing it", "Undo"] { tab.click(label) }
  expect guests(tab) == ["You", "Frog +8"] and knots(tab).is_empty()
  expect tab.is_visible("Sing it") and tab.is_disabled("Undo")
  for label in ["Sing it", "Redo"] { tab.click(label) }
  expect tab.is_visible("Sing it") and knots(tab) == tied

  // It starts from the top even if they were in mid-song.
  if each(false, true) { tab.click("Sing it") }
  wait(1200ms)
  sung = Speakers.play.calls.size
  move_guest(tab, "Frog", 13)
  wait(1200ms)
  expect verdict(tab) == "It's a round!" and tab.is_visible("Stop")
  expect Speakers.play.calls[sung..].map(call => call.args.cues[0].tone.syllable) == [:do, :re, :mi]
}

test "a move from one round to another stops the singing, but undoing a note doesn't" {
  tab = open_tab("/#{codes.frere_jacques}")
  tab.click("Sing it")
  press_on(tab, 1, "2")
  tab.click("Undo")
  expect tab.is_visible("Stop")
  move_guest(tab, "Frog", 5)
  expect tab.is_visible("Sing it")
}

test "choosing the seat that a guest already has does nothing" {
  tab = open_tab("/#{codes.frere_jacques}")
  tab.click("Sing it")
  move_guest(tab, "Frog", 9)
  expect tab.is_visible("Stop") and tab.is_disabled("Undo") and Speakers.hush.calls.is_empty()
}

test "a move that ties knots keeps the melody and pins through a reload, and hints untie them" {
  tab = open_tab("/#{codes.tea_with_a_rest}")
  move_guest(tab, "Frog", 3)
  for _ in 0..2 {
    expect melody(tab) == "rest re mi do mi fa sol sol" and pins(tab) == [3, 6]
    expect knots(tab) == [
      "Second clashes: beat 2 (re) against beat 4 (do)",
      "Second clashes: beat 6 (fa) against beat 8 (sol)",
    ]
    tab.reload()
  }

  solve_by_hints(tab)
  expect verdict(tab) == "It's a round!" and guests(tab) == ["You", "Frog +2"]
}

test "guests are offered the beats between their neighbors, and stay hushed as they move" {
  tab = open_tab("/#{codes.long_trio}")
  expect offered(tab, "Frog") == "2 3 4 5 6 7 8" and offered(tab, "Fox") == "6 7 8 9 10 11 12"
  expect tab.texts(css(".seat-pickers button")) == ["Beat 5", "Beat 9"]
  tab.click("Fox +8")
  move_guest(tab, "Fox", 7)
  expect verdict(tab) == "It's a round!" and offered(tab, "Frog") == "2 3 4 5 6"
  expect tab.texts(css(".guest-list [aria-pressed=false]")) == ["Fox +6"]
  tab.click("Undo")
  expect tab.texts(css(".guest-list [aria-pressed=false]")) == ["Fox +8"]
}

test "a move can change the sheet's time signature" {
  tab = open_tab("/#major-0.3-168-4-0t2t42")
  tab.click("Share")
  expect tab.texts(css(".time")) == ["3", "4"]
  tab.click("Close")
  move_guest(tab, "Frog", 3)
  expect verdict(tab) == "It's a round!"
  tab.click("Share")
  expect tab.texts(css(".time")) == ["4", "4"] and tab.count(css(".bar-line")) == 1
  expect tab.count(css("[data-beat='4'] > .bar-line")) == 1
}

test "the guide follows a move" {
  tab = open_tab("/#{codes.tea_for_two}")
  press_on(tab, 2, "delete")

  // Beat 2 is sung against fa at first, and then against do and sol.
  expect tab.count(css(".guide circle")) == 3 and tab.count(css(".guide [data-pitch='3']")) == 1
  move_guest(tab, "Frog", 3)
  expect tab.count(css(".guide circle")) == 3 and tab.count(css(".guide [data-pitch='3']")) == 0
}

test "a pin that would clash with another comes out, and one Undo puts everything back" {
  tab = open_tab("/#{codes.tea_for_two}")
  saved = saves_of(tab)
  move_guest(tab, "Frog", 4)
  expect melody(tab) == "do re mi do mi fa sol sol" and pins(tab) == [1, 3]
  expect tab.has_text(css("#pin-notice"), "so the pin on beat 6 came out")
  tab.click("Undo")
  expect pins(tab) == [1, 3, 6] and saves_of(tab) == saved

  tab.click("Redo")
  tab.reload()
  expect melody(tab) == "do re mi do mi fa sol sol" and pins(tab) == [1, 3]
  solve_by_hints(tab)
  expect verdict(tab) == "It's a round!" and guests(tab) == ["You", "Frog +3"]
}

test "a seat with no round at all is refused, and the page says why" {
  tab = open_tab("/#{codes.thirds_on_six_beats}")
  tab.click("Sing it")
  move_guest(tab, "Frog", 3)
  expect tab.is_visible("No round was found with Frog on beat 3, so nobody has moved.")
  expect guests(tab) == ["You", "Frog +3"] and tab.texts(css(".seat-pickers button")) == ["Beat 4"]
  expect tab.is_visible("Stop") and tab.is_disabled("Undo")
}

test "by keyboard, a guest goes straight to the chosen seat, past one that would cost a pin" {
  tab = open_tab("/#{codes.tea_for_two}")
  tab.focus("Frog comes in on")
  for key in ["enter", "up", "up", "enter"] { tab.press(key) }
  expect guests(tab) == ["You", "Frog +2"] and pins(tab) == [1, 3, 6]
  expect tab.is_focused("Frog comes in on")
  tab.press("ctrl+z")
  expect guests(tab) == ["You", "Frog +4"] and tab.is_disabled("Undo")
}

test "after a move, S, T, R and H do their jobs, and Enter still opens the list" {
  tab = open_tab("/#{codes.tea_with_a_rest}")
  for _ in 0..4 { tab.press_in(css("#board"), "right") }
  if each(true, false) {
    move_guest(tab, "Frog", 3)
  } else {
    tab.focus("Frog comes in on")
    for key in ["enter", "up", "up", "enter"] { tab.press(key) }
  }

  for (key, button, beat_four, said) in [
    ("s", "Stop", "do", "2 knots to untie"),
    ("s", "Sing it", "do", "2 knots to untie"),
    ("t", "Sing it", "hold", "3 knots to untie"),
    ("r", "Sing it", "rest", "1 knot to untie"),
  ] {
    tab.press(key)
    expect tab.count(role(:option)) == 0 and tab.is_visible(button)
    expect melody(tab) == "rest re mi {beat_four} mi fa sol sol" and verdict(tab) == said
  }

  tab.press("h")
  expect tab.count(role(:option)) == 0 and verdict(tab) == "It's a round!"
  tab.press("enter")
  expect tab.count(role(:option)) == 7
}

test "a guest can be moved by touch, to the last of 24 beats on a phone" {
  set_time_limit(120s)
  tab = open_on_a_phone("/#major-0.1.2.3.4.5-168-4-{"0".repeat(24)}", height: 640)
  tab.tap("Bear comes in on")
  tab.tap(role(:option, "Beat 24"))
  expect guests(tab)[5] == "Bear +23" and not tab.overflows_horizontally(css("html"))
}

test "a move in mid-stroke keeps what has been drawn, as a step of its own" {
  tab = open_tab("/#{codes.tea_for_two}")
  draw_and_hold(tab, 7, [5, 5])
  tab.focus("Frog comes in on")
  for key in ["enter", "home", "enter"] { tab.press(key) }
  tab.pointer_up()
  expect melody(tab) == "do re mi do mi fa la la" and guests(tab) == ["You", "Frog +1"]
  tab.click("Undo")
  expect melody(tab) == "do re mi do mi fa la la" and guests(tab) == ["You", "Frog +4"]
}

test "none of the ten tables offers to move a guest" {
  tab = open_tab("/#{codes.tea_for_two}")
  expect tab.is_visible("Move a guest")
  for table in tables.all {
    tab.click(table.name)
    expect not tab.is_visible("Move a guest") and tab.count(css(".seat-pickers")) == 0
  }
}

test "How to play says how to move a guest" {
  tab = open_tab("/")
  tab.click("How to play")
  expect tab.has_text(css("dialog"), "press the guest's beat beside “Move a guest”")
}

test "a second tab shows a move, and can undo it in both" {
  first = open_tab("/")
  lay_table(first, pins: 0)
  second = open_tab("/")
  press_on(first, 1, "1")
  press_on(first, 2, "2")
  move_guest(first, "Frog", 2)
  for tab in [first, second] {
    expect verdict(tab) == "6 notes to draw, 1 knot to untie" and guests(tab) == ["You", "Frog +1"]
  }

  second.click("Undo")
  for tab in [first, second] {
    expect melody(tab) == "do re - - - - - -" and guests(tab) == ["You", "Frog +4"]
  }

  second.click("Undo")
  expect melody(first) == "do - - - - - - -"
}

test "another tab's move stops the singing here, and leaves a hushed guest and a stroke alone" {
  (here, there) = (open_tab("/#{codes.tea_for_two}"), open_tab("/"))
  for label in ["Frog +4", "Sing it"] { here.click(label) }
  draw_and_hold(here, 7, [5, 5])
  move_guest(there, "Frog", 4)
  expect here.is_visible("Sing it")
  expect here.texts(css(".guest-list [aria-pressed=false]")) == ["Frog +3"]
  here.pointer_up()
  for tab in [here, there] {
    expect melody(tab) == "do re mi do mi fa la la" and pins(tab) == [1, 3]
    expect guests(tab) == ["You", "Frog +3"]
  }
}

test "an open list of seats follows when another tab moves the neighbor" {
  (here, there) = (open_tab("/#{codes.long_trio}"), open_tab("/"))
  here.click("Frog comes in on")
  move_guest(there, "Fox", 6)
  expect here.texts(role(:option)) == ["Beat 2", "Beat 3", "Beat 4", "Beat 5"]
  here.click(role(:option, "Beat 3"))
  for tab in [here, there] { expect guests(tab) == ["You", "Frog +2", "Fox +5"] }
}

test "a new table with a removed one's name isn't taken for a move that can be undone" {
  left_behind = open_tab("/")
  lay_table(left_behind, pins: 0, toggled: each([], ["Beat 7", "Beat 8"]))
  press_on(left_behind, 1, "1")
  left_behind.click("Frog comes in on")

  other = open_tab("/")
  remove_this_table(other)
  lay_table(other, pins: 0, toggled: ["Beat 5", "Beat 3"])
  expect guests(left_behind) == ["You", "Frog +2"] and left_behind.is_disabled("Undo")

  move_guest(other, "Frog", 6)
  expect guests(left_behind) == ["You", "Frog +5"] and left_behind.is_enabled("Undo")
}

test "hints give no rests that were only needed at a seat that the guest has left" {
  tab = open_tab("/#{codes.small_leaps}")
  tab.click("Clear the table")
  move_guest(tab, "Fox", 5)
  if each(false, true) { tab.reload() }
  move_guest(tab, "Fox", 6)
  solve_by_hints(tab)
  expect verdict(tab) == "It's a round!" and pins(tab) == [1, 3, 7]
  expect not melody(tab).contains("rest")
}

const beat_six_came_out = "No round was found for these seats with every pin, so the pin on beat 6 came out. Undo takes back the move."

test "the notice about a pin goes at once with Undo, and with a hint" {
  tab = open_tab("/#{codes.tea_for_two}")
  for label in ["Undo", "Hint"] {
    move_guest(tab, "Frog", 4)
    expect tab.is_visible(beat_six_came_out)
    tab.click(label)
    expect not tab.is_visible(beat_six_came_out)
    expect pins(tab).has(6) == (label == "Undo")
  }
}

test "on a phone, the notice about pins is in the window, and covers no list of seats" {
  set_time_limit(120s)
  tab = open_on_a_phone("/#major-0.5.8.13.16.21-168-3-abcefhgfcbcedcefebcedcba")
  tab.tap("Bear comes in on")
  tab.tap(role(:option, "Beat 24"))
  wait(1s)

  notice = tab.bounding_box(css("#pin-notice", showing: "came out"))
  expect 0.0 <= notice.y and notice.y + notice.height <= 740.0
  expect 0.0 <= notice.x and notice.x + notice.width <= 360.0
  lists = tab.bounding_boxes(css(".seat-pickers button"))
  expect lists.size == 5 and not lists.any(list => list.overlaps(notice))
}

test "the table stays under the pointer when a stroke ends the notice about a pin" {
  set_time_limit(120s)
  tab = open_tab("/#{codes.tea_for_two}")
  tab.resize(1000, 520)
  move_guest(tab, "Frog", 4)
  tab.scroll_by(css("#pin-notice"), 0.0, 1000.0)
  point_at(tab, 7, 6)
  before = tab.bounding_box(css("#board"))
  tab.pointer_down()
  wait(1s)
  expect not tab.is_visible(beat_six_came_out) and tab.bounding_box(css("#board")) == before
}

test "where every round needs rests, the dice say so and change nothing, and hints find one" {
  tab = open_tab("/#{codes.thirds_on_ten_beats}")
  move_guest(tab, "Frog", 3)
  (shown, saved) = (melody(tab), saves_of(tab))
  tab.click("New required notes")
  expect tab.is_visible(
    "No new round without rests was found for this table, so nothing has changed."
  )
  expect melody(tab) == shown and saves_of(tab) == saved

  solve_by_hints(tab)
  expect verdict(tab) == "It's a round!" and melody(tab).contains("rest") and pins(tab) == [1]
}

type Afterward =
  | key(Text)
  | button(Text)
  | stroke
  | another_move
  | another_link
  | hint_elsewhere
  | undo_and_redo

test "the notice about a pin lasts for just as long as the table is as the move left it" {
  set_time_limit(240s)
  afterward = each<Afterward>(
    :key("left"),
    :key("s"),
    :key("1"),
    :key("up"),
    :key("t"),
    :key("delete"),
    :button("Clear the table"),
    :button("New required notes"),
    :button("Tea for Two"),
    :stroke,
    :another_move,
    :another_link,
    :hint_elsewhere,
    :undo_and_redo,
  )
  tab = open_tab("/#{codes.tea_for_two}")
  press_on(tab, 4, "escape")
  move_guest(tab, "Frog", 4)
  left = (melody(tab), pins(tab), guests(tab))

  match afterward {
    :key(key) => tab.press_in(css("#board"), key)
    :button(label) => tab.click(label)
    :stroke => draw_and_hold(tab, 7, [5])
    :another_move => move_guest(tab, "Frog", 5)
    :another_link => tab.visit("/#{codes.duet}")
    :hint_elsewhere => open_tab("/").click("Hint")
    :undo_and_redo => for label in ["Undo", "Redo"] { tab.click(label) }
  }

  is_as_left = left == (melody(tab), pins(tab), guests(tab)) and afterward != :undo_and_redo
  expect tab.is_visible(beat_six_came_out) == is_as_left
}

test "a reload ends the notice about a pin, and the dice then deal as many pins as are left" {
  tab = open_tab("/#{codes.tea_for_two}")
  move_guest(tab, "Frog", 4)
  tab.reload()
  expect pins(tab).size == 2 and not tab.is_visible(beat_six_came_out)
  tab.click("New required notes")
  expect verdict(tab) == "6 notes to draw" and pins(tab).size == 2
  expect guests(tab) == ["You", "Frog +3"]
}

test "the notice names each pin that came out" {
  tab = open_tab("/#major-0.4-168-4-abcacdee")
  move_guest(tab, "Frog", 2)
  expect tab.is_visible(
    "No round was found for these seats with every pin, so the pins on beats 2, 6 came out. Undo takes back the move."
  )
}

test "the notice about a pin doesn't follow to another table that looks just the same" {
  tab = open_tab("/")
  for _ in 0..2 {
    tab.visit("/#{codes.tea_for_two}")
    move_guest(tab, "Frog", 4)
    expect tab.is_visible(beat_six_came_out)
  }

  for card in ["A Friend's Round, solved", "A Friend's Round 2, solved"] {
    tab.click(card)
    expect not tab.is_visible(beat_six_came_out)
  }
}
