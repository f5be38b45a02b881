import test_tabs { css, open_tab, role, wait }
import ../codes
import ../player {
  Ears, draw_and_hold, guests, melody, move_guest, open_on_a_phone, pins, point_at, press_on,
  verdict,
}
import ../sound/speakers { Speakers }

with test_tabs, Speakers = Ears {}

const beat_six_came_out = "No round was found for these seats with every pin, so the pin on beat 6 came out. Undo takes back the move."

test "the notice about a pin goes at once with Undo, and with a hint" {
  tab = open_tab("/#{codes.tea_for_two}")
  for label in ["Undo", "Hint"] {
    move_guest(tab, "Frog", 4)
    expect tab.is_visible(beat_six_came_out)
    tab.click(label)
    expect not tab.is_visible(beat_six_came_out)
    expect pins(tab).has(6) == (label == "Undo")
  }
}

test "the notice names each pin that came out" {
  tab = open_tab("/#major-0.4-168-4-abcacdee")
  move_guest(tab, "Frog", 2)
  expect tab.is_visible(
    "No round was found for these seats with every pin, so the pins on beats 2, 6 came out. Undo takes back the move."
  )
}

test "the notice about a pin doesn't follow to another table that looks just the same" {
  tab = open_tab("/")
  for _ in 0..2 {
    tab.visit("/#{codes.tea_for_two}")
    move_guest(tab, "Frog", 4)
    expect tab.is_visible(beat_six_came_out)
  }

  for card in ["A Friend's Round, solved", "A Friend's Round 2, solved"] {
    tab.click(card)
    expect not tab.is_visible(beat_six_came_out)
  }
}

test "a reload ends the notice about a pin, and the dice then deal as many pins as are left" {
  tab = open_tab("/#{codes.tea_for_two}")
  move_guest(tab, "Frog", 4)
  tab.reload()
  expect pins(tab).size == 2 and not tab.is_visible(beat_six_came_out)
  tab.click("New required notes")
  expect verdict(tab) == "6 notes to draw" and pins(tab).size == 2
  expect guests(tab) == ["You", "Frog +3"]
}

test "on a phone, the notice about pins is in the window, and covers no list of seats" {
  set_time_limit(120s)
  tab = open_on_a_phone("/#major-0.5.8.13.16.21-168-3-abcefhgfcbcedcefebcedcba")
  tab.tap("Bear comes in on")
  tab.tap(role(:option, "Beat 24"))
  wait(1s)

  notice = tab.bounding_box(css("#pin-notice", showing: "came out"))
  expect 0.0 <= notice.y and notice.y + notice.height <= 740.0
  expect 0.0 <= notice.x and notice.x + notice.width <= 360.0
  lists = tab.bounding_boxes(css(".seat-pickers button"))
  expect lists.size == 5 and not lists.any(list => list.overlaps(notice))
}

test "the table stays under the pointer when a stroke ends the notice about a pin" {
  set_time_limit(120s)
  tab = open_tab("/#{codes.tea_for_two}")
  tab.resize(1000, 520)
  move_guest(tab, "Frog", 4)
  tab.scroll_by(css("#pin-notice"), 0.0, 1000.0)
  point_at(tab, 7, 6)
  before = tab.bounding_box(css("#board"))
  tab.pointer_down()
  wait(1s)
  expect not tab.is_visible(beat_six_came_out) and tab.bounding_box(css("#board")) == before
}

type Afterward =
  | key(Text)
  | button(Text)
  | stroke
  | another_move
  | another_link
  | hint_elsewhere
  | undo_and_redo

test "the notice about a pin lasts for just as long as the table is as the move left it" {
  set_time_limit(240s)
  afterward = each<Afterward>(
    :key("left"),
    :key("s"),
    :key("1"),
    :key("up"),
    :key("t"),
    :key("delete"),
    :button("Clear the table"),
    :button("New required notes"),
    :button("Tea for Two"),
    :stroke,
    :another_move,
    :another_link,
    :hint_elsewhere,
    :undo_and_redo,
  )
  tab = open_tab("/#{codes.tea_for_two}")
  press_on(tab, 4, "escape")
  move_guest(tab, "Frog", 4)
  left = (melody(tab), pins(tab), guests(tab))

  match afterward {
    :key(key) => tab.press_in(css("#board"), key)
    :button(label) => tab.click(label)
    :stroke => draw_and_hold(tab, 7, [5])
    :another_move => move_guest(tab, "Frog", 5)
    :another_link => tab.visit("/#{codes.duet}")
    :hint_elsewhere => open_tab("/").click("Hint")
    :undo_and_redo => for label in ["Undo", "Redo"] { tab.click(label) }
  }

  is_as_left = left == (melody(tab), pins(tab), guests(tab)) and afterward != :undo_and_redo
  expect tab.is_visible(beat_six_came_out) == is_as_left
}
