// A guest's move, as another tab at the table sees it.
import test_tabs { css, open_tab, role }
import ../codes
import ../player {
  Ears, draw_and_hold, guests, lay_table, melody, move_guest, pins, press_on, remove_this_table,
  verdict,
}
import ../sound/speakers { Speakers }

with test_tabs, Speakers = Ears {}

test "a second tab shows a move, and can undo it in both" {
  first = open_tab("/")
  lay_table(first, pin_count: 0)
  second = open_tab("/")
  press_on(first, 1, "1")
  press_on(first, 2, "2")
  move_guest(first, "Frog", 2)
  for tab in [first, second] {
    expect verdict(tab) == "6 notes to draw, 1 knot to untie" and guests(tab) == ["You", "Frog +1"]
  }

  second.click("Undo")
  for tab in [first, second] {
    expect melody(tab) == "do re - - - - - -" and guests(tab) == ["You", "Frog +4"]
  }

  second.click("Undo")
  expect melody(first) == "do - - - - - - -"
}

test "another tab's move stops the singing here, and leaves a hushed guest and a stroke alone" {
  (here, there) = (open_tab("/#{codes.tea_for_two}"), open_tab("/"))
  for label in ["Frog +4", "Sing it"] { here.click(label) }
  draw_and_hold(here, 7, [5, 5])
  move_guest(there, "Frog", 4)
  expect here.is_visible("Sing it")
  expect here.texts(css(".guest-list [aria-pressed=false]")) == ["Frog +3"]
  here.pointer_up()
  for tab in [here, there] {
    expect melody(tab) == "do re mi do mi fa la la" and pins(tab) == [1, 3]
    expect guests(tab) == ["You", "Frog +3"]
  }
}

test "an open list of seats follows when another tab moves the neighbor" {
  (here, there) = (open_tab("/#{codes.long_trio}"), open_tab("/"))
  here.click("Frog comes in on")
  move_guest(there, "Fox", 6)
  expect here.texts(role(:option)) == ["Beat 2", "Beat 3", "Beat 4", "Beat 5"]
  here.click(role(:option, "Beat 3"))
  for tab in [here, there] { expect guests(tab) == ["You", "Frog +2", "Fox +5"] }
}

test "a new table with a removed one's name isn't taken for a move that can be undone" {
  left_behind = open_tab("/")
  lay_table(left_behind, pin_count: 0, toggled: each([], ["Beat 7", "Beat 8"]))
  press_on(left_behind, 1, "1")
  left_behind.click("Frog comes in on")

  other = open_tab("/")
  remove_this_table(other)
  lay_table(other, pin_count: 0, toggled: ["Beat 5", "Beat 3"])
  expect guests(left_behind) == ["You", "Frog +2"] and left_behind.is_disabled("Undo")

  move_guest(other, "Frog", 6)
  expect guests(left_behind) == ["You", "Frog +5"] and left_behind.is_enabled("Undo")
}
