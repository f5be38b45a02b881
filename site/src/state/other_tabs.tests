import test_tabs { BrowserTab, css, open_tab }
import ../codes
import ../player { added_cards, lay_table, melody, press_on, remove_this_table, setting_shown }

with test_tabs

test "a tab that's singing at a removed table follows when a smaller one takes its place" {
  left_behind = open_tab("/")
  lay_table(left_behind, beats: 11)
  for label in ["Hint", "Previous beat", "Previous beat", "Sing it"] { left_behind.click(label) }

  other = open_tab("/")
  remove_this_table(other)
  lay_table(other, beats: 6)
  expect melody(left_behind) == melody(other) and setting_shown(left_behind) == setting_shown(other)
  expect left_behind.is_visible("Sing it") and left_behind.is_disabled("Undo")
}

// The first tab has changed a friend's round, and the second has then removed its table.
fn tabs_after_a_removal() -> (BrowserTab, BrowserTab) {
  first = open_tab("/#{codes.duet}")
  press_on(first, 2, "3")
  second = open_tab("/")
  remove_this_table(second)
  expect melody(first) == "do mi mi do" and first.count(css(".place-card")) == 10
  (first, second)
}

test "a change in a tab that was left at a removed table brings the table back" {
  (first, second) = tabs_after_a_removal()
  press_on(first, 4, "3")
  expect added_cards(second) == ["A Friend's Round, solved"]
  second.click("A Friend's Round, solved")
  expect melody(second) == "do mi mi mi"
}

test "when the same link lays a removed table again, a tab that was left there can undo that" {
  (first, second) = tabs_after_a_removal()
  second.visit("/#{codes.duet}")
  expect melody(first) == "do do mi do" and first.is_enabled("Undo")
  first.click("Undo")
  for tab in [first, second] { expect melody(tab) == "do mi mi do" }
}
