import test_tabs { BrowserTab, css, open_tab }
import ../codes
import ../player {
  added_cards, lay_table, melody, press_on, remove_this_table, solve_by_hints, verdict,
}

with test_tabs

// The rings, the beats, the guests and the intervals, as the page shows them.
fn setting_shown(tab: BrowserTab) -> List<Text> {
  tab.texts(css(".ring-name, .beat-number, .guest-list button, .intervals tbody tr"))
}

test "new required notes, and the hints that solve them, keep the table's setting" {
  tab = open_tab("/")
  tab.click("A Winter Supper")
  (shown, pins) = (setting_shown(tab), melody(tab))
  tab.click("New required notes")
  expect setting_shown(tab) == shown and melody(tab) != pins
  new_pins = tab.texts(css(".bead.required"))
  expect new_pins.size == 4

  solve_by_hints(tab)
  expect setting_shown(tab) == shown and tab.texts(css(".bead.required")) == new_pins
  expect verdict(tab) == "It's a round!"
}

test "Undo can't bring another table's melody to one that has just been laid" {
  tab = open_tab("/")
  tab.click("Hint")
  if each(true, false) { lay_table(tab, beats: 6) } else { tab.visit("/#{codes.duet}") }
  expect tab.is_disabled("Undo")
  tab.click("Tea for Two")
  expect melody(tab) == "do re mi - - fa - -"
}

test "a second table of one's own leaves the first as it was" {
  tab = open_tab("/")
  lay_table(tab, beats: 6)
  tab.click("Hint")
  (shown, drawn) = (setting_shown(tab), melody(tab))
  lay_table(tab, beats: 11)
  expect tab.count(css(".spoke")) == 11
  tab.click("Your Own Table")
  tab.reload()
  expect setting_shown(tab) == shown and melody(tab) == drawn
}

test "a new table of one's own isn't marked as solved because the last one was" {
  tab = open_tab("/")
  lay_table(tab, beats: 6)
  solve_by_hints(tab)
  expect tab.count(css(".solved[aria-current=true]")) == 1
  lay_table(tab, beats: 11)
  expect tab.count(css(".solved[aria-current=true]")) == 0
}

test "only an added table can be removed, and only once the player has agreed" {
  tab = open_tab("/")
  expect not tab.is_visible("Remove this table")
  for beats in [6, 7, 11] { lay_table(tab, beats: beats) }
  for label in ["Remove this table", "Cancel", "Your Own Table 2", "Remove this table", "Remove"] {
    tab.click(label)
  }

  tab.reload()
  expect tab.texts(css("h2")) == ["Tea for Two"] and tab.count(css(".place-card")) == 12
  for (label, beats) in [("Your Own Table", 6), ("Your Own Table 3", 11)] {
    tab.click(label)
    expect tab.count(css(".spoke")) == beats
  }
}

test "a tab that's singing at a removed table follows when a smaller one takes its place" {
  left_behind = open_tab("/")
  lay_table(left_behind, beats: 11)
  for label in ["Hint", "Previous beat", "Previous beat", "Sing it"] { left_behind.click(label) }

  other = open_tab("/")
  remove_this_table(other)
  lay_table(other, beats: 6)
  expect melody(left_behind) == melody(other) and setting_shown(left_behind) == setting_shown(other)
  expect left_behind.is_visible("Sing it") and left_behind.is_disabled("Undo")
}

// The first tab has changed a friend's round, and the second has then removed its table.
fn tabs_after_a_removal() -> (BrowserTab, BrowserTab) {
  first = open_tab("/#{codes.duet}")
  press_on(first, 2, "3")
  second = open_tab("/")
  remove_this_table(second)
  expect melody(first) == "do mi mi do" and first.count(css(".place-card")) == 10
  (first, second)
}

test "a change in a tab that was left at a removed table brings the table back" {
  (first, second) = tabs_after_a_removal()
  press_on(first, 4, "3")
  expect added_cards(second) == ["A Friend's Round, solved"]
  second.click("A Friend's Round, solved")
  expect melody(second) == "do mi mi mi"
}

test "when the same link lays a removed table again, a tab that was left there can undo that" {
  (first, second) = tabs_after_a_removal()
  second.visit("/#{codes.duet}")
  expect melody(first) == "do do mi do" and first.is_enabled("Undo")
  first.click("Undo")
  for tab in [first, second] { expect melody(tab) == "do mi mi do" }
}
