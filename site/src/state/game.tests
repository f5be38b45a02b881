import test_tabs { css, open_tab }
import ../codes
import ../player { lay_table, melody, setting_shown, solve_by_hints, verdict }

with test_tabs

test "new required notes, and the hints that solve them, keep the table's setting" {
  tab = open_tab("/")
  tab.click("A Winter Supper")
  (shown, pins) = (setting_shown(tab), melody(tab))
  tab.click("New required notes")
  expect setting_shown(tab) == shown and melody(tab) != pins
  new_pins = tab.texts(css(".bead.required"))
  expect new_pins.size == 4

  solve_by_hints(tab)
  expect setting_shown(tab) == shown and tab.texts(css(".bead.required")) == new_pins
  expect verdict(tab) == "It's a round!"
}

test "Undo can't bring another table's melody to one that has just been laid" {
  tab = open_tab("/")
  tab.click("Hint")
  if each(true, false) { lay_table(tab, beats: 6) } else { tab.visit("/#{codes.duet}") }
  expect tab.is_disabled("Undo")
  tab.click("Tea for Two")
  expect melody(tab) == "do re mi - - fa - -"
}

test "a second table of one's own leaves the first as it was" {
  tab = open_tab("/")
  lay_table(tab, beats: 6)
  tab.click("Hint")
  (shown, drawn) = (setting_shown(tab), melody(tab))
  lay_table(tab, beats: 11)
  expect tab.count(css(".spoke")) == 11
  tab.click("Your Own Table")
  tab.reload()
  expect setting_shown(tab) == shown and melody(tab) == drawn
}

test "a new table of one's own isn't marked as solved because the last one was" {
  tab = open_tab("/")
  lay_table(tab, beats: 6)
  solve_by_hints(tab)
  expect tab.count(css(".solved[aria-current=true]")) == 1
  lay_table(tab, beats: 11)
  expect tab.count(css(".solved[aria-current=true]")) == 0
}

test "only an added table can be removed, and only once the player has agreed" {
  tab = open_tab("/")
  expect not tab.is_visible("Remove this table")
  for beats in [6, 7, 11] { lay_table(tab, beats: beats) }
  for label in ["Remove this table", "Cancel", "Your Own Table 2", "Remove this table", "Remove"] {
    tab.click(label)
  }

  tab.reload()
  expect tab.texts(css("h2")) == ["Tea for Two"] and tab.count(css(".place-card")) == 12
  for (label, beats) in [("Your Own Table", 6), ("Your Own Table 3", 11)] {
    tab.click(label)
    expect tab.count(css(".spoke")) == beats
  }
}
