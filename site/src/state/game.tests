import test_tabs { BrowserTab, css, open_tab }
import ../player { melody, solve_by_hints, verdict }

with test_tabs

// The rings, the beats, the guests and the intervals, as the page shows them.
fn setting_shown(tab: BrowserTab) -> List<Text> {
  tab.texts(css(".ring-name, .beat-number, .guest-list button, .intervals tbody tr"))
}

fn lay_own_table(tab: BrowserTab, beats: Int) {
  tab.click("Lay your own")
  tab.type("Beats", "{beats}")
  tab.click("Lay the table")
}

test "new required notes, and the hints that solve them, keep the table's setting" {
  tab = open_tab("/")
  tab.click("A Winter Supper")
  (shown, pins) = (setting_shown(tab), melody(tab))
  tab.click("New required notes")
  expect setting_shown(tab) == shown and melody(tab) != pins
  new_pins = tab.texts(css(".bead.required"))
  expect new_pins.size == 4

  solve_by_hints(tab)
  expect setting_shown(tab) == shown and tab.texts(css(".bead.required")) == new_pins
  expect verdict(tab) == "It's a round!"
}

test "Undo can't bring another table's melody to one that has just been laid" {
  tab = open_tab("/")
  tab.click("Hint")
  if each(true, false) { lay_own_table(tab, 6) } else { tab.visit("/#major-0.2-168-4-a020") }
  expect tab.is_disabled("Undo")
  tab.click("Tea for Two")
  expect melody(tab) == "do re mi - - fa - -"
}

test "a second table of one's own leaves the first as it was" {
  tab = open_tab("/")
  lay_own_table(tab, 6)
  tab.click("Hint")
  (shown, drawn) = (setting_shown(tab), melody(tab))
  lay_own_table(tab, 11)
  expect tab.count(css(".spoke")) == 11
  tab.click("Your Own Table")
  tab.reload()
  expect setting_shown(tab) == shown and melody(tab) == drawn
}

test "a new table of one's own isn't marked as solved because the last one was" {
  tab = open_tab("/")
  lay_own_table(tab, 6)
  solve_by_hints(tab)
  expect tab.count(css(".solved[aria-current=true]")) == 1
  lay_own_table(tab, 11)
  expect tab.count(css(".solved[aria-current=true]")) == 0
}
