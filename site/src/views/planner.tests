import test_tabs { BrowserTab, css, open_tab }
import ../player { melody, solve_by_hints, verdict }

with test_tabs

fn open_planner() -> BrowserTab {
  tab = open_tab("/")
  tab.click("Lay your own")
  tab
}

test "a table is laid just as it was planned, lasts through a reload, and can be solved" {
  tab = open_planner()
  tab.type("Beats", "11")
  tab.type("Required notes", "2")
  tab.type("Widest leap", "2")
  tab.type("Scale", "D Dorian")
  for label in ["3", "Fourth", "Seventh"] { tab.click(css("dialog button", text: label)) }
  tab.click("Lay the table")
  tab.reload()

  expect tab.texts(css("h2")) == ["Your Own Table"] and verdict(tab) == "9 notes to draw"
  expect tab.texts(css(".guest-list button")) == ["You", "Frog +2", "Fox +4"]
  expect tab.texts(css(".intervals tbody tr"))[3] == "Fourth 3 clash too far"
  expect tab.texts(css(".intervals tr:has([data-ruling=clash]) > :first-child"))
    == ["Second", "Fourth", "Tritone"]
  expect tab.texts(css(".ring-name"))[0] == "re"
  solve_by_hints(tab)
  expect verdict(tab) == "It's a round!" and not tab.is_visible("Next table")
}

test "a table can't be laid with no guests, or with too many" {
  tab = open_planner()
  tab.type("Beats", "4")
  expect tab.is_disabled("Lay the table") and tab.is_visible("Seat from 1 to 5 guests.")
  tab.type("Beats", "8")
  for beat in [2, 3, 4, 6] { tab.click("Beat {beat}") }
  expect tab.is_enabled("Lay the table")
  tab.click("Beat 7")
  expect tab.is_disabled("Lay the table")
}

test "a table at which no round is found isn't laid" {
  tab = open_planner()
  for label in ["Unison", "Third", "Fourth", "Fifth", "Sixth", "Octave"] {
    tab.click(css("dialog button", text: label))
  }

  tab.click("Lay the table")
  expect tab.is_visible("No round was found. Try fewer guests or fewer clashes.")
  tab.click("Cancel")
  expect tab.texts(css("h2")) == ["Tea for Two"] and melody(tab) == "do - mi - - fa - -"
}
