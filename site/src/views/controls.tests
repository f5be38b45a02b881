// The Hint button and the dice, after a guest has moved.
import test_tabs { open_tab }
import ../codes
import ../player { Ears, melody, move_guest, pins, saves_of, solve_by_hints, verdict }
import ../sound/speakers { Speakers }

with test_tabs, Speakers = Ears {}

test "hints give no rests that were only needed at a seat that the guest has left" {
  tab = open_tab("/#{codes.small_leaps}")
  tab.click("Clear the table")
  move_guest(tab, "Fox", 5)
  if each(false, true) { tab.reload() }
  move_guest(tab, "Fox", 6)
  solve_by_hints(tab)
  expect verdict(tab) == "It's a round!" and pins(tab) == [1, 3, 7]
  expect not melody(tab).contains("rest")
}

test "where every round needs rests, the dice say so and change nothing, and hints find one" {
  tab = open_tab("/#{codes.thirds_on_ten_beats}")
  move_guest(tab, "Frog", 3)
  (shown, saved) = (melody(tab), saves_of(tab))
  tab.click("New required notes")
  expect tab.is_visible(
    "No new round without rests was found for this table, so nothing has changed."
  )
  expect melody(tab) == shown and saves_of(tab) == saved

  solve_by_hints(tab)
  expect verdict(tab) == "It's a round!" and melody(tab).contains("rest") and pins(tab) == [1]
}
