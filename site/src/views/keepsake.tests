import test_tabs { css, open_tab }
import ../player { solve_by_hints }

with test_tabs

test "the score has the melody on a treble staff, and marks where each voice comes in" {
  tab = open_tab("/")
  tab.click("A Winter Supper")
  expect not tab.is_visible("Share")
  solve_by_hints(tab)
  tab.click("Share")
  expect tab.texts(css(".lyric")).join(" ") == "la do re ti re mi la sol fa sol fa re"

  // The bottom line, at 40, is E. The tune starts on the A that's two ledger lines below it.
  heights =
    [1, 2, 6, 7].map(beat => tab.attribute(css("ellipse[data-beat='{beat}']"), "cy") else "")
  expect heights == ["60", "50", "40", "25"] and tab.count(css(".ledger")) == 4
  expect [1, 5, 9].flat_map(beat => tab.texts(css(".entry[data-beat='{beat}']"))) == ["1", "2", "3"]
}
