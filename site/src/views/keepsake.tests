import test_tabs { css, open_tab }
import ../player { solve_by_hints }

with test_tabs

test "the score has the melody on a treble staff, and marks where each voice comes in" {
  tab = open_tab("/")
  tab.click("A Winter Supper")
  expect not tab.is_visible("Share")
  solve_by_hints(tab)
  tab.click("Share")
  expect tab.texts(css(".lyric")).join(" ") == "la do re ti re mi la sol fa sol fa re"

  // The bottom line, at 40, is E. The tune starts on the A that's two ledger lines below it.
  heights =
    [1, 2, 6, 7].map(beat => tab.attribute(css("ellipse[data-beat='{beat}']"), "cy") else "")
  expect heights == ["60", "50", "40", "25"] and tab.count(css(".ledger")) == 4
  expect [1, 5, 9].flat_map(beat => tab.texts(css(".entry[data-beat='{beat}']"))) == ["1", "2", "3"]
}

test "a long round goes on to a second staff, with all six entries" {
  tab = open_tab("/#major-0.5.8.13.16.21-168-3-a12457652124324541243210")
  tab.click("Share")
  staves = [1, 2].map(staff => tab.texts(css("svg > g:nth-of-type({staff}) .lyric")).join(" "))
  expect staves
    == ["do re mi sol la do ti la mi re mi sol", "fa mi sol la sol re mi sol fa mi re do"]

  entries = [1, 6, 9, 14, 17, 22].flat_map(beat => tab.texts(css(".entry[data-beat='{beat}']")))
  expect entries == ["1", "2", "3", "4", "5", "6"] and tab.count(css(".entry")) == 6
}
