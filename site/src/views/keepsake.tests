import test_tabs { BrowserTab, css, open_tab }
import ../codes
import ../player { lay_table, melody, shown_link, solve_by_hints, type_melody, verdict }

with test_tabs

test "the score has the melody on a treble staff, and marks where each voice comes in" {
  tab = open_tab("/")
  tab.click("A Winter Supper")
  expect not tab.is_visible("Share")
  solve_by_hints(tab)
  tab.click("Share")
  expect tab.texts(css(".lyric")).join(" ") == "la do re ti re mi la sol fa sol fa re"

  // The bottom line, at 40, is E. The tune starts on the A that's two ledger lines below it.
  heights =
    [1, 2, 6, 7].map(beat => tab.attribute(css("ellipse[data-beat='{beat}']"), "cy") else "")
  expect heights == ["60", "50", "40", "25"] and tab.count(css(".ledger")) == 4
  expect [1, 5, 9].flat_map(beat => tab.texts(css(".entry[data-beat='{beat}']"))) == ["1", "2", "3"]
}

test "a long round goes on to a second staff, with all six entries" {
  tab = open_tab("/#{codes.midnight_feast}")
  tab.click("Share")
  staves = [1, 2].map(staff => tab.texts(css("svg > g:nth-of-type({staff}) .lyric")).join(" "))
  expect staves
    == ["do re mi sol la do ti la mi re mi sol", "fa mi sol la sol re mi sol fa mi re do"]

  entries = [1, 6, 9, 14, 17, 22].flat_map(beat => tab.texts(css(".entry[data-beat='{beat}']")))
  expect entries == ["1", "2", "3", "4", "5", "6"] and tab.count(css(".entry")) == 6
}

// Reads the sheet as a musician would. A note is its syllable and its beats, and ~ is a tie.
fn sheet(tab: BrowserTab) -> Text {
  var words: List<Text> = [tab.texts(css(".time")).join("/")]
  for beat in 1..=tab.count(css("dialog g[data-beat]")) {
    if has(tab, beat, ".tie[d^='M -']") { words.push("~") }
    if has(tab, beat, "ellipse") {
      length = match [".hollow", ".stem", ".dot"].map(part => has(tab, beat, part)) {
        [false, true, false] => 1
        [true, true, false] => 2
        [true, true, true] => 3
        [true, false, false] => 4
        else => panic("that isn't a note")
      }

      words.push("{tab.texts(css("[data-beat='{beat}'] .lyric")).join("")}{length}")
    }

    for (part, word) in [(".rest", "rest"), (".tie[d^='M 6']", "~"), (".bar-line", "|")] {
      if has(tab, beat, part) { words.push(word) }
    }
  }

  words.join(" ")
}

fn has(tab: BrowserTab, beat: Int, part: Str) -> Bool {
  tab.count(css("dialog g[data-beat='{beat}'] {part}")) == 1
}

test "Frère Jacques can be written, is printed in four bars, and lasts through a reload and a link" {
  set_time_limit(120s)
  tab = open_tab("/")
  lay_table(tab, beats: 16, pin_count: 0, toggled: ["Beat 5", "Beat 9"])
  tune = "do re mi do do re mi do mi fa sol hold mi fa sol hold"
  type_melody(tab, tune)
  tab.reload()
  expect melody(tab) == tune and verdict(tab) == "It's a round!"

  tab.click("Share")
  expect sheet(tab) == "4/4 do1 re1 mi1 do1 | do1 re1 mi1 do1 | mi1 fa1 sol2 | mi1 fa1 sol2"
  expect melody(open_tab(shown_link(tab), browser: "friend")) == tune
}

test "the sheet has each note's length, and ties over bar lines, staves and the join" {
  (ending, expected) = each(
    ("0.3-168-4-t12230", "3/4 ~ 1 re1 mi1 | mi1 fa1 do1 ~"),
    ("0.4-168-4-a1c02d44", "4/4 do1 re1 mi1 do1 | mi1 fa1 sol1 sol1"),
    ("0.3.4--7-0ttt2r", "4/4 do4 | mi1 rest"),
    ("0.3--7-0ttt2r", "3/4 do3 ~ | 1 mi1 rest"),
    ("0.3--7-tt1tt2t", "4/4 ~ 2 re2 ~ | 1 mi2 ~"),
    ("0.3--7-0ttr123ttt4t5", "4/4 do3 rest | re1 mi1 fa2 ~ | ~ 2 sol2 | la1"),
    ("0.2--7-tt10t", "4/4 ~ 2 re1 do1 ~ | 1 ~"),
  )
  tab = open_tab("/#major-{ending}")
  tab.click("Share")
  expect sheet(tab) == expected
}

test "a voice's number stays over its beat, in mid-note or on a rest" {
  tab = open_tab("/#major-0.2.3--7-t2tr0")
  tab.click("Share")
  expect [1, 3, 4].flat_map(beat => tab.texts(css("g[data-beat='{beat}'] > .entry")))
    == ["1", "2", "3"]
}
