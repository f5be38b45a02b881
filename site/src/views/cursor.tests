import test_tabs { BrowserTab, css, open_tab }
import ../player { melody, point_at, press_on, verdict }

with test_tabs

fn circled(tab: BrowserTab) -> List<Int> {
  rings =
    [0, 1, 2, 3, 4, 5, 6, 7].filter(pitch => tab.count(css(".guide [data-pitch='{pitch}']")) == 1)
  for ring in rings {
    expect tab.attribute(css(".guide [data-pitch='{ring}']"), "cy") == "{-119 - 34 * ring}"
  }

  rings
}

test "a round can be made with the keyboard alone, and is sung once it passes" {
  tab = open_tab("/")
  tab.focus(css("#board"))
  for key in "right 5 right 2 right right up right 3 right right 5 right 9 0 x".words() {
    tab.press(key)
  }

  expect melody(tab) == "do re mi mi mi fa sol -" and tab.is_visible("Sing it")
  tab.press("down")
  expect verdict(tab) == "It's a round!" and tab.is_visible("Stop")
  tab.press("delete")
  expect verdict(tab) == "1 note to draw"
}

test "the bar steps across the join, and a note stops at the lowest ring" {
  tab = open_tab("/")
  tab.click("Next beat")
  expect tab.is_visible("Beat 1: do, required") and tab.is_disabled("Higher")
  tab.click("Previous beat")
  expect tab.is_visible("Beat 8: no note")
  for _ in 0..6 { tab.click("Lower") }
  tab.click("Higher")
  expect tab.is_visible("Beat 8: re")
}

test "the guide circles just the notes that would tie no knot" {
  tab = open_tab("/")

  // Beat 2 is sung against fa, and comes between do and mi.
  point_at(tab, 2, 0)
  expect circled(tab) == [0, 1, 3] and tab.attribute(css(".guide"), "transform") == "rotate(45)"

  // The keyboard takes over from the pointer. Beat 8 only has to be near enough to do.
  tab.press_in(css("#board"), "left")
  expect circled(tab) == [0, 1, 2, 3, 4]
}

test "Escape abandons a stroke, though the pointer goes on moving" {
  tab = open_tab("/")
  point_at(tab, 4, 5)
  tab.pointer_down()
  tab.press("escape")
  point_at(tab, 5, 5)
  tab.pointer_up()
  expect melody(tab) == "do - mi - - fa - -"
}

test "Up starts a note on a hold that has no room above, and on fa after a beat with no pitch" {
  tab = open_tab("/#major-0.2--7-7t0r")
  press_on(tab, 2, "up")
  expect melody(tab) == "do do do rest" and tab.is_visible("Beat 2: high do")
  press_on(tab, 3, "delete")
  press_on(tab, 4, "up")
  expect melody(tab) == "do do - fa"
}
