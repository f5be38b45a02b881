import test_tabs { css, open_tab, wait }
import ./codes
import ./player { melody, solve_by_hints, verdict }

with test_tabs

test "the first table opens with its required notes, and a guest half a lap round" {
  tab = open_tab("/")
  expect tab.texts(css(".bead.required")) == ["do", "mi", "fa"]
  expect tab.texts(css(".ring-name")) == ["do", "re", "mi", "fa", "sol", "la", "ti", "do"]
  expect tab.attribute(css(".voice:not(.leader)"), "transform") == "rotate(180)"
}

test "each hint draws one note, until there's nothing to hint at" {
  tab = open_tab("/")
  tab.click("Hint")
  expect melody(tab) == "do re mi - - fa - -" and tab.is_visible("Beat 2: re")
  for _ in 0..4 { tab.click("Hint") }
  expect verdict(tab) == "It's a round!" and tab.is_disabled("Hint")
}

test "README.md's first round is sung after five hints, and its link opens" {
  tab = open_tab("/")
  for _ in 0..5 { tab.click("Hint") }
  expect melody(tab) == "do re mi do mi fa sol sol" and verdict(tab) == "It's a round!"
  expect tab.count(css(".flame")) == 1 and tab.is_visible("Stop") and tab.is_visible("Frog +4")

  tab.visit("/#32-{codes.frere_jacques}")
  expect tab.texts(css("h2")) == ["A Friend's Round"] and tab.is_visible("Sing it")
  expect melody(tab) == "do re mi do do re mi do mi fa sol hold mi fa sol hold"
}

test "an evening goes through all ten tables, with more singers as it goes" {
  set_time_limit(120s)
  tab = open_tab("/")
  tab.set_frame_rate(2)
  var singers = List<Int>()
  for number in 1..=10 {
    singers.push(tab.count(css(".voice")))
    solve_by_hints(tab)
    if number < 10 { tab.click("Next table") }
  }

  expect singers == [2, 2, 3, 3, 4, 3, 4, 5, 3, 6]
  expect tab.count(css(".solved")) == 10 and not tab.is_visible("Next table")
}

test "a table shows its own delays and its own intervals" {
  tab = open_tab("/")
  tab.click("A Winter Supper")
  expect tab.texts(css(".guest-list button")) == ["You", "Frog +4", "Fox +8"]
  expect tab.count(css(".voice[transform='rotate(120)'], .voice[transform='rotate(240)']")) == 2
  rows = tab.texts(css(".intervals tbody tr"))
  expect rows[0] == "Unison 0 clash fine" and rows[4] == "Fifth 4 sweet too far"

  tab.click("Late for Lunch")
  expect tab.attribute(css(".voice:not(.leader)"), "transform") == "rotate(90)"
  expect tab.attribute(css("g:has(> .head > .frog)"), "transform") == "translate(454.0 -0.0)"

  tab.click("The Midnight Feast")
  expect tab.texts(css(".guest-list button"))
    == ["You", "Frog +5", "Fox +8", "Rabbit +13", "Owl +16", "Bear +21"]
}

test "leaving a large table in mid-song stops the song, and takes nothing along" {
  tab = open_tab("/")
  for label in [
    "The Midnight Feast", "Hint", "Previous beat", "Previous beat", "Frog +5", "Sing it",
  ] {
    tab.click(label)
  }

  wait(1s)
  tab.click("Tea for Two")
  wait(1s)
  expect tab.is_visible("Sing it") and tab.is_disabled("Undo")
  expect tab.count(css(".hand, .guide, .hushed")) == 0
}

test "new required notes can be solved too, and Undo brings back the old ones" {
  tab = open_tab("/")
  tab.click("Hint")
  tab.click("New required notes")
  expect tab.count(css(".bead")) == 3 and melody(tab) != "do - mi - - fa - -"
  tab.click("Undo")
  expect melody(tab) == "do re mi - - fa - -"
  tab.click("Redo")
  solve_by_hints(tab)
  expect verdict(tab) == "It's a round!"
}

test "a newcomer is shown how to begin, until they have" {
  tab = open_tab("/")
  expect tab.count(css(".invitation")) == 1
  tab.click("Hint")
  expect tab.count(css(".invitation")) == 0
}

test "the shortcuts work, but not from behind a dialog" {
  tab = open_tab("/")
  for key in ["h", "h", "ctrl+z", "ctrl+z", "ctrl+shift+z", "s"] { tab.press(key) }
  expect melody(tab) == "do re mi - - fa - -" and tab.is_visible("Stop")
  tab.click("How to play")
  tab.press("h")
  tab.click("Close")
  expect melody(tab) == "do re mi - - fa - -"
}

test "the largest table fits a phone" {
  tab = open_tab("/")
  tab.resize(360, 740)
  tab.click("The Midnight Feast")
  expect not tab.overflows_horizontally(css("html"))
}

test "on a phone, the rings' names and the beats' numbers are at least 12 pixels high" {
  set_time_limit(120s)
  tab = open_tab("/")
  tab.click("The Midnight Feast")
  for (width, height) in [(360, 740), (740, 360)] {
    tab.resize(width, height)
    expect tab.bounding_box(css(".ring-name", text: "sol")).height >= 12.0
    expect tab.bounding_box(css(".beat-number", text: "24")).height >= 12.0
  }
}

test "nothing breaks when it's used at random" {
  set_time_limit(120s)
  tab = open_tab("/")
  tab.set_frame_rate(4)
  tab.run_random_steps(80)
}
