import test_tabs { css, open_tab }
import ./player { melody, verdict }

with test_tabs

test "the first table opens with its required notes, and a guest half a lap round" {
  tab = open_tab("/")
  expect tab.texts(css(".bead.required")) == ["do", "mi", "fa"]
  expect tab.texts(css(".ring-name")) == ["do", "re", "mi", "fa", "sol", "la", "ti", "do"]
  expect tab.attribute(css(".voice:not(.leader)"), "transform") == "rotate(180)"
}

test "each hint draws one note, until there's nothing to hint at" {
  tab = open_tab("/")
  tab.click("Hint")
  expect melody(tab) == "do re mi - - fa - -" and tab.is_visible("Beat 2: re")
  for _ in 0..4 { tab.click("Hint") }
  expect verdict(tab) == "It's a round!" and tab.is_disabled("Hint")
}
