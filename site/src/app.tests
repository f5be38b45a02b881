import test_tabs { css, open_tab }

with test_tabs

test "the first table opens with its required notes, and a guest half a lap round" {
  tab = open_tab("/")
  expect tab.texts(css(".bead.required")) == ["do", "mi", "fa"]
  expect tab.texts(css(".ring-name")) == ["do", "re", "mi", "fa", "sol", "la", "ti", "do"]
  expect tab.attribute(css(".voice:not(.leader)"), "transform") == "rotate(180)"
}
