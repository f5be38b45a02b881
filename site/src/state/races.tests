// Tabs that act at the same moment, before either has heard of the other's save.
import test_tabs { BrowserTab, css, open_blank_tab, open_tab }
import ../codes
import ../player { Ears, added_cards, lay_table, melody, remove_this_table, saves_of }
import ../sound/speakers { Speakers }

with test_tabs, Speakers = Ears {}

const earlier_link = "/#{codes.other_duet}"
const link = "/#{codes.duet}"

// Takes these steps in two browsers that start alike, and then gives each the other's saves, and
// any that are made on hearing of those. Where both wrote the same key, the second wins.
fn at_once(first: BrowserTab, second: BrowserTab, steps: fn()) {
  var agreed = saves_of(first)
  expect saves_of(second) == agreed
  steps()

  while saves_of(first) != saves_of(second) {
    (by_first, by_second) = (saves_of(first), saves_of(second))
    for key in Set.of(by_first.keys() + by_second.keys()) {
      (one, other) = (by_first.get(key) else none, by_second.get(key) else none)
      if one == other {
        agreed[key] = one
      } else if other == (agreed.get(key) else none) {
        agreed[key] = one
        second.store(:local, key, one)
      } else {
        agreed[key] = other
        first.store(:local, key, other)
      }
    }
  }
}

fn two_tabs(address: Str) -> (BrowserTab, BrowserTab) {
  first = open_tab(address)
  second = open_blank_tab(browser: "another")
  for key, text in saves_of(first) { second.store(:local, key, text) }
  second.visit("/")
  (first, second)
}

fn added_melodies(tab: BrowserTab) -> List<Text> {
  added_cards(tab).map(card => {
    tab.click(card)
    melody(tab)
  })
}

type Deed = open_another | open_the_same | lay_own | draw | change_tables | remove

fn carry_out(tab: BrowserTab, deed: Deed) {
  match deed {
    :open_another => tab.visit("/#{codes.trio}")
    :open_the_same => tab.visit(link)
    :lay_own => lay_table(tab)
    :draw => for key in ["left", "3"] { tab.press_in(css("#board"), key) }
    :change_tables => tab.click("Late for Lunch")
    :remove => remove_this_table(tab)
  }
}

test "a link that's opened while another tab does anything ends as if they had taken turns" {
  set_time_limit(120s)
  (deed, is_link_last) = (Deed.all[each(0..Deed.all.size)], each(false, true))
  (opener, other) = two_tabs(earlier_link)
  (first, second) = if is_link_last { (other, opener) } else { (opener, other) }
  var shown = ""
  at_once(first, second, () => {
    opener.visit(link)
    carry_out(other, deed)
    shown = melody(other)
  })

  expect melody(opener) == "do do mi do" and melody(other) == shown
  expect (opener.texts(css("h2")) == other.texts(css("h2"))) == (deed == :open_the_same)

  kept: List<Text> = match deed {
    :open_another | :lay_own => ["sol sol mi sol", shown]
    :open_the_same | :change_tables => ["sol sol mi sol"]
    :draw => ["sol sol mi mi"]
    :remove => []
  }

  for tab in [opener, other] {
    tab.reload()
    expect added_melodies(tab).sorted() == (kept + ["do do mi do"]).sorted()
  }
}

test "a tab that was left at a removed table can't spoil the friend's round that takes its name" {
  (opener, left_behind) = two_tabs(earlier_link)
  at_once(opener, left_behind, () => carry_out(left_behind, :draw))
  at_once(opener, left_behind, () => carry_out(opener, :remove))
  if each(false, true) {
    at_once(opener, left_behind, () => opener.visit(link))
    left_behind.press("ctrl+z")
  } else {
    at_once(opener, left_behind, () => {
      opener.visit(link)
      left_behind.press("ctrl+z")
    })
  }

  expect added_melodies(left_behind).has("do do mi do")
}

test "two rounds that arrived together keep their numbers when one is removed" {
  (first, second) = two_tabs("/")
  at_once(first, second, () => {
    carry_out(first, :open_the_same)
    carry_out(second, :open_another)
  })

  at_once(first, second, () => carry_out(first, :remove))
  second.reload()
  expect added_cards(second) == ["A Friend's Round 2, solved"]
  expect added_melodies(second) == ["la la do do mi mi"]
}
