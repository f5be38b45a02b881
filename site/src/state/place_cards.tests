import test_tabs { BrowserTab, css, open_tab }
import ../codes
import ../player { added_cards, attribute_of, lay_table, remove_this_table }

with test_tabs

// An icon has no name on the page, so each is known by a stroke of its outline.
const house = "M15 21v-8a1 1 0 0 0-1-1h-4a1 1 0 0 0-1 1v8"
const envelope = "M22 7l-8.991 5.727a2 2 0 0 1-2.009 0L2 7"

fn picture_on(tab: BrowserTab, card: Str) -> Text {
  attribute_of(tab, ".place-card[aria-label=\"{card}\"] path", "d")
}

test "a new table takes the first free name and the last place, and shows where it came from" {
  tab = open_tab("/")
  for beats in [6, 7, 11] { lay_table(tab, beats: beats) }
  tab.click("Your Own Table 2")
  remove_this_table(tab)
  lay_table(tab, beats: 9)
  tab.reload()
  expect tab.texts(css("h2")) == ["Your Own Table 2"] and tab.count(css(".spoke")) == 9
  expect added_cards(tab) == ["Your Own Table", "Your Own Table 3", "Your Own Table 2"]
  for card in added_cards(tab) {
    tab.click(card)
    expect tab.texts(css(".welcome p"))[0].starts_with("You chose the guests")
    expect picture_on(tab, card).contains(house)
  }

  tab.visit("/#{codes.duet}")
  expect tab.texts(css(".welcome p"))[0].starts_with("Someone drew this for you")
  expect picture_on(tab, "A Friend's Round, solved").contains(envelope)
}
