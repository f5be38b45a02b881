// Generated evenings, in which nothing that a player draws may be lost.
import test_tabs { BrowserTab, css, open_tab }
import ../player { Ears, melody }
import ../sound/speakers { Speakers }

with test_tabs, Speakers = Ears {}

type Arrival = own_table | first_link | second_link

fn arrive(tab: BrowserTab, arrival: Arrival) {
  match arrival {
    :own_table => for label in ["Lay your own", "Lay the table"] { tab.click(label) }
    :first_link => tab.visit("/#major-0.2-168-4-a020")
    :second_link => tab.visit("/#minor-0.2.4-168-4-a02244")
  }
}

fn card(tab: BrowserTab) -> Text { tab.name_of(css(".place-card[aria-current=true]")) }

data Visit { arrival: Arrival, reloads: Bool }

test "each table keeps its melody and its mark, whatever is opened or laid later" (
  visits: [Visit; 4],
) {
  tab = open_tab("/")
  var left = List<(Text, Text)>()
  for index, visit in visits {
    arrive(tab, visit.arrival)
    for key in ["left", "delete", "left", "{index + 1}"] { tab.press_in(css("#board"), key) }
    left.push((card(tab), melody(tab)))
    if visit.reloads { tab.reload() }
  }

  for (label, drawn) in left {
    tab.click(label)
    expect melody(tab) == drawn
  }
}
