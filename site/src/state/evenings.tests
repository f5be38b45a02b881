// Long evenings, in which nothing that a player draws may be lost.
import test_tabs { BrowserTab, css, open_tab }
import ../player { Ears, melody }
import ../sound/speakers { Speakers }

with test_tabs, Speakers = Ears {}

type Arrival = own_table | first_link | second_link

fn arrive(tab: BrowserTab, arrival: Arrival) {
  match arrival {
    :own_table => for label in ["Lay your own", "Lay the table"] { tab.click(label) }
    :first_link => tab.visit("/#major-0.2-168-4-a020")
    :second_link => tab.visit("/#minor-0.2.4-168-4-a02244")
  }
}

fn card(tab: BrowserTab) -> Text { tab.name_of(css(".place-card[aria-current=true]")) }

test "each table keeps its melody and its mark, whatever is opened or laid later" {
  set_time_limit(120s)
  pairs = Arrival.all.flat_map(first => Arrival.all.flat_map(second => [first, second]))
  reloads = each(true, false)
  tab = open_tab("/")
  var left = List<(Text, Text)>()
  for index, arrival in pairs {
    arrive(tab, arrival)
    for key in ["left", "delete", "left", "{index % 8 + 1}"] { tab.press_in(css("#board"), key) }
    left.push((card(tab), melody(tab)))
    if reloads { tab.reload() }
  }

  for (label, drawn) in left {
    tab.click(label)
    expect melody(tab) == drawn
  }
}
