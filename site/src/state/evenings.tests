// Long evenings, in which nothing that a player draws may be lost.
import test_tabs { BrowserTab, css, open_tab }
import ../codes
import ../player { Ears, draw_and_hold, lay_table, melody, saves_of }
import ../sound/speakers { Speakers }

with test_tabs, Speakers = Ears {}

type Arrival = own_table | first_link | second_link

fn arrive(tab: BrowserTab, arrival: Arrival) {
  match arrival {
    :own_table => lay_table(tab)
    :first_link => tab.visit("/#{codes.duet}")
    :second_link => tab.visit("/#{codes.trio}")
  }
}

fn card(tab: BrowserTab) -> Text { tab.name_of(css(".place-card[aria-current=true]")) }

test "each table keeps its melody and its mark, whatever is opened or laid later" {
  set_time_limit(120s)
  pairs = Arrival.all.flat_map(first => Arrival.all.flat_map(second => [first, second]))
  reloads = each(true, false)
  tab = open_tab("/")
  var left = List<(Text, Text)>()
  for index, arrival in pairs {
    arrive(tab, arrival)
    for key in ["left", "delete", "left", "{index % 8 + 1}"] { tab.press_in(css("#board"), key) }
    left.push((card(tab), melody(tab)))
    if reloads { tab.reload() }
  }

  for (label, drawn) in left {
    tab.click(label)
    expect melody(tab) == drawn
  }
}

type Move = hint | draw | clear

fn make(tab: BrowserTab, move: Move) {
  match move {
    :hint => tab.press("h")
    :draw => {
      while not tab.has_text(css(".note-bar"), "Beat 8") { tab.click("Previous beat") }
      tab.click("Higher")
    }
    :clear => if tab.is_enabled("Clear the table") { tab.click("Clear the table") }
  }
}

test "two tabs that take turns at a table show what one tab would, even through Undo" {
  set_time_limit(120s)
  (tabs, alone) = ([open_tab("/"), open_tab("/")], open_tab("/", browser: "another"))
  first = each(Move.hint, Move.draw, Move.clear)
  for turn, move in Move.all.flat_map(second => [first, second]) {
    make(tabs[turn % 2], move)
    make(alone, move)
    for tab in tabs { expect melody(tab) == melody(alone) }
  }

  while alone.is_enabled("Undo") {
    for tab in [tabs[0], alone] { tab.click("Undo") }
    for tab in tabs { expect melody(tab) == melody(alone) }
  }
}

test "a stroke that's under way is added to what another tab does meanwhile" {
  (drawing, other) = (open_tab("/"), open_tab("/"))
  draw_and_hold(drawing, 7, [5, 5])
  other.click("Hint")
  drawing.pointer_up()
  for tab in [drawing, other] { expect melody(tab) == "do re mi - - fa la la" }
}

test "a tab that slept through another's work catches up when it's shown" {
  (asleep, elsewhere) = (open_tab("/"), open_tab("/", browser: "another"))
  for label in ["New required notes", "Hint"] { elsewhere.click(label) }
  asleep.hide()
  for key, text in saves_of(elsewhere) { asleep.store(:local, key, text, is_heard: false) }
  asleep.show()
  expect melody(asleep) == melody(elsewhere)
}

test "a tab whose storage is full keeps its unsaved work when it's shown again" {
  tab = open_tab("/")
  tab.click("Hint")
  tab.set_storage_full(true)
  tab.click("Hint")
  tab.hide()
  tab.show()
  for label in ["Late for Lunch", "Tea for Two"] { tab.click(label) }
  expect melody(tab) == "do re mi do - fa - -"
}
