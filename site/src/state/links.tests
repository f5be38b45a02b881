import test_tabs { css, open_tab }
import ../codes
import ../player {
  melody, press_on, remove_this_table, saves_of, shown_link, solve_by_hints, verdict,
}
import ../rules/composer { compose }
import ../rules/model { AnySetting, Press }

with test_tabs

test "a friend gets the player's own round, and can clear it to try the same pins" {
  tab = open_tab("/")
  solve_by_hints(tab)
  tab.click("Lower")
  tab.click("Share")
  tab.click("Copy link")
  expect tab.is_visible("Copied.") and tab.copied() == tab.value("Link")

  friend = open_tab(shown_link(tab), browser: "friend")
  expect friend.texts(css("h2")) == ["A Friend's Round"]
  expect melody(friend) == "do re mi do mi fa sol fa" and verdict(friend) == "It's a round!"
  expect friend.is_visible("Sing it") and friend.is_disabled("Undo")
  friend.click("Clear the table")
  friend.reload()
  expect friend.texts(css("h2")) == ["A Friend's Round"] and melody(friend) == "do - mi - - fa - -"
}

test "a second link gets a table of its own, which can be left in mid-song" {
  tab = open_tab("/#{codes.duet}")
  tab.visit("/#{codes.trio}")
  for label in ["Previous beat", "Sing it", "A Friend's Round, solved"] { tab.click(label) }
  expect melody(tab) == "do do mi do" and tab.is_visible("Sing it")

  tab.click("Tea for Two")
  tab.click("A Friend's Round 2, solved")
  expect melody(tab) == "la la do do mi mi"
}

test "a link that's opened again goes back to its table, if that hasn't been drawn on" {
  tab = open_tab("/#{codes.duet}")
  tab.visit("/#{codes.trio}")
  tab.visit("/#{codes.duet}")
  expect tab.texts(css("h2")) == ["A Friend's Round"] and tab.count(css(".place-card")) == 12
}

test "it still goes back once an earlier friend's table has been removed" {
  tab = open_tab("/#{codes.duet}")
  tab.visit("/#{codes.trio}")
  tab.click("A Friend's Round, solved")
  remove_this_table(tab)
  tab.visit("/#{codes.trio}")
  expect tab.texts(css("h2")) == ["A Friend's Round 2"] and tab.count(css(".place-card")) == 11
}

test "a link that's cut short, or whose round clashes or has a forbidden rhythm, is refused" {
  tab = open_tab(each("/#major-0.4-16", "/#major-0.2-168-4-a010", "/#major-0.2-168-4-art0"))
  expect tab.is_visible("That link doesn't hold a round. It may have been cut short.")
  expect tab.texts(css("h2")) == ["Tea for Two"]
}

test "a link that's longer than it says, or is whole but clashes, is refused" {
  tab = open_tab(each("/#19-{codes.duet}", "/#20-{codes.duet}0", "/#20-major-0.2-168-4-a010"))
  expect tab.is_visible("That link doesn't hold a round. It may have been cut short.")
  expect tab.texts(css("h2")) == ["Tea for Two"] and tab.count(css(".place-card")) == 10
  tab.visit("/#21-{codes.duet}0")
  expect melody(tab) == "do do mi do do"
}

test "if a link names one interval a thousand times, the padding isn't kept" {
  tab = open_tab("/#major-0.2-{"1".repeat(1000)}-4-a020")
  saved = saves_of(tab).map((key, text) => "{key} {text else ""}").join(" ")
  expect saved.contains(`"major-0.2-1-4-a020"`) and not saved.contains("11")
}

test "opening a link, good or bad, takes its fragment off the address and leaves the rest" {
  tab = open_tab("/index.html?from=mail#{each(codes.duet, "major-0.4-16")}")
  expect tab.address() == "/index.html?from=mail"
}

test "a link that's passed on leads to the same page, with the same round" {
  address = "/index.html#31-dorian-0.1.3.4.6.7-0-7-a24f1376"
  tab = open_tab(address)
  tab.click("Share")
  expect tab.value("Link").starts_with("http") and tab.value("Link").ends_with(address)
}

test "opening a link again doesn't lose what was drawn since the first time" {
  link = "/#{codes.tea_for_two}"
  tab = open_tab(link)
  for label in ["Clear the table", "Previous beat", "Higher"] { tab.click(label) }
  tab.visit(link)
  tab.reload()
  expect melody(tab) == "do re mi do mi fa sol sol"
  tab.click("A Friend's Round, solved")
  expect melody(tab) == "do - mi - - fa - fa"
}

test "a link's rhythm is saved, and is still there to pass on after a reload" {
  address = "/#24-major-0.4-168-4-trct2d40"
  tab = open_tab(address)
  tab.reload()
  tab.click("Share")
  expect tab.value("Link").ends_with(address)
  tab.click("Close")
  tab.visit(address)
  expect tab.count(css(".place-card")) == 11
}

fn shared_from(address: Str) -> Text {
  tab = open_tab(address, browser: "sender")
  tab.click("Share")
  shown_link(tab)
}

test "a link from Share opens whole, at the same place card as the older link to that round" {
  older = "/#{codes.pinned_trio}"
  tab = open_tab(shared_from(older))
  expect melody(tab) == "do re mi fa sol la do la sol fa mi fa"
  expect tab.count(css(".required")) == 4
  for beat in [1, 4, 7, 11] { expect tab.count(css(".required[data-beat='{beat}']")) == 1 }
  press_on(tab, 7, "7")
  expect tab.is_visible("Beat 7: high do, required")

  tab.click("Tea for Two")
  tab.visit(older)
  expect tab.texts(css("h2")) == ["A Friend's Round"] and tab.count(css(".place-card")) == 11
}

test "a link from Share that has lost any of its end is refused, and lays no table" {
  set_time_limit(120s)
  link = shared_from(each("/#{codes.pinned_trio}", "/#major-0.4-168-4-01200120234t234t"))
  tab = open_tab("/")
  for size in "/#".size + 1..link.size {
    tab.visit(link[..size])
    expect tab.texts(css("h2")) == ["Tea for Two"] and tab.count(css(".place-card")) == 10
    expect tab.is_visible("That link doesn't hold a round. It may have been cut short.")
    tab.click("Dismiss")
  }
}

test "any round's link opens as that round, with its pins, and no part of it opens at all" (
  table: AnySetting,
  rhythm: List<Press>,
  pins: u8,
) {
  var draft = Draft.solved(compose(table.setting(), pins % table.beats, 0) else return)
  for press in rhythm { _ = draft.write(press.at % table.beats, press.sign()) }
  while draft.take_hint() is not none {}

  fragment = fragment_of(draft) else panic("hints lead to a round")
  opened = puzzle_in(fragment) else panic("its link was refused")
  expect opened.answer == draft.round and opened.required_places == draft.puzzle.required_places
  for size in 1..fragment.size { expect puzzle_in(fragment[..size]) is none }
}
