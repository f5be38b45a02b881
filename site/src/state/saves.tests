import test_tabs { css, open_blank_tab, open_tab }
import ../codes
import ../player { melody, solve_by_hints, type_melody }

with test_tabs

test "each table keeps its melody, even after a reload" {
  tab = open_tab("/")
  tab.click("Hint")
  tab.click("Three's Company")
  tab.click("Hint")
  tab.reload()
  expect tab.texts(css("h2")) == ["Three's Company"]
  expect melody(tab) == "do re - fa - - do - - - mi -"
  tab.click("Tea for Two")
  expect melody(tab) == "do re mi - - fa - -"
}

test "a table stays solved after it's cleared" {
  tab = open_tab("/")
  solve_by_hints(tab)
  tab.click("Clear the table")
  tab.reload()
  expect tab.texts(css(".solved")) == ["1"] and melody(tab) == "do - mi - - fa - -"
}

test "an undo is saved too" {
  tab = open_tab("/")
  tab.click("Hint")
  tab.click("Undo")
  tab.reload()
  expect melody(tab) == "do - mi - - fa - -"
}

test "two tabs at different tables keep each other's work" {
  (first, second) = (open_tab("/"), open_tab("/"))
  second.click("Three's Company")
  first.click("Hint")
  second.click("Hint")
  second.click("Tea for Two")
  expect melody(second) == "do re mi - - fa - -"
}

test "when two tabs are at the same table, one takes up the other's new pins" {
  (first, second) = (open_tab("/"), open_tab("/"))
  first.click("New required notes")
  pins = first.texts(css(".bead.required"))
  second.click("Hint")
  first.reload()
  expect melody(first) == melody(second) and first.count(css(".bead")) == 4
  expect first.texts(css(".bead.required")) == pins and pins != ["do", "mi", "fa"]
}

test "one note in a tab that was left open doesn't wipe out a round made in another" {
  set_time_limit(120s)
  (forgotten, busy) = (open_tab("/"), open_tab("/"))
  solve_by_hints(busy)
  for key in ["left", "4"] { forgotten.press_in(css("#board"), key) }
  busy.reload()
  expect melody(busy) == "do re mi do mi fa sol fa"
}

test "a save that has been tampered with can't set an impossible puzzle, or move a pin" {
  tab = open_blank_tab()
  fields = each(
    `"puzzle":"major-0.4-168-4-a1c0bd44","notes":[0,1,2,0,1,3,4,4]`,
    `"puzzle":"major-0.4-168-4-a1c02d44","notes":[7,null,null,null,null,null,null,null]`,
    `"puzzle":"major-0.4-168-4-a1c02d44","notes":[0,1,2,0,2,3,4,4,4]`,
    `"puzzle":7`,
  )
  (key, text) = each(
    (
      "table/Tea for Two",
      `{"name":"Tea for Two","holds":[],"rests":[],"made_up_rests":[],"is_solved":false,`
        + fields
        + `}`,
    ),
    ("evening", `{"sittings":{"Tea for Two":{"is_solved":false,` + fields + `}}}`),
  )
  tab.store(:local, key, text)
  tab.visit("/")
  expect melody(tab) == "do - mi - - fa - -"
}

test "the page says when storage is full, and saves every table once there's room" {
  warning = "Your changes couldn't be saved on this device."
  tab = open_tab("/")
  tab.set_storage_full(true)
  tab.visit("/#{codes.duet}")
  tab.click("Tea for Two")
  expect tab.is_visible(warning) and tab.count(css(".toast")) == 1

  tab.set_storage_full(false)
  tab.click("Hint")
  expect not tab.is_visible(warning)
  tab.reload()
  tab.click("A Friend's Round, solved")
  expect melody(tab) == "do do mi do"
}

test "a friend's rests come back by hints, after the table is cleared and reloaded" {
  tab = open_tab("/#{codes.frere_jacques_with_rests}")
  tab.click("Clear the table")
  tab.reload()
  solve_by_hints(tab)
  expect melody(tab) == "do re mi do do re mi do mi fa sol rest mi fa sol rest"
}

test "a save that can't be read loses only its own table" {
  tab = open_tab("/#{codes.duet}")
  tab.visit("/#{codes.trio}")
  tab.store(:local, "table/1/{codes.duet}", "oops")
  tab.reload()
  expect tab.count(css(".place-card")) == 11 and tab.texts(css("h2")) == ["A Friend's Round 2"]
  expect melody(tab) == "la la do do mi mi"
}

test "a table is stored in just this form" {
  tab = open_tab("/#{codes.duet}")
  type_melody(tab, "do hold rest -")
  expect tab.stored_keys(:local).sorted() == ["evening", "table/1/major-0.2-168-4-a020"]
  expect tab.stored(:local, "evening") == `{"last_table":"1/major-0.2-168-4-a020","sittings":{}}`
  expect tab.stored(:local, "table/1/major-0.2-168-4-a020")
    == `{"name":"A Friend's Round","puzzle":"major-0.2-168-4-a020","notes":[0,0,null,null],"holds":[1],"rests":[2],"made_up_rests":[],"is_solved":true}`
}
