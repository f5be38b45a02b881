import test_tabs { css, open_blank_tab, open_tab }
import ../codes
import ../player { added_cards, melody, remove_this_table, solve_by_hints, type_melody }

with test_tabs

test "each table keeps its melody, even after a reload" {
  tab = open_tab("/")
  tab.click("Hint")
  tab.click("Three's Company")
  tab.click("Hint")
  tab.reload()
  expect tab.texts(css("h2")) == ["Three's Company"]
  expect melody(tab) == "do re - fa - - do - - - mi -"
  tab.click("Tea for Two")
  expect melody(tab) == "do re mi - - fa - -"
}

test "a table stays solved after it's cleared" {
  tab = open_tab("/")
  solve_by_hints(tab)
  tab.click("Clear the table")
  tab.reload()
  expect tab.texts(css(".solved")) == ["1"] and melody(tab) == "do - mi - - fa - -"
}

test "an undo is saved too" {
  tab = open_tab("/")
  tab.click("Hint")
  tab.click("Undo")
  tab.reload()
  expect melody(tab) == "do - mi - - fa - -"
}

test "two tabs at different tables keep each other's work" {
  (first, second) = (open_tab("/"), open_tab("/"))
  second.click("Three's Company")
  first.click("Hint")
  second.click("Hint")
  second.click("Tea for Two")
  expect melody(second) == "do re mi - - fa - -"
}

test "when two tabs are at the same table, one takes up the other's new pins" {
  (first, second) = (open_tab("/"), open_tab("/"))
  first.click("New required notes")
  pins = first.texts(css(".bead.required"))
  second.click("Hint")
  first.reload()
  expect melody(first) == melody(second) and first.count(css(".bead")) == 4
  expect first.texts(css(".bead.required")) == pins and pins != ["do", "mi", "fa"]
}

test "one note in a tab that was left open doesn't wipe out a round made in another" {
  set_time_limit(120s)
  (forgotten, busy) = (open_tab("/"), open_tab("/"))
  solve_by_hints(busy)
  for key in ["left", "4"] { forgotten.press_in(css("#board"), key) }
  busy.reload()
  expect melody(busy) == "do re mi do mi fa sol fa"
}

test "a save that has been tampered with can't set an impossible puzzle, or move a pin" {
  tab = open_blank_tab()
  sitting = each(
    `"puzzle":"major-0.4-168-4-a1c0bd44","notes":[0,1,2,0,1,3,4,4]`,
    `"puzzle":"major-0.4-168-4-a1c02d44","notes":[7,null,null,null,null,null,null,null]`,
    `"puzzle":"major-0.4-168-4-a1c02d44","notes":[0,1,2,0,2,3,4,4,4]`,
    `"puzzle":7`,
  )
  tab.store(:local, "evening", `{"sittings":{"Tea for Two":{"is_solved":false,` + sitting + `}}}`)
  tab.visit("/")
  expect melody(tab) == "do - mi - - fa - -"
}

test "a save from before there was rhythm opens as it was left" {
  tab = open_blank_tab()
  sitting = `{"puzzle":"major-0.4-168-4-a1c02d44","notes":[0,0,2,null,2,3,4,4],"is_solved":true}`
  tab.store(
    :local,
    "evening",
    `{"last_table":"Tea for Two","sittings":{"Tea for Two":` + sitting + `}}`,
  )
  tab.visit("/")
  expect melody(tab) == "do do mi - mi fa sol sol" and tab.texts(css(".solved")) == ["1"]
}

test "tables from before each had a key of its own can be changed, reopened and removed" {
  tab = open_blank_tab()
  old_tables = [
    `"Your Own Table":{"puzzle":"major-0.2-168-4-e424","notes":[4,2,null,4],"is_solved":false}`,
    `"A Friend's Round":{"puzzle":"major-0.2-168-4-a020","notes":[0,0,2,0],"is_solved":true}`,
  ]
  tab.store(
    :local,
    "evening",
    `{"last_table":"Your Own Table","sittings":{` + old_tables.join(",") + `}}`,
  )
  tab.visit("/")
  expect melody(tab) == "sol mi - sol"
  tab.click("Clear the table")
  for link in ["/#{codes.trio}", "/#{codes.duet}"] { tab.visit(link) }
  expect tab.texts(css("h2")) == ["A Friend's Round"] and tab.count(css(".place-card")) == 13

  remove_this_table(tab)
  tab.reload()
  expect added_cards(tab) == ["Your Own Table", "A Friend's Round 2, solved"]
  tab.click("Your Own Table")
  expect melody(tab) == "sol - - -" and tab.count(css(".place-card")) == 12
}

test "the page says when storage is full, and saves every table once there's room" {
  warning = "Your changes couldn't be saved on this device."
  tab = open_tab("/")
  tab.set_storage_full(true)
  tab.visit("/#{codes.duet}")
  tab.click("Tea for Two")
  expect tab.is_visible(warning) and tab.count(css(".toast")) == 1

  tab.set_storage_full(false)
  tab.click("Hint")
  expect not tab.is_visible(warning)
  tab.reload()
  tab.click("A Friend's Round, solved")
  expect melody(tab) == "do do mi do"
}

test "an older save's hints give no needless rests either" {
  tab = open_blank_tab()
  sitting = `{"puzzle":"minor-0.3.5-168-2-erh77rc4","notes":[4,null,7,null,null,null,2,null],"is_solved":true}`
  tab.store(
    :local,
    "evening",
    `{"last_table":"A Friend's Round","sittings":{"A Friend's Round":` + sitting + `}}`,
  )
  tab.visit("/")
  solve_by_hints(tab)
  expect tab.texts(css("h2")) == ["A Friend's Round"] and not melody(tab).contains("rest")
}

test "a friend's rests come back by hints, after the table is cleared and reloaded" {
  tab = open_tab("/#{codes.frere_jacques_with_rests}")
  tab.click("Clear the table")
  tab.reload()
  solve_by_hints(tab)
  expect melody(tab) == "do re mi do do re mi do mi fa sol rest mi fa sol rest"
}

test "a save that can't be read loses only its own table" {
  tab = open_tab("/#{codes.duet}")
  tab.visit("/#{codes.trio}")
  tab.store(:local, "table/1/{codes.duet}", "oops")
  tab.reload()
  expect tab.count(css(".place-card")) == 11 and tab.texts(css("h2")) == ["A Friend's Round 2"]
  expect melody(tab) == "la la do do mi mi"
}

test "a table is stored in just this form" {
  tab = open_tab("/#{codes.duet}")
  type_melody(tab, "do hold rest -")
  expect tab.stored_keys(:local).sorted() == ["evening", "table/1/major-0.2-168-4-a020"]
  expect tab.stored(:local, "evening") == `{"last_table":"1/major-0.2-168-4-a020","sittings":{}}`
  expect tab.stored(:local, "table/1/major-0.2-168-4-a020")
    == `{"name":"A Friend's Round","puzzle":"major-0.2-168-4-a020","notes":[0,0,null,null],"holds":[1],"rests":[2],"made_up_rests":[],"is_solved":true}`
}

test "an older save keeps its holds and rests, under a key of its own or not" {
  tab = open_blank_tab()
  sitting = `{"puzzle":"major-0.4-168-4-01202344","notes":[2,0,null,5,5,null,7,2],"holds":[0,4],"rests":[2],"is_solved":false}`
  if each(true, false) {
    tab.store(:local, "table/Tea for Two", sitting)
  } else {
    tab.store(:local, "evening", `{"sittings":{"Tea for Two":` + sitting + `}}`)
  }

  tab.visit("/")
  expect melody(tab) == "hold do rest la hold - do mi"
}

test "an older save's rests come back by hints only at one of the ten tables, where none is made up" {
  (name, has_rests) = each(("Tea for Two", true), ("A Friend's Round", false))
  tab = open_blank_tab()
  sitting = `{"puzzle":"major-0.2-168-4-a0r0","notes":[0,null,null,null],"is_solved":true}`
  tab.store(:local, "evening", "\{\"last_table\":\"{name}\",\"sittings\":\{\"{name}\":{sitting}}}")
  tab.visit("/")
  solve_by_hints(tab)
  expect tab.texts(css("h2")) == [name] and melody(tab).contains("rest") == has_rests
}
