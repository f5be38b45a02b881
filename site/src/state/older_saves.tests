import test_tabs { css, open_blank_tab }
import ../codes
import ../player { added_cards, melody, remove_this_table, solve_by_hints }

with test_tabs

test "a save from before there was rhythm opens as it was left" {
  tab = open_blank_tab()
  sitting = `{"puzzle":"major-0.4-168-4-a1c02d44","notes":[0,0,2,null,2,3,4,4],"is_solved":true}`
  tab.store(
    :local,
    "evening",
    `{"last_table":"Tea for Two","sittings":{"Tea for Two":` + sitting + `}}`,
  )
  tab.visit("/")
  expect melody(tab) == "do do mi - mi fa sol sol" and tab.texts(css(".solved")) == ["1"]
}

test "tables from before each had a key of its own can be changed, reopened and removed" {
  tab = open_blank_tab()
  old_tables = [
    `"Your Own Table":{"puzzle":"major-0.2-168-4-e424","notes":[4,2,null,4],"is_solved":false}`,
    `"A Friend's Round":{"puzzle":"major-0.2-168-4-a020","notes":[0,0,2,0],"is_solved":true}`,
  ]
  tab.store(
    :local,
    "evening",
    `{"last_table":"Your Own Table","sittings":{` + old_tables.join(",") + `}}`,
  )
  tab.visit("/")
  expect melody(tab) == "sol mi - sol"
  tab.click("Clear the table")
  for link in ["/#{codes.trio}", "/#{codes.duet}"] { tab.visit(link) }
  expect tab.texts(css("h2")) == ["A Friend's Round"] and tab.count(css(".place-card")) == 13

  remove_this_table(tab)
  tab.reload()
  expect added_cards(tab) == ["Your Own Table", "A Friend's Round 2, solved"]
  tab.click("Your Own Table")
  expect melody(tab) == "sol - - -" and tab.count(css(".place-card")) == 12
}

test "an older save's hints give no needless rests either" {
  tab = open_blank_tab()
  sitting = `{"puzzle":"minor-0.3.5-168-2-erh77rc4","notes":[4,null,7,null,null,null,2,null],"is_solved":true}`
  tab.store(
    :local,
    "evening",
    `{"last_table":"A Friend's Round","sittings":{"A Friend's Round":` + sitting + `}}`,
  )
  tab.visit("/")
  solve_by_hints(tab)
  expect tab.texts(css("h2")) == ["A Friend's Round"] and not melody(tab).contains("rest")
}

test "an older save keeps its holds and rests, under a key of its own or not" {
  tab = open_blank_tab()
  sitting = `{"puzzle":"major-0.4-168-4-01202344","notes":[2,0,null,5,5,null,7,2],"holds":[0,4],"rests":[2],"is_solved":false}`
  if each(true, false) {
    tab.store(:local, "table/Tea for Two", sitting)
  } else {
    tab.store(:local, "evening", `{"sittings":{"Tea for Two":` + sitting + `}}`)
  }

  tab.visit("/")
  expect melody(tab) == "hold do rest la hold - do mi"
}

test "an older save's rests come back by hints only at one of the ten tables, where none is made up" {
  (name, has_rests) = each(("Tea for Two", true), ("A Friend's Round", false))
  tab = open_blank_tab()
  sitting = `{"puzzle":"major-0.2-168-4-a0r0","notes":[0,null,null,null],"is_solved":true}`
  tab.store(:local, "evening", "\{\"last_table\":\"{name}\",\"sittings\":\{\"{name}\":{sitting}}}")
  tab.visit("/")
  solve_by_hints(tab)
  expect tab.texts(css("h2")) == [name] and melody(tab).contains("rest") == has_rests
}
