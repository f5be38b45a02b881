// Writing holds and rests.
import test_tabs { css, open_tab }
import ../player { Ears, draw, knots, melody, open_on_a_phone, press_on, type_melody, verdict }
import ../sound/speakers { Speakers }

with test_tabs, Speakers = Ears {}

test "a held beat is named in its knot, which a rest unties and one Undo brings back" {
  tab = open_tab("/")
  type_melody(tab, "do re mi hold mi fa sol fa")
  expect knots(tab) == ["Second clashes: beat 4 (mi) against beat 8 (fa)"]
  tab.click("Rest")
  expect verdict(tab) == "It's a round!" and tab.is_visible("Beat 8: rest")
  tab.click("Undo")
  expect melody(tab) == "do re mi hold mi fa sol fa" and verdict(tab) == "1 knot to untie"
}

test "no leap is judged across a rest, but one is out of a hold" {
  tab = open_tab("/")
  type_melody(tab, "do re mi do mi fa do' rest")
  expect verdict(tab) == "It's a round!" and tab.is_visible("1 rest left")
  tab.click("Hold")
  expect knots(tab) == ["Octave is too far: beat 8 (high do) to beat 1 (do)"]
  expect tab.is_visible("Beat 8: high do, held") and tab.is_visible("2 rests left")
}

test "a hold or a rest that's against the rules changes nothing, and the page says why" {
  tab = open_tab("/")
  type_melody(tab, "do re mi rest mi fa sol rest")
  expect verdict(tab) == "It's a round!" and tab.is_visible("0 rests left")
  for (beat, key, reason) in [
    (2, "r", "No rests are left. Only a quarter of the beats may be rests."),
    (3, "t", "A required beat always starts a note."),
    (5, "t", "A hold can't follow a rest or an undrawn beat."),
  ] {
    press_on(tab, beat, key)
    expect melody(tab) == "do re mi rest mi fa sol rest" and tab.is_visible(reason)
  }

  tab.click("Undo")
  expect melody(tab) == "do re mi rest mi fa sol -" and tab.count(css(".refusal span")) == 0
}

test "a held note is moved whole, split by a pitch and cut by a rest, each in one step" {
  tab = open_tab("/#major-0.4-168-4-00000000")
  type_melody(tab, "do hold hold mi hold sol sol sol")
  press_on(tab, 4, "t")
  expect tab.is_visible("A note lasts four beats at most.")

  starts = ["do hold hold", "re hold hold", "re fa hold", "re rest -", "re re -"]
  for index, (beat, key) in [(1, "up"), (2, "4"), (2, "r"), (2, "up")] {
    press_on(tab, beat, key)
    expect melody(tab) == "{starts[index + 1]} mi hold sol sol sol"
  }

  for start in reverse starts[..4] {
    tab.click("Undo")
    expect melody(tab) == "{start} mi hold sol sol sol"
  }
}

test "a stroke moves a note with its holds, and starts a note on a hold or a rest" {
  tab = open_tab("/#major-0.4-168-4-t0tttr00")
  draw(tab, 8, [2])
  expect melody(tab) == "hold do hold hold hold rest do mi"
  draw(tab, 4, [4])
  draw(tab, 6, [1])
  expect melody(tab) == "hold do hold sol hold re do mi"
  press_on(tab, 1, "up")
  press_on(tab, 2, "delete")
  expect melody(tab) == "fa - - sol hold re do mi"
}

test "one hint moves a note with its hold, and a reload keeps the rhythm before and after" {
  tab = open_tab("/")
  type_melody(tab, "do hold mi rest mi fa fa hold")
  tab.reload()
  expect knots(tab) == ["Second clashes: beat 3 (mi) against beat 7 (fa)"]
  tab.click("Hint")
  tab.reload()
  expect melody(tab) == "do hold mi rest mi fa mi hold" and verdict(tab) == "It's a round!"
}

test "a hold made in one tab goes when another rubs out its note" {
  (first, second) = (open_tab("/"), open_tab("/"))
  type_melody(first, "do rest mi sol hold")
  expect melody(second) == "do rest mi sol hold fa - -"
  press_on(second, 4, "delete")
  expect melody(first) == "do rest mi - - fa - -"
}

test "a finger can write a hold and a rest on a phone, and is told when it can't" {
  set_time_limit(120s)
  tab = open_on_a_phone("/")
  for label in [
    "Next beat", "Next beat", "Hold", "Next beat", "Next beat", "Rest", "Previous beat", "Hold",
  ] {
    tab.tap(label)
  }

  expect melody(tab) == "do hold mi rest - fa - -"
  expect tab.is_visible("A required beat always starts a note.")
}
