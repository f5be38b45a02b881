import test_tabs { BrowserTab, css, open_tab }
import ../codes
import ../player {
  attribute_of, draw, draw_and_hold, is_at, melody, number_in, on_table, open_on_a_phone, point_at,
  position, saves_of, verdict,
}

with test_tabs

test "a stroke draws a note on each beat, and leaves the required notes alone" {
  tab = open_tab("/")
  draw(tab, 1, [4, 4, 4, 4, 5, 5, 6, 7])
  expect melody(tab) == "do sol mi sol la fa ti do"
}

test "the guest's copy appears while the line is still being drawn" {
  tab = open_tab("/")
  point_at(tab, 7, 4)
  tab.pointer_down()
  copy_path = tab.attribute(css(".voice:not(.leader) .thread"), "d") else ""
  expect copy_path.starts_with("M -156.3 156.3 ") and copy_path.ends_with(" -255.0 0.0")
  expect tab.attribute(css(".leader .thread"), "d") == copy_path
}

test "a whole stroke is one step to undo, and so is clearing the table" {
  tab = open_tab("/")
  draw(tab, 4, [1, 2])
  tab.click("Undo")
  expect melody(tab) == "do - mi - - fa - -" and tab.is_disabled("Undo")
  tab.click("Redo")
  tab.click("Clear the table")
  expect melody(tab) == "do - mi - - fa - -" and tab.is_disabled("Clear the table")
  tab.click("Undo")
  expect melody(tab) == "do - mi re mi fa - -"
}

test "raising a note by its key, before letting go, keeps the rest of the stroke" {
  tab = open_tab("/")
  draw_and_hold(tab, 4, [2, 2, 2, 2])
  tab.press("up")
  tab.pointer_up()
  expect melody(tab) == "do - mi mi mi fa fa -"
}

test "whatever is done in mid-stroke ends as it would if the stroke had been finished first" {
  set_time_limit(120s)
  (hasty, patient) = (open_tab("/"), open_tab("/", browser: "another"))
  keys = ["up", "down", "3", "delete", "t", "r", "h", "ctrl+z", "ctrl+shift+z"]
  buttons = ["Higher", "Clear the table", "New required notes", "Late for Lunch", "Tea for Two"]
  presses = keys.map(key => (css("#board"), key)) + buttons.map(label => ("{label}", "enter"))

  for index, (target, key) in presses {
    pitches = List.filled(2, index % 8)
    draw(patient, 4, pitches)
    patient.press_in(target, key)
    draw_and_hold(hasty, 4, pitches)
    hasty.press_in(target, key)
    hasty.pointer_up()

    // New notes are dealt at random, so they can only be compared once they've been undone.
    expect target == "New required notes" or melody(hasty) == melody(patient)
    for tab in [hasty, patient] { tab.press("ctrl+z") }
    expect melody(hasty) == melody(patient)
    expect saves_of(hasty) == saves_of(patient)
  }
}

test "in any window, the table stays under the pointer while a stroke ties or unties knots" {
  set_time_limit(120s)
  tab = open_tab("/#{codes.midnight_feast}")
  for (width, height) in [(1280, 680), (1000, 520), (700, 1200), (390, 1000)] {
    tab.resize(width, height)
    for (from, to) in [(2, 6), (6, 2)] {
      tab.scroll_by(css(".verdict"), 0.0, 1000.0)
      draw_and_hold(tab, 3, [from])
      before = tab.bounding_box(css("#board"))
      intervals = tab.bounding_box(css(".intervals"))
      point_at(tab, 3, to)
      expect (tab.count(css(".knot-list li")) == 0) == (to == 2)
      expect tab.bounding_box(css("#board")) == before
      expect tab.bounding_box(css(".intervals")).height == intervals.height
      tab.pointer_up()
    }
  }
}

test "a press in the middle, off the table or on a required note draws nothing" {
  tab = open_tab("/")
  (x, y) = each((10.0, 10.0), (400.0, -400.0), (0.0, -300.0))
  tab.point_at(css("#board"), x, y)
  tab.pointer_down()
  tab.pointer_up()
  expect melody(tab) == "do - mi - - fa - -" and tab.is_disabled("Undo")
}

test "an interrupted touch leaves no mark" {
  tab = open_tab("/")
  (x, y) = position(tab, 2, 3)
  tab.finger_down(css("#board"), x, y)
  expect melody(tab) == "do fa mi - - fa - -"
  tab.cancel_touch()
  expect melody(tab) == "do - mi - - fa - -"
}

test "a bead sits on its ring, on the spoke that has its beat's number" {
  tab = open_tab("/")
  expect tab.attribute(css(".bead", text: "fa"), "transform")
    == "translate(-156.3 156.3) scale(1.25)"
  expect tab.attribute(css(".beat-number", text: "3"), "x") == "394"
}

test "a stroke across the join of thirteen beats lands on the spokes that it passes" {
  tab = open_tab("/")
  tab.click("A Baker's Dozen")
  draw(tab, 11, [2, 3, 4, 4, 5])
  expect melody(tab) == "re ti - la - - do - - mi fa sol la"
}

test "each ring is where its notes are drawn, and has its own name on it" {
  tab = open_tab("/")
  for ring in 0..8 {
    expect tab.count(css(".ring[r='{119 + 34 * ring}']")) == 1

    // The names are the last texts on the cloth, from the lowest note up.
    name = ".ring-name:nth-last-of-type({8 - ring})"
    (x, y) = (number_in(attribute_of(tab, name, "x")), number_in(attribute_of(tab, name, "y")))
    expect is_at((x, y), on_table(-0.5 / 8.0, F64(ring)))
  }
}

fn touch(tab: BrowserTab, finger: Int, beat: Int, pitch: Int) {
  (x, y) = position(tab, beat, pitch)
  tab.finger_down(css("#board"), x, y, finger: finger)
}

fn slide(tab: BrowserTab, finger: Int, beat: Int, pitch: Int) {
  (x, y) = position(tab, beat, pitch)
  tab.finger_move(css("#board"), x, y, finger: finger)
}

test "a pinch on the table draws nothing, and a tap afterward still does" {
  set_time_limit(120s)
  tab = open_on_a_phone("/#{codes.frere_jacques}")
  before = melody(tab)
  touch(tab, 1, 5, 1)
  touch(tab, 2, 13, 1)
  slide(tab, 1, 5, 6)
  slide(tab, 2, 13, 6)
  for finger in [1, 2] { tab.finger_up(finger: finger) }
  expect melody(tab) == before and verdict(tab) == "It's a round!" and tab.is_disabled("Undo")

  touch(tab, 1, 5, 1)
  tab.finger_up()
  expect tab.texts(css(".bead[data-beat='5']")) == ["re"]
}

// On a ring, on the candle, or beside the table.
const landings: List<(F64, F64)> = [(153.0, 0.0), (10.0, 10.0), (440.0, 440.0)]

test "however two fingers come and go on the table, nothing is drawn until both have lifted" {
  set_time_limit(120s)
  (first, tab) = (landings[each(0..landings.size)], open_on_a_phone("/#{codes.frere_jacques}"))
  tab.set_frame_rate(4)
  before = tab.texts(css(".bead"))
  for second in landings {
    for (has_drawn, lifted) in [(false, 1), (false, 2), (true, 1), (true, 2)] {
      tab.finger_down(css("#board"), first.0, first.1)
      if has_drawn { slide(tab, 1, 6, 5) }
      tab.finger_down(css("#board"), -second.0, -second.1, finger: 2)
      expect tab.texts(css(".bead")) == before

      // One lifts, the other moves on, and the first comes back.
      tab.finger_up(finger: lifted)
      slide(tab, 3 - lifted, 9, 6)
      touch(tab, lifted, 2, 7)
      tab.finger_up(finger: 3 - lifted)
      slide(tab, lifted, 3, 7)
      tab.finger_up(finger: lifted)
      expect tab.texts(css(".bead")) == before and tab.is_disabled("Undo")
    }
  }

  touch(tab, 1, 1, 2)
  slide(tab, 1, 2, 2)
  tab.finger_up()
  expect melody(tab).starts_with("mi mi mi do do re")
}

test "a pinch with one finger off the table draws nothing, whichever lands first" {
  set_time_limit(120s)
  tab = open_on_a_phone("/#{codes.frere_jacques}")
  before = melody(tab)
  for finger in each([1, 2], [2, 1]) {
    if finger == 1 {
      touch(tab, 1, 9, 1)
    } else {
      tab.finger_down(css("h2"), 150.0, 10.0, finger: 2)
    }
  }

  slide(tab, 1, 9, 7)
  for finger in [1, 2] { tab.finger_up(finger: finger) }
  expect melody(tab) == before and tab.is_disabled("Undo")
}
