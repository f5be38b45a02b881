// What a player does and sees, for the page tests. The geometry here is worked out afresh.
import math { tau }
import test_tabs { BrowserTab, css }

// Beats are counted from 1, as they are on the table's rim.
pub fn position(tab: BrowserTab, beat: Int, pitch: Int) -> (F64, F64) {
  angle = tau * F64(beat - 1) / F64(tab.count(css(".spoke")))
  radius = 119.0 + 34.0 * F64(pitch)
  (radius * angle.sin(), -radius * angle.cos())
}

pub fn point_at(tab: BrowserTab, beat: Int, pitch: Int) {
  (x, y) = position(tab, beat, pitch)
  tab.point_at(css("#board"), x, y)
}

// Draws these pitches in one stroke, clockwise from a beat.
pub fn draw(tab: BrowserTab, first_beat: Int, pitches: [Int]) {
  for index, pitch in pitches {
    point_at(tab, first_beat + index, pitch)
    if index == 0 { tab.pointer_down() }
  }

  tab.pointer_up()
}

// The names on the beads, with a dash for each beat that has none.
pub fn melody(tab: BrowserTab) -> Text {
  names = List.filled_by(tab.count(css(".spoke")), place => {
    tab.texts(css(".bead[data-beat='{place + 1}']")).first() else "-"
  })

  names.join(" ")
}

pub fn verdict(tab: BrowserTab) -> Text { tab.texts(css(".verdict")).join("") }

pub fn solve_by_hints(tab: BrowserTab) {
  while tab.is_enabled("Hint") { tab.click("Hint") }
}
