// What a player does and sees, for the page tests. The geometry here is worked out afresh.
import json
import math { tau }
import test_tabs { BrowserTab, css, open_blank_tab, role }
import ./rules/composer { compose }
import ./rules/model { signs_of }
import ./rules/puzzle_code
import ./rules/round { Round }
import ./sound/speakers { Cue, Speakers }
import ./state/saved_table { SavedTable }

pub data Ears {}

pub Ears is Speakers {
  fn rehearse(self, _cues: List<Cue>) {}
  fn play(self, _cues: List<Cue>, _length: Duration, _wait: Duration) {}
  fn hush(self) {}
}

// Opens the page on a saved melody with no pins.
pub fn open_round(round: Round) -> BrowserTab {
  try_open_round(round) else panic("no round was found for its setting")
}

// A save needs a hidden round, so this is none if no round is found for the setting.
pub fn try_open_round(round: Round) -> BrowserTab? {
  places = round.setting.places()
  saved = SavedTable {
    name: "Tea for Two",
    puzzle: puzzle_code.write(try compose(round.setting, 0, 0)),
    notes: round.melody.pitches(),
    holds: places.filter(place => round.sign(place) == :hold),
    rests: places.filter(place => round.sign(place) == :rest),
    made_up_rests: [],
    is_solved: false,
  }

  tab = open_blank_tab()
  tab.store(:local, "table/{saved.name}", json.encode(saved))
  tab.visit("/")
  tab
}

pub fn open_on_a_phone(address: Str, height: Int = 740) -> BrowserTab {
  tab = open_blank_tab()
  tab.add_touch_screen()
  tab.resize(360, height)
  tab.visit(address)
  tab
}

// Beats are counted from 1, as they are on the table's rim.
pub fn position(tab: BrowserTab, beat: Int, pitch: Int) -> (F64, F64) {
  on_table(F64(beat - 1) / F64(tab.count(css(".spoke"))), F64(pitch))
}

// The point that's some part of a lap round the table, on a ring or between two.
pub fn on_table(laps: F64, ring: F64) -> (F64, F64) {
  radius = 119.0 + 34.0 * ring
  (radius * (tau * laps).sin(), -radius * (tau * laps).cos())
}

pub fn attribute_of(tab: BrowserTab, selector: Str, name: Str) -> Text {
  tab.attribute(css(selector), name) else panic("it has no such attribute")
}

pub fn number_in(text: Str) -> F64 {
  text.replace("rotate(", "").replace(")", "").to_float() else panic("that isn't a number")
}

pub fn center_of(tab: BrowserTab, circle: Str) -> (F64, F64) {
  (number_in(attribute_of(tab, circle, "cx")), number_in(attribute_of(tab, circle, "cy")))
}

// The points of an SVG path or translation.
pub fn points_in(svg: Str) -> List<(F64, F64)> {
  spaced = svg.replace("(", " ").replace(")", " ").replace("M", " ")
  numbers = spaced.words().list().filter_map(word => word.to_float())
  List.filled_by(numbers.size / 2, index => (numbers[2 * index], numbers[2 * index + 1]))
}

// The page rounds each coordinate to a tenth.
pub fn is_at(point: (F64, F64), expected: (F64, F64)) -> Bool {
  (point.0 - expected.0).hypot(point.1 - expected.1) < 0.1
}

pub fn point_at(tab: BrowserTab, beat: Int, pitch: Int) {
  (x, y) = position(tab, beat, pitch)
  tab.point_at(css("#board"), x, y)
}

// Draws these pitches in one stroke, clockwise from a beat.
pub fn draw(tab: BrowserTab, first_beat: Int, pitches: [Int]) {
  draw_and_hold(tab, first_beat, pitches)
  tab.pointer_up()
}

pub fn draw_and_hold(tab: BrowserTab, first_beat: Int, pitches: [Int]) {
  for index, pitch in pitches {
    point_at(tab, first_beat + index, pitch)
    if index == 0 { tab.pointer_down() }
  }
}

// A word for each beat, as the table shows it, with a dash for one that's undrawn.
pub fn melody(tab: BrowserTab) -> Text {
  has_rests = tab.count(css("#board .rest")) > 0
  names = List.filled_by(tab.count(css(".spoke")), place => {
    beat = "[data-beat='{place + 1}']"
    if has_rests and tab.count(css("#board .rest{beat}")) == 1 { return "rest" }
    name: Text = tab.texts(css(".bead{beat}")).first() else "-"
    if name.is_empty() and tab.count(css(".hold{beat}")) == 1 { "hold" } else { name }
  })

  names.join(" ")
}

pub fn verdict(tab: BrowserTab) -> Text { tab.texts(css(".verdict")).join("") }

pub fn guests(tab: BrowserTab) -> List<Text> { tab.texts(css(".guest-list button")) }

// The beats that have pins.
pub fn pins(tab: BrowserTab) -> List<Int> {
  List
    .filled_by(tab.count(css(".spoke")), place => place + 1)
    .filter(beat => tab.count(css(".required[data-beat='{beat}']")) == 1)
}

pub fn knots(tab: BrowserTab) -> List<Text> { tab.texts(css(".knot-list li")) }

// The rings, the beats, the guests and the intervals, as the page shows them.
pub fn setting_shown(tab: BrowserTab) -> List<Text> {
  tab.texts(css(".ring-name, .beat-number, .guest-list button, .intervals tbody tr"))
}

pub fn solve_by_hints(tab: BrowserTab) {
  while tab.is_enabled("Hint") { tab.click("Hint") }
}

// Goes to a beat by the keyboard, and presses a key there.
pub fn press_on(tab: BrowserTab, beat: Int, key: Str) {
  while not tab.has_text(css(".note-bar"), "Beat {beat}:") { tab.press_in(css("#board"), "right") }
  tab.press_in(css("#board"), key)
}

pub fn type_melody(tab: BrowserTab, words: Str) {
  for place, sign in signs_of(words) {
    press_on(tab, place + 1, match sign {
      :note(pitch) => "{pitch + 1}"
      :hold => "t"
      :rest => "r"
      :undrawn => "delete"
    })
  }
}

pub fn move_guest(tab: BrowserTab, guest: Str, beat: Int) {
  tab.click("{guest} comes in on")
  tab.click(role(:option, "Beat {beat}"))
}

// The form starts as a copy of the present table, and `toggled` has the seats to press in it.
pub fn lay_table(tab: BrowserTab, beats: Int? = none, pin_count: Int? = none, toggled: [Str] = []) {
  tab.click("Lay your own")
  if beats is some(count) { tab.type("Beats", "{count}") }
  if pin_count is some(count) { tab.type("Required notes", "{count}") }
  for label in toggled { tab.click(label) }
  tab.click("Lay the table")
}

pub fn remove_this_table(tab: BrowserTab) {
  for label in ["Remove this table", "Remove"] { tab.click(label) }
}

// The labels of the place cards that come after the ten.
pub fn added_cards(tab: BrowserTab) -> List<Text> {
  List.filled_by(tab.count(css(".place-card")) - 10, index => {
    tab.name_of(css(".place-card:nth-of-type({index + 11})"))
  })
}

// The link that the Share dialog shows, as an address that a test can open.
pub fn shown_link(tab: BrowserTab) -> Text { "/#{tab.value("Link").cut('#').1 else ""}" }

// Everything that the browser has saved.
pub fn saves_of(tab: BrowserTab) -> Map<Text, Text?> {
  Map.of(tab.stored_keys(:local), key => (copy key, tab.stored(:local, key)))
}
