import test_tabs { BrowserTab, css, open_tab }
import ../player {
  attribute_of, center_of, draw, is_at, knots, on_table, open_round, points_in, press_on, verdict,
}
import ../rules/model { crowded_scribble, round_from, sour_moments }

with test_tabs

test "a clash is knotted between the two voices, and echoed where it's heard again" {
  tab = open_tab("/")
  expect verdict(tab) == "5 notes to draw"
  draw(tab, 5, [1])
  expect verdict(tab) == "4 notes to draw, 1 knot to untie"
  expect knots(tab) == ["Second clashes: beat 1 (do) against beat 5 (re)"]
  expect tab.attribute(css(":not(.echo) > .mark"), "transform") == "translate(0.0 -136.0)"
  expect tab.attribute(css(".echo > .mark"), "transform") == "translate(0.0 136.0)"
  expect tab.count(css(".culprit[data-beat='1'], .culprit[data-beat='5']")) == 2
  expect tab.texts(css("tr:has(.broken)")) == ["Second 1 clash fine"]
}

test "a leap across the join keeps the candle from lighting, until it's mended" {
  tab = open_tab("/")
  draw(tab, 1, [0, 1, 2, 2, 2, 3, 4, 5])
  expect verdict(tab) == "1 knot to untie" and tab.count(css(".flame")) == 0
  expect knots(tab) == ["Sixth is too far: beat 8 (la) to beat 1 (do)"]
  expect tab.attribute(css(":not(.echo) > .mark"), "transform") == "translate(-78.1 -188.5)"
  expect tab.attribute(css(".echo > .mark"), "transform") == "translate(78.1 188.5)"
  expect tab.texts(css(".broken")) == ["too far"]

  draw(tab, 8, [4])
  expect verdict(tab) == "It's a round!" and tab.count(css(".flame")) == 1
  expect tab.count(css(".knot")) == 0
}

test "the table of intervals gives the first table's rules" {
  expect open_tab("/").texts(css(".intervals tbody tr")) == [
    "Unison 0 sweet fine",
    "Second 1 clash fine",
    "Third 2 sweet fine",
    "Fourth 3 sweet fine",
    "Fifth 4 sweet fine",
    "Sixth 5 sweet too far",
    "Seventh 6 clash too far",
    "Octave 7 sweet too far",
    "Tritone fa and ti clash too far",
  ]
}

test "pointing at a knot in the list singles it out on the table" {
  tab = open_tab("/")
  draw(tab, 4, [7, 6])
  tab.hover(css(".knot-list li", showing: "Seventh"))
  expect tab.count(css(".knot")) == 3 and tab.count(css(".knot.faded")) == 2
  expect tab.count(css(".knot:not(.faded) .culprit[data-beat='1']")) == 1
  tab.hover("Hint")
  expect tab.count(css(".knot.faded")) == 0
}

test "Tab reaches the list of knots, and singles one out on the table" {
  tab = open_tab("/")
  draw(tab, 4, [7, 6])
  tab.focus("This table's intervals")
  tab.press("tab")
  expect tab.count(css(".knot.faded")) == 2
  tab.focus("Hint")
  expect tab.count(css(".knot.faded")) == 0
}

// Where each knot is tied, followed by its echoes.
fn marks_of(tab: BrowserTab, knot: Str) -> List<(F64, F64)> {
  List.filled_by(tab.count(css("{knot} .mark")), index => {
    points_in(attribute_of(tab, "{knot} > g:nth-of-type({index + 1}) > .mark", "transform"))[0]
  })
}

test "at a table of six, each knot lights its two notes, and is tied wherever they clash" {
  set_time_limit(120s)
  (round, moments) = (crowded_scribble(), sour_moments(crowded_scribble()))
  tab = open_round(round)
  causes = Set.of(moments.map(moment => (moment.is_leap, moment.places())))
  expect verdict(tab) == "1 note to draw, {causes.size} knots to untie"
  expect tab.count(css(":not(.echo) > .mark")) == causes.size

  // There are too many knots to show all their echoes, so each is seen from both of its beats.
  var echoes = 0
  for _ in 0..13 {
    tab.click("Next beat")
    echoes += tab.count(css(".echo > .mark"))
  }

  expect echoes == 2 * (moments.size - causes.size)

  names = ["la", "ti", "fa", "do", "-", "re", "high la", "sol", "mi", "do", "ti", "re", "sol"]
  lines = knots(tab).map(line => line.lower_ascii())
  for moment in moments {
    [first, second] =
      moment.places().map(place => "beat {place + 1} ({names[place]})") else panic("there are two")
    if moment.is_leap {
      expect lines.has("{moment.interval} is too far: {first} to {second}")
      continue
    }

    // The table has the knots in the same order as the list.
    line = "{moment.interval} clashes: {first} against {second}"
    number = 1 + (lines.find(line) else panic("it isn't listed"))
    knot = ".ring-names" + " + .knot".repeat(number)
    for place in moment.places() {
      glow = center_of(tab, "{knot} > .culprit[data-beat='{place + 1}']")
      bead = points_in(attribute_of(tab, ".bead[data-beat='{place + 1}']", "transform"))
      expect is_at(glow, bead[0])
    }

    tab.focus(css(".knot-list li:nth-child({number})"))
    between = on_table(F64(moment.beat) / 13.0, F64(moment.from.pitch + moment.to.pitch) / 2.0)
    expect marks_of(tab, knot).any(mark => is_at(mark, between))
  }
}

test "Tab singles out each knot in turn, just as pointing at its line does" {
  set_time_limit(120s)
  tab = open_round(crowded_scribble())
  tab.focus("This table's intervals")
  tabbed = List.filled_by(tab.count(css(".knot")), _ => {
    tab.press("tab")
    expect tab.count(css(".knot:not(.faded)")) == 1
    marks_of(tab, ".knot:not(.faded)")
  })

  for index, marks in tabbed {
    tab.hover(css(".knot-list li:nth-child({index + 1})"))
    expect marks_of(tab, ".knot:not(.faded)") == marks
  }
}

test "past eight knots, only a singled-out knot has echoes, or else the selected beat's" {
  set_time_limit(120s)
  tab = open_round(round_from([0, 9], "do ".repeat(9) + "re ".repeat(9)))
  expect tab.count(css(".knot")) == 9 and tab.count(css(".mark")) == 9

  tab.click("Previous beat")
  expect tab.count(css(".echo")) == 1 and tab.count(css("[data-beat='18'] ~ .echo")) == 1
  tab.focus(css(".knot-list li:nth-child(2)"))
  expect tab.count(css(".echo")) == 1 and tab.count(css("[data-beat='2'] ~ .echo")) == 1

  press_on(tab, 18, "r")
  expect tab.count(css(".knot")) == 8 and tab.count(css(".echo")) == 8
}
