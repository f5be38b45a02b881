import test_tabs { css, open_tab }
import ../codes
import ../player { Ears, press_on }
import ../sound/speakers { Speakers }

with test_tabs, Speakers = Ears {}

test "each shortcut does its job from every stop that Tab makes" {
  set_time_limit(240s)
  tab = open_tab("/#{codes.duet}")
  tab.set_frame_rate(1)

  // With a gap, no key completes a round, which would start the singing.
  press_on(tab, 4, "delete")
  press_on(tab, 2, "7")
  tab.focus("How to play")
  before = tab.texts(css(".bead"))

  // The list of knots is the last stop.
  for _ in 0..60 {
    is_last = tab.is_focused(css(".knot-list li:first-child"))
    for key in ["t", "r"] {
      tab.press(key)
      expect tab.texts(css(".note-bar p"))
        == [if key == "t" { "Beat 2: do, held" } else { "Beat 2: rest" }]
    }

    for key in ["ctrl+z", "ctrl+z", "s"] { tab.press(key) }
    expect tab.is_visible("Stop") and tab.texts(css(".bead")) == before
    tab.press("s")
    expect tab.is_visible("Sing it")
    tab.press("h")
    expect tab.texts(css(".bead")) != before
    tab.press("ctrl+z")
    if is_last { return }
    tab.press("tab")
  }

  panic("Tab never reached the knots")
}
