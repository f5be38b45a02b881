import test_tabs { css, open_tab }

with test_tabs

test "How to play says how to move a guest" {
  tab = open_tab("/")
  tab.click("How to play")
  expect tab.has_text(css("dialog"), "press the guest's beat beside “Move a guest”")
}
