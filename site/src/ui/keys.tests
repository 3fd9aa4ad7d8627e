import test_tabs
import ../page_helpers { open_sea }

with test_tabs

test "the keys still zoom after a button has been pressed" {
  set_time_limit(6m)
  tab = open_sea()
  tab.click("Shell")
  tab.press("+")
  expect tab.is_enabled("Zoom out")
}
