import test_tabs { BrowserTab, css, wait }
import ../page_helpers { color_at, look, open_sea }

with test_tabs

// The sea is paused, so a handful stays where it was thrown.
fn has_food_at(tab: BrowserTab, x: Int, y: Int) -> Bool {
  look(tab)
  color = color_at(tab, x, y)
  color.g > color.b + 50
}

test "a pinch sprinkles nothing, though one finger lands before the other" {
  set_time_limit(6m)
  tab = open_sea()
  tab.click("Food")
  tab.finger_down(css("canvas"), 700.0, 60.0, finger: 1)
  wait(100ms)
  tab.finger_down(css("canvas"), 500.0, 60.0, finger: 2)
  for finger in [1, 2] { tab.finger_up(finger) }
  expect not has_food_at(tab, 700, 60)
}
