import test_tabs { css, wait }
import ../page_helpers { open_sea }

with test_tabs

test "a grain at the top of the window can be read" {
  set_time_limit(6m)
  tab = open_sea()
  for _ in 0..3 { tab.click("Zoom in") }
  tab.scroll_by(css("canvas"), 0.0, 900.0)
  tab.point_at(css("canvas"), 500.0, 20.0)
  wait(200ms)
  expect tab.bounding_box(css(".label")).y >= 0.0
}
