import test_tabs { css, wait }
import ../page_helpers { open_sea, play_for }

with test_tabs

test "a grain at the top of the window can be read" {
  set_time_limit(6m)
  tab = open_sea()
  for _ in 0..3 { tab.click("Zoom in") }
  tab.scroll_by(css("canvas"), 0.0, 900.0)
  tab.point_at(css("canvas"), 500.0, 20.0)
  wait(200ms)
  expect tab.bounding_box(css(".label")).y >= 0.0
}

test "the label is inside the window wherever the pointer is" {
  set_time_limit(6m)
  tab = open_sea()
  for _ in 0..3 { tab.click("Zoom in") }
  tab.scroll_by(css("canvas"), 0.0, 900.0)
  for width in [960, 360] {
    tab.resize(width, 600)
    for x in [1, width / 2 - 1, width / 2 + 1, width - 1] {
      for y in [1, 70, 110, 400] {
        tab.point_at(css("canvas"), F64(x), F64(y))
        wait(100ms)
        box = tab.bounding_box(css(".label"))
        expect box.x >= 0.0 and box.x + box.width <= F64(width) and box.y >= 0.0
      }
    }
  }
}

test "a grain near the top of an airless bed isn't called safe" {
  set_time_limit(6m)
  tab = open_sea()
  tab.click("Cut off")
  play_for(tab, 7s)
  tab.point_at(css("canvas"), 250.0, 250.0)
  wait(200ms)
  expect tab.texts(css(".label small")) == ["Out of reach until the oxygen gets here"]
}
