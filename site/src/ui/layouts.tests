import shading { vec2 }
import test_tabs { css, wait }
import ../page_helpers { open_sea }

with test_tabs

test "the code and the style sheet agree on the panel's room, and on which windows are upright" {
  set_time_limit(6m)
  tab = open_sea()
  tab.press("c")
  wait(200ms)
  expect tab.bounding_box(css(".core")).x == 960.0 - F64(panel_room)

  for (width, height, upright) in [
    (640, 481, true), (641, 481, false), (640, 480, false), (560, 480, false), (559, 480, true),
  ] {
    tab.resize(width, height)
    wait(200ms)
    spans_window = tab.bounding_box(css(".core")).width == F64(width - 16)
    expect (width, height, spans_window, is_upright(vec2(F32(width), F32(height))))
      == (width, height, upright, upright)
  }
}

test "a core folds the toolbar and the heading under 600 high, or under 700 up to 640 wide" {
  set_time_limit(6m)
  tab = open_sea(1280, 720, has_touch_screen: each(false, true))
  tab.press("c")
  for (width, height, folds) in [
    (641, 599, true), (640, 699, true), (1280, 599, true), (641, 600, false), (640, 700, false),
  ] {
    tab.resize(width, height)
    wait(200ms)
    shown =
      ["More controls", "Drop a layer", "Who Stirred the Seabed"].map(name => tab.is_visible(name))
    expect (width, height, shown) == (width, height, [folds, not folds, not folds])
  }
}
