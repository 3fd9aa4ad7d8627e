import test_tabs { css, wait }
import ../page_helpers { open_sea }

with test_tabs

test "the keys still zoom after a button has been pressed" {
  set_time_limit(6m)
  tab = open_sea()
  tab.click("Shell")
  tab.press("+")
  expect tab.is_enabled("Zoom out")
}

test "the view's keys work wherever the focus is, but the slider keeps its arrows" {
  set_time_limit(6m)
  tab = open_sea()
  tab.click("Take a core")
  wait(200ms)
  var slider_visits = 0
  for _ in 0..tab.count(css("button:enabled, input")) + 1 {
    tab.press("tab")
    is_on_slider = tab.is_focused("Oxygen")
    if is_on_slider { slider_visits += 1 }
    tab.press("+")
    expect tab.is_enabled("Zoom out")
    tab.press("0")
    expect tab.is_disabled("Zoom out")
    tab.press("down")
    expect tab.is_enabled("Zoom out") == not is_on_slider
    tab.press("up")
  }

  tab.press_in("Oxygen", "left")
  expect slider_visits > 0 and tab.value("Oxygen") == "95"
}
