import test_tabs { BrowserTab, css, wait }
import ../page_helpers { has_food_at, open_sea, press_at }

with test_tabs

test "the keys still zoom after a button has been pressed" {
  set_time_limit(6m)
  tab = open_sea()
  tab.click("Shell")
  tab.press("+")
  expect tab.is_enabled("Zoom out")
}

test "the view's keys work wherever the focus is, but the slider keeps its arrows" {
  set_time_limit(6m)
  tab = open_sea()
  tab.click("Take a core")
  wait(200ms)
  var slider_visits = 0
  for _ in 0..tab.count(css("button:enabled, input")) + 1 {
    tab.press("tab")
    is_on_slider = tab.is_focused("Oxygen")
    if is_on_slider { slider_visits += 1 }
    tab.press("+")
    expect tab.is_enabled("Zoom out")
    tab.press("0")
    expect tab.is_disabled("Zoom out")
    tab.press("down")
    expect tab.is_enabled("Zoom out") == not is_on_slider
    tab.press("up")
  }

  tab.press_in("Oxygen", "left")
  expect slider_visits > 0 and tab.value("Oxygen") == "95"
}

fn press_times(tab: BrowserTab, key: Str, times: Size) {
  for _ in 0..times { tab.press(key) }
  wait(200ms)
}

// The crosshair starts in the middle of the window, at (480, 300), and moves ten pixels at a time.
test "the keyboard alone can read a grain, sprinkle and take a core, just as the mouse does" {
  set_time_limit(6m)
  tab = open_sea()
  tab.focus("Oxygen")
  press_times(tab, "shift+left", 18)
  press_times(tab, "shift+down", 10)
  (label, crosshair) = (tab.texts(css(".label > *")), tab.count(css(".crosshair")))
  expect label.size == 4 and crosshair == 1
  tab.press("c")
  wait(200ms)
  first_core = tab.texts(css(".core-chart"))
  press_times(tab, "x", 1)
  keyed_core = tab.texts(css(".core-chart"))

  press_at(tab, 300, 400)
  wait(200ms)
  expect tab.texts(css(".label > *")) == label and tab.count(css(".crosshair")) == 0
  expect tab.texts(css(".core-chart")) == keyed_core and keyed_core != first_core

  // It stops at the window's edge.
  tab.press("3")
  press_times(tab, "shift+up", 45)
  press_times(tab, "shift+down", 6)
  press_times(tab, "shift+right", 20)
  expect not has_food_at(tab, 500, 60)
  press_times(tab, "x", 1)
  expect has_food_at(tab, 500, 60) and tab.value("Oxygen") == "100"
}

test "a key that's held down repeats, even for a switch" {
  set_time_limit(6m)
  tab = open_sea(1280, 720)
  tab.key_down("o")
  expect tab.value("Oxygen") == "0"
  for supply in ["100", "0"] {
    tab.key_repeat("o")
    expect tab.value("Oxygen") == supply
  }
}
