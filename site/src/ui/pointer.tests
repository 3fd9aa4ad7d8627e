import test_tabs { BrowserTab, css, wait }
import ../page_helpers { has_food_at, open_sea }

with test_tabs

test "a pinch sprinkles nothing, though one finger lands before the other" {
  set_time_limit(6m)
  tab = open_sea()
  tab.click("Food")
  tab.finger_down(css("canvas"), 700.0, 60.0, finger: 1)
  wait(100ms)
  tab.finger_down(css("canvas"), 500.0, 60.0, finger: 2)
  for finger in [1, 2] { tab.finger_up(finger) }
  expect not has_food_at(tab, 700, 60)
}

table Gesture     | uses_tool: Bool {
  tap             | true
  hold            | true
  pinch           | false
  pinch_then_rest | false
  interrupted     | false
}

fn perform(tab: BrowserTab, gesture: Gesture, x: F64) {
  tab.finger_down(css("canvas"), x, 130.0, finger: 1)
  wait(if gesture == :hold { 500ms } else { 100ms })
  if gesture is :pinch | :pinch_then_rest {
    tab.finger_down(css("canvas"), 20.0, 400.0, finger: 2)
    tab.finger_up(2)
  }

  if gesture == :pinch_then_rest { wait(500ms) }
  if gesture == :interrupted { tab.cancel_touch() } else { tab.finger_up(1) }
  wait(500ms)
}

test "a touch uses the tool just when it's one finger that isn't interrupted" {
  set_time_limit(6m)
  tab = open_sea()
  tab.click("Food")
  for k, gesture in Gesture.all {
    perform(tab, gesture, F64(100 + k * 80))
    expect (gesture, has_food_at(tab, 100 + k * 80, 130)) == (gesture, gesture.uses_tool)
  }

  tab.click("Take a core")
  wait(200ms)
  for k, gesture in Gesture.all {
    before = tab.texts(css(".core-chart"))
    perform(tab, gesture, F64(100 + k * 80))
    expect (gesture, tab.texts(css(".core-chart")) != before) == (gesture, gesture.uses_tool)
  }
}
