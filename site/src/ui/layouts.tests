import random
import shading { vec2 }
import test_tabs { BoundingBox, BrowserTab, css, wait }
import ../history
import ../page_helpers {
  drag_through, is_in_window, is_inside, open_sea, play_for, press_at, touch,
}

with test_tabs

const every_panel = ".heading, .zoom, .core, .toolbar"

fn are_apart_in_window(boxes: [BoundingBox], width: Int, height: Int) -> Bool {
  boxes.all(
    box => is_in_window(box, width, height) and boxes.count(other => other.overlaps(box)) == 1
  )
}

// Every part of the page is inside the window, and none covers another.
fn has_tidy_layout(tab: BrowserTab, width: Int, height: Int, has_core: Bool = true) -> Bool {
  panels = tab.bounding_boxes(css(every_panel))
  (zoom, buttons) = (tab.bounding_box(css(".zoom")), tab.bounding_boxes(css(".zoom button")))
  panels.size == (if has_core { 4 } else { 3 })
    and are_apart_in_window(panels, width, height)
    and buttons.size == 3
    and are_apart_in_window(buttons, width, height)
    and buttons.all(button => is_inside(button, zoom))
}

// The button and every sentence lie in the part of the panel that shows.
pub fn shows_reading_whole(tab: BrowserTab, width: Int, height: Int) -> Bool {
  (panel, toolbar) = (tab.bounding_box(css(".core")), tab.bounding_box(css(".toolbar")))
  parts = tab.bounding_boxes(css(".search button, .words p"))
  parts.size >= 3
    and parts.all(box => is_inside(box, panel))
    and is_in_window(panel, width, height)
    and not panel.overlaps(toolbar)
}

// Pauses with the water too thick, so that the heading has a notice.
fn thicken_water(tab: BrowserTab) {
  for _ in 0..8 { tab.press("l") }
  wait(200ms)
  expect tab.is_visible("The water is too thick for more. Let it settle.")
}

test "the code and the style sheet agree on the panel's room, and on which windows are upright" {
  set_time_limit(6m)
  tab = open_sea()
  tab.press("c")
  wait(200ms)
  expect tab.bounding_box(css(".core")).x == 960.0 - F64(panel_room)

  for (width, height, upright) in [
    (640, 481, true), (641, 481, false), (640, 480, false), (560, 480, false), (559, 480, true),
  ] {
    tab.resize(width, height)
    wait(200ms)
    spans_window = tab.bounding_box(css(".core")).width == F64(width - 16)
    expect (width, height, spans_window, is_upright(vec2(F32(width), F32(height))))
      == (width, height, upright, upright)
  }
}

test "a core folds the toolbar and the heading under 600 high, or under 700 up to 640 wide" {
  set_time_limit(6m)
  tab = open_sea(1280, 720, has_touch_screen: each(false, true))
  tab.press("c")
  for (width, height, folds) in [
    (641, 599, true), (640, 699, true), (1280, 599, true), (641, 600, false), (640, 700, false),
  ] {
    tab.resize(width, height)
    wait(200ms)
    shown =
      ["More controls", "Drop a layer", "Who Stirred the Seabed"].map(name => tab.is_visible(name))
    expect (width, height, shown) == (width, height, [folds, not folds, not folds])
  }
}

test "the zoom buttons can be pressed while a core is being read" {
  set_time_limit(6m)
  tab = open_sea()
  tab.click("Take a core")
  wait(200ms)
  expect not tab.bounding_box("Zoom in").overlaps(tab.bounding_box(css(".core")))
}

test "in any window, a core's chart can be read, and its panel is clear of the controls" {
  set_time_limit(6m)
  tab = open_sea()
  tab.click("Take a core")
  for (width, height) in [(1440, 900), (960, 600), (820, 600), (650, 600), (800, 360), (360, 640)] {
    tab.resize(width, height)
    wait(200ms)
    reading = tab.bounding_box(css(".core"))
    expect not reading.overlaps(tab.bounding_box(css(".toolbar")))
    expect tab.bounding_box(css(".core-chart")).height >= 230.0
    expect not reading.overlaps(tab.bounding_box("Zoom in"))
  }
}

test "on a phone the controls fit, and two fingers zoom" {
  set_time_limit(6m)
  tab = open_sea(390, 800)
  tab.finger_down(css("canvas"), 150.0, 400.0, finger: 1)
  tab.finger_down(css("canvas"), 250.0, 400.0, finger: 2)
  expect tab.is_disabled("Zoom out")
  tab.finger_move(css("canvas"), 350.0, 400.0, finger: 2)
  expect tab.is_enabled("Zoom out")
  for finger in [1, 2] { tab.finger_up(finger) }

  tab.click("Take a core")
  wait(200ms)
  (bar, reading) = (tab.bounding_box(css(".toolbar")), tab.bounding_box(css(".core")))
  expect not bar.overlaps(reading)
  expect [bar, reading].all(box => box.x >= 0.0 and box.x + box.width <= 390.0)
}

test "on a phone, upright or sideways, the toolbar is no taller than it was without Stir" {
  set_time_limit(6m)
  tab = open_sea(390, 780, has_touch_screen: true)
  tab.tap("Stir")
  for (width, height, tallest) in [
    (320, 568, 242.0), (360, 640, 194.0), (390, 780, 194.0), (430, 900, 194.0), (568, 320, 146.0),
    (667, 375, 162.0), (780, 390, 154.0), (844, 390, 112.0), (861, 400, 112.0), (932, 430, 112.0),
  ] {
    tab.resize(width, height)
    expect (width, tab.bounding_box(css(".toolbar")).height <= tallest) == (width, true)
  }
}

test "in any window, on either side, the panel is clear of the heading and the zoom" {
  set_time_limit(6m)
  tab = open_sea(1280, 720, has_touch_screen: each(false, true))
  for key in ["c", "w"] { tab.press(key) }
  thicken_water(tab)
  for is_by_right_wall in [false, true] {
    if is_by_right_wall {
      tab.resize(1280, 720)
      press_at(tab, 1275, 200)
      expect tab.bounding_box(css(".core")).x < 100.0
    }

    for (width, height) in [
      (1280, 720), (960, 600), (650, 600), (844, 390), (390, 780), (360, 640),
    ] {
      tab.resize(width, height)
      wait(200ms)
      expect (width, has_tidy_layout(tab, width, height)) == (width, true)
    }
  }
}

test "on a phone, the panel folds down to its words, and uncovers the surface" {
  set_time_limit(6m)
  (width, height) = each((390, 780), (360, 680))
  tab = open_sea(width, height, has_touch_screen: true)
  tab.tap("Take a core")
  wait(200ms)
  tab.tap("Next mix-up")
  thicken_water(tab)
  tab.tap("Hide chart")
  expect has_tidy_layout(tab, width, height) and tab.count(css(".core-chart")) == 0

  (heading, panel) = (tab.bounding_box(css(".heading")), tab.bounding_box(css(".core")))
  expect shows_reading_whole(tab, width, height) and tab.count(css(".words p")) == 2

  surface = F64(height) * 0.38
  expect heading.y + heading.height < surface - 40.0 and panel.y > surface + 40.0

  tab.press_in("Show chart", "enter")
  expect tab.count(css(".core-chart .ring")) == 1
}

test "on a phone held sideways, Next mix-up shows with the verdict and the culprit" {
  set_time_limit(6m)
  tab = open_sea(780, 390, has_touch_screen: true)
  tab.tap("Take a core")
  wait(200ms)

  // The finger goes to where the button is, since a tap by its name would scroll to it.
  (panel, button) = (tab.bounding_box(css(".core")), tab.bounding_box("Next mix-up"))
  expect button.y + button.height <= panel.y + panel.height
  tab.finger_down(css(".core"), button.x - panel.x + 20.0, button.y - panel.y + 20.0)
  tab.finger_up()
  wait(200ms)
  expect tab.texts(css(".culprit")) == ["Green worms carried its deepest grain 20 rows down."]
  expect shows_reading_whole(tab, 780, 390) and has_tidy_layout(tab, 780, 390)

  // The same holds on other phones, and on the left, under the heading.
  for starts_by_wall in [false, true] {
    if starts_by_wall {
      for key in ["c", "c"] {
        tab.press(key)
        wait(200ms)
      }

      tab.click("Hide chart")
      press_at(tab, 900, 230)
      tab.click("Show chart")
    }

    for (width, height) in [
      (640, 360), (667, 375), (740, 360), (780, 390), (844, 390), (932, 430),
    ] {
      tab.resize(width, height)
      tab.press("n")
      wait(200ms)
      expect (width, tab.bounding_box(css(".core")).x < 100.0) == (width, starts_by_wall)
      expect (width, tab.count(css(".words p"))) == (width, 2)
      expect (width, shows_reading_whole(tab, width, height), has_tidy_layout(tab, width, height))
        == (width, true, true)
    }
  }
}

// The view is scrolled to the wall, and the sea is pressed at the window's edge.
fn core_by_wall(tab: BrowserTab, width: Int, is_right: Bool) {
  tab.point_at(css("canvas"), 2.0, 2.0)
  tab.scroll_by(css("canvas"), if is_right { 2000.0 } else { -2000.0 }, 0.0)
  press_at(tab, if is_right { width - 3 } else { 3 }, 100)
}

test "on a small phone, each of twenty mix-ups shows whole, with either coloring, from either wall" {
  set_time_limit(12m)
  (width, height) = each((667, 375), (667, 331), (568, 320), (320, 568), (320, 454))
  tab = open_sea(has_touch_screen: true)
  tab.press("s")
  drag_through(tab, history.world_today(1), [(100, 145), (250, 145)])
  tab.resize(width, height)
  for (coloring, is_by_right_wall) in [
    ("Color by who stirred", true),
    ("Color by date", true),
    ("Color by who stirred", false),
  ] {
    for control in [coloring, "Take a core"] { touch(tab, control) }
    core_by_wall(tab, width, is_by_right_wall)
    var stirred = 0
    for press in 0..20 {
      // A key is far quicker to test than a finger.
      if press == 0 { touch(tab, "Next mix-up") } else { tab.press("n") }
      wait(100ms)
      expect (coloring, press, shows_reading_whole(tab, width, height)) == (coloring, press, true)
      if tab.count(css(".words p")) == 3 { stirred += 1 }
    }

    expect 0 < stirred < 20
    touch(tab, "Take a core")
  }
}

test "on the smallest upright phone, a legend doesn't push the controls out of the window" {
  set_time_limit(6m)
  tab = open_sea(320, 454, has_touch_screen: true)
  touch(tab, "Color by who stirred")
  expect tab.count(css(".legend li")) == 5
  controls = tab.bounding_boxes(css(".animals label"))
    + ["Pause", "Color by who stirred"].map(name => tab.bounding_box(name))
  expect controls.size == 6 and controls.all(box => is_in_window(box, 320, 454))
}

// A fingertip of the bed shows between the panels.
fn leaves_some_bed(tab: BrowserTab, width: Int, height: Int) -> Bool {
  panels = tab.bounding_boxes(css(every_panel))
  for y in height * 40 / 100..height - 24 by 2 {
    for x in 0..width - 24 by 8 {
      if panels.any(panel => panel.overlaps(BoundingBox {
        x: F64(x),
        y: F64(y),
        width: 24.0,
        height: 24.0,
      })) {
        continue
      }

      tab.point_at(css("canvas"), F64(x + 12), F64(y + 12))
      wait(100ms)
      if tab.count(css(".label")) == 1 { return true }
    }
  }

  false
}

// The toolbar has seventeen controls, not counting one that unfolds it.
fn has_controls_at_hand(tab: BrowserTab, width: Int, height: Int) -> Bool {
  is_folded = tab.count(css(".toolbar [aria-expanded]")) == 1
  if is_folded { touch(tab, css(".toolbar [aria-expanded]")) }
  controls = tab.bounding_boxes(css(".toolbar :is(button, label):not([aria-expanded])"))
  if is_folded { tab.press("escape") }
  controls.size == 17 and are_apart_in_window(controls, width, height)
}

test "in every window from the smallest up, the reading is whole, and the controls and bed are at hand" {
  set_time_limit(24m)
  tab = open_sea(has_touch_screen: each(true, false))
  tab.press("s")
  drag_through(tab, history.world_today(1), [(0, 145), (383, 145)])

  // The heading has its longest legend, and a notice.
  for key in ["1", "w", "l", "l", "l", "l", "l", "l", "l"] { tab.press(key) }
  wait(100ms)
  expect tab.is_visible("The water is too thick for more. Let it settle.")

  // These are the smallest, and then the lowest in which the heading or the toolbar is left as it
  // is.
  var rng = random.new(1)
  windows = [(320, 454), (568, 320), (360, 560), (568, 390), (320, 700), (360, 700), (641, 600)]
    + List.filled_by(4, _ => (320 + rng.below(320), 454 + rng.below(400)))
    + List.filled_by(4, _ => (568 + rng.below(500), 320 + rng.below(400)))
  for (width, height) in windows {
    tab.resize(width, height)
    wait(100ms)
    expect (width, height, has_tidy_layout(tab, width, height, has_core: false))
      == (width, height, true)
    expect (width, height, leaves_some_bed(tab, width, height)) == (width, height, true)
    expect (width, height, has_controls_at_hand(tab, width, height)) == (width, height, true)
    for is_by_right_wall in [false, true] {
      tab.press("c")
      core_by_wall(tab, width, is_by_right_wall)
      tab.press("n")
      wait(100ms)
      expect tab.count(css(".words p")) == 3
      expect (width, height, shows_reading_whole(tab, width, height)) == (width, height, true)
      expect (width, height, has_tidy_layout(tab, width, height)) == (width, height, true)
      expect (width, height, leaves_some_bed(tab, width, height)) == (width, height, true)
      expect (width, height, has_controls_at_hand(tab, width, height)) == (width, height, true)
      tab.press("c")
      wait(100ms)
    }
  }
}

test "on the narrowest phone, the search's answer takes one line, and leaves its button where it is" {
  set_time_limit(6m)
  tab = open_sea(320, 454, has_touch_screen: true)
  for key in ["o", "f"] { tab.press(key) }
  play_for(tab, 60s)
  for control in ["Take a core", "Hide chart"] { touch(tab, control) }
  button = tab.bounding_box("Next mix-up")
  touch(tab, "Next mix-up")
  expect tab.is_visible("No other place has a mix-up.")
    and tab.bounding_box("Next mix-up") == button

  touch(tab, "Show chart")
  answer = tab.bounding_box(css(".no-other"))
  expect answer.height < 20.0 and is_inside(answer, tab.bounding_box(css(".core")))
  expect not tab.bounding_boxes(css(".core button")).any(box => box.overlaps(answer))
}
