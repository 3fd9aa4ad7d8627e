// How the heading, the core's panel and the toolbar share a small window.
import random
import test_tabs { BoundingBox, BrowserTab, css, wait }
import ../history
import ../page_helpers { drag_through, is_in_window, is_inside, open_sea, press_at }

with test_tabs

// A tap by its name would scroll to the control, so the finger goes to where it is.
fn touch(tab: BrowserTab, control: Str) {
  box = tab.bounding_box(control)
  tab.finger_down(css("main"), box.x + box.width / 2.0, box.y + box.height / 2.0)
  tab.finger_up()
  wait(100ms)
}

// The view is scrolled to the wall, and the sea is pressed at the window's edge.
fn core_by_wall(tab: BrowserTab, width: Int, is_right: Bool) {
  tab.point_at(css("canvas"), 2.0, 2.0)
  tab.scroll_by(css("canvas"), if is_right { 2000.0 } else { -2000.0 }, 0.0)
  press_at(tab, if is_right { width - 3 } else { 3 }, 100)
}

// The button and every sentence lie in the part of the panel that shows.
fn shows_reading_whole(tab: BrowserTab, width: Int, height: Int) -> Bool {
  (panel, toolbar) = (tab.bounding_box(css(".core")), tab.bounding_box(css(".toolbar")))
  parts = tab.bounding_boxes(css(".search button, .words p"))
  parts.size >= 3
    and parts.all(box => is_inside(box, panel))
    and is_in_window(panel, width, height)
    and not panel.overlaps(toolbar)
}

test "on a small phone, each of twenty mix-ups shows whole, with either coloring, from either wall" {
  set_time_limit(12m)
  (width, height) = each((667, 375), (667, 331), (568, 320), (320, 568), (320, 454))
  tab = open_sea(has_touch_screen: true)
  tab.press("s")
  drag_through(tab, history.world_today(1), [(100, 145), (250, 145)])
  tab.resize(width, height)
  for (coloring, is_by_right_wall) in [
    ("Color by who stirred", true),
    ("Color by date", true),
    ("Color by who stirred", false),
  ] {
    for control in [coloring, "Take a core"] { touch(tab, control) }
    core_by_wall(tab, width, is_by_right_wall)
    var stirred = 0
    for press in 0..20 {
      // A key is far quicker to test than a finger.
      if press == 0 { touch(tab, "Next mix-up") } else { tab.press("n") }
      wait(100ms)
      expect (coloring, press, shows_reading_whole(tab, width, height)) == (coloring, press, true)
      if tab.count(css(".words p")) == 3 { stirred += 1 }
    }

    expect 0 < stirred < 20
    touch(tab, "Take a core")
  }
}

test "on the smallest upright phone, a legend doesn't push the controls out of the window" {
  set_time_limit(6m)
  tab = open_sea(320, 454, has_touch_screen: true)
  touch(tab, "Color by who stirred")
  expect tab.count(css(".legend li")) == 5
  controls = tab.bounding_boxes(css(".animals label"))
    + ["Pause", "Color by who stirred"].map(name => tab.bounding_box(name))
  expect controls.size == 6 and controls.all(box => is_in_window(box, 320, 454))
}

// The panels are in the window and apart, and a fingertip of the bed shows between them.
fn leaves_some_bed(tab: BrowserTab, width: Int, height: Int) -> Bool {
  panels = tab.bounding_boxes(css(".heading, .zoom, .core, .toolbar"))
  for panel in panels {
    expect is_in_window(panel, width, height) and panels.count(other => other.overlaps(panel)) == 1
  }

  for y in height * 40 / 100..height - 24 by 2 {
    for x in 0..width - 24 by 8 {
      if panels.any(panel => panel.overlaps(BoundingBox {
        x: F64(x),
        y: F64(y),
        width: 24.0,
        height: 24.0,
      })) {
        continue
      }

      tab.point_at(css("canvas"), F64(x + 12), F64(y + 12))
      wait(100ms)
      if tab.count(css(".label")) == 1 { return true }
    }
  }

  false
}

// The toolbar has seventeen controls, not counting one that unfolds it.
fn has_controls_at_hand(tab: BrowserTab, width: Int, height: Int) -> Bool {
  is_folded = tab.count(css(".toolbar [aria-expanded]")) == 1
  if is_folded { touch(tab, css(".toolbar [aria-expanded]")) }
  controls = tab.bounding_boxes(css(".toolbar :is(button, label):not([aria-expanded])"))
  if is_folded { tab.press("escape") }
  controls.size == 17
    and controls.all(
      box => is_in_window(box, width, height) and controls.count(other => other.overlaps(box)) == 1
    )
}

test "in every window from the smallest up, the reading is whole, and the controls and bed are at hand" {
  set_time_limit(24m)
  tab = open_sea(has_touch_screen: each(true, false))
  tab.press("s")
  drag_through(tab, history.world_today(1), [(0, 145), (383, 145)])

  // The heading has its longest legend, and a notice.
  for key in ["1", "w", "l", "l", "l", "l", "l", "l", "l"] { tab.press(key) }
  wait(100ms)
  expect tab.is_visible("The water is too thick for more. Let it settle.")

  // These are the smallest, and then the lowest in which the heading or the toolbar is left as it
  // is.
  var rng = random.new(1)
  windows = [(320, 454), (568, 320), (360, 560), (568, 390), (320, 700), (360, 700), (641, 600)]
    + List.filled_by(4, _ => (320 + rng.below(320), 454 + rng.below(400)))
    + List.filled_by(4, _ => (568 + rng.below(500), 320 + rng.below(400)))
  for (width, height) in windows {
    tab.resize(width, height)
    wait(100ms)
    expect (width, height, leaves_some_bed(tab, width, height)) == (width, height, true)
    expect (width, height, has_controls_at_hand(tab, width, height)) == (width, height, true)
    for is_by_right_wall in [false, true] {
      tab.press("c")
      core_by_wall(tab, width, is_by_right_wall)
      tab.press("n")
      wait(100ms)
      expect tab.count(css(".words p")) == 3
      expect (width, height, shows_reading_whole(tab, width, height)) == (width, height, true)
      expect (width, height, leaves_some_bed(tab, width, height)) == (width, height, true)
      expect (width, height, has_controls_at_hand(tab, width, height)) == (width, height, true)
      tab.press("c")
      wait(100ms)
    }
  }
}

test "a folded toolbar's other controls are one press away, and work" {
  set_time_limit(6m)
  tab = open_sea(320, 454, has_touch_screen: true)
  expect not tab.is_visible("More controls")
  touch(tab, "Take a core")
  expect tab.is_visible("More controls") and not tab.is_visible("Cut off")

  for control in ["More controls", "Cut off", "Pink worms"] { touch(tab, control) }
  expect tab.is_visible("Restore") and not tab.is_checked("Pink worms")

  // A press elsewhere puts them away, and still counts.
  touch(tab, "Next mix-up")
  expect not tab.is_visible("Restore") and shows_reading_whole(tab, 320, 454)

  for control in ["More controls", "Field guide"] { touch(tab, control) }
  tab.click("Back to the sea")
  expect tab.count(css(".guide, .more")) == 0

  // The toolbar unfolds when the core goes, and the keys still work.
  for control in ["More controls", "Stir"] { touch(tab, control) }
  expect tab.count(css(".core, .more")) == 0 and tab.attribute("Stir", "aria-pressed") == "true"
  tab.press("o")
  expect tab.is_visible("Cut off") and not tab.is_checked("Pink worms")
}

test "on the narrowest phone, the search's answer takes one line, and leaves its button where it is" {
  set_time_limit(6m)
  tab = open_sea(320, 454, has_touch_screen: true)
  for key in ["o", "f"] { tab.press(key) }
  page_helpers.play_for(tab, 60s)
  for control in ["Take a core", "Hide chart"] { touch(tab, control) }
  button = tab.bounding_box("Next mix-up")
  touch(tab, "Next mix-up")
  expect tab.is_visible("No other place has a mix-up.")
    and tab.bounding_box("Next mix-up") == button

  touch(tab, "Show chart")
  answer = tab.bounding_box(css(".no-other"))
  expect answer.height < 20.0 and is_inside(answer, tab.bounding_box(css(".core")))
  expect not tab.bounding_boxes(css(".core button")).any(box => box.overlaps(answer))
}

test "a grain's label is hidden while More controls is open" {
  set_time_limit(6m)
  tab = open_sea(900, 500)
  tab.press("c")
  tab.point_at(css("canvas"), 100.0, 260.0)
  wait(200ms)
  expect tab.is_visible(css(".label"))

  tab.press_in("More controls", "enter")
  wait(200ms)
  expect not tab.is_visible(css(".label"))

  tab.press("escape")
  wait(200ms)
  expect tab.is_visible(css(".label"))
}

test "in More controls, a layer leaves the core and the controls showing, and a material doesn't" {
  set_time_limit(6m)
  tab = open_sea(568, 320, has_touch_screen: true)
  for control in ["Take a core", "More controls", "Drop a layer"] { touch(tab, control) }
  expect tab.is_visible(css(".core")) and tab.is_visible(css(".more"))
  touch(tab, "Shell")
  expect tab.count(css(".core, .more")) == 0
}
