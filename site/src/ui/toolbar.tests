import test_tabs { css, wait }
import ../page_helpers { open_sea, touch }
import ./layouts { shows_reading_whole }

with test_tabs

test "a folded toolbar's other controls are one press away, and work" {
  set_time_limit(6m)
  tab = open_sea(320, 454, has_touch_screen: true)
  expect not tab.is_visible("More controls")
  touch(tab, "Take a core")
  expect tab.is_visible("More controls") and not tab.is_visible("Cut off")

  for control in ["More controls", "Cut off", "Pink worms"] { touch(tab, control) }
  expect tab.is_visible("Restore") and not tab.is_checked("Pink worms")

  // A press elsewhere puts them away, and still counts.
  touch(tab, "Next mix-up")
  expect not tab.is_visible("Restore") and shows_reading_whole(tab, 320, 454)

  for control in ["More controls", "Field guide"] { touch(tab, control) }
  tab.click("Back to the sea")
  expect tab.count(css(".guide, .more")) == 0

  // The toolbar unfolds when the core goes, and the keys still work.
  for control in ["More controls", "Stir"] { touch(tab, control) }
  expect tab.count(css(".core, .more")) == 0 and tab.attribute("Stir", "aria-pressed") == "true"
  tab.press("o")
  expect tab.is_visible("Cut off") and not tab.is_checked("Pink worms")
}

test "a grain's label is hidden while More controls is open" {
  set_time_limit(6m)
  tab = open_sea(900, 500)
  tab.press("c")
  tab.point_at(css("canvas"), 100.0, 260.0)
  wait(200ms)
  expect tab.is_visible(css(".label"))

  tab.press_in("More controls", "enter")
  wait(200ms)
  expect not tab.is_visible(css(".label"))

  tab.press("escape")
  wait(200ms)
  expect tab.is_visible(css(".label"))
}

test "in More controls, a layer leaves the core and the controls showing, and a material doesn't" {
  set_time_limit(6m)
  tab = open_sea(568, 320, has_touch_screen: true)
  for control in ["Take a core", "More controls", "Drop a layer"] { touch(tab, control) }
  expect tab.is_visible(css(".core")) and tab.is_visible(css(".more"))
  touch(tab, "Shell")
  expect tab.count(css(".core, .more")) == 0
}
