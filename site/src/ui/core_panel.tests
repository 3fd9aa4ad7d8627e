import test_tabs { BrowserTab, css, wait }
import ../helpers { surface_core }
import ../history
import ../page_helpers { open_sea, press_at }
import ../seabed { ColumnId, Seabed }

test "the panel reads all of a crowded core, labels twelve and counts the rest" with test_tabs {
  set_time_limit(6m)
  tab = open_sea()
  tab.click("Take a core")
  wait(200ms)
  expect tab.texts(css(".verdict, .unlabeled")) == ["All 9 events read in their true order."]
  expect tab.count(css(".true")) == 9

  // Each frame is a year.
  tab.press("p")
  for k in 0..10 {
    tab.press(if k % 2 == 0 { "1" } else { "2" })
    tab.press("l")
    wait(1s)
  }

  wait(4s)
  tab.press("p")
  tab.press("c")
  press_at(tab, 518, 150)
  expect tab.has_text(css(".figures"), "Year 2,390")
  expect tab.texts(css(".verdict, .unlabeled")) == [
    "The white shell looks older than the violet ash, but it fell 29 years later, in 1,774.",
    "3 more events have no label.",
  ]
  expect tab.has_text(css(".error"), "1 pair of events is swapped.")
  expect tab.count(css(".tie")) == 15 and tab.count(css(".tie.mixed-up")) == 2

  // The violet ash has 21 grains here, and so is thinner than two of the three that have no label.
  labels = tab.texts(css(".true"))
  expect labels.size == 12 and tab.count(css(".apparent")) == 12
  expect labels[..2] == ["1,745 violet ash", "1,774 white shell"]
  expect labels.last() == "2,361 white shell"
}

// The cell of the bed that the chart rings, in the core from the surface at this column.
pub fn ringed_cell(tab: BrowserTab, bed: Seabed, middle: ColumnId) -> (Int, Int) {
  boxes = tab.bounding_boxes(css(".found .grains"))
  left = boxes.map(box => box.x).min() else panic("it has grains")
  right = boxes.map(box => box.x + box.width).max() else panic("it has grains")
  bottom = boxes.map(box => box.y + box.height).max() else panic("it has grains")
  (ring, grain_size) = (tab.bounding_box(css(".ring")), (right - left) / 11.0)
  column = ((ring.x + ring.width / 2.0 - left) / grain_size).floor().to_int_clamped()
  row = ((bottom - ring.y - ring.height / 2.0) / grain_size).floor().to_int_clamped()
  (middle - 5 + column, surface_core(bed, middle).bottom + row)
}

test "the panel names the culprit of a mix-up, and the chart rings its grain" with test_tabs {
  set_time_limit(6m)
  (tab, bed) = (open_sea(), history.world_today(1).bed)
  tab.click("Take a core")
  wait(200ms)
  expect tab.texts(css(".words p")) == ["All 9 events read in their true order."]
  expect tab.count(css(".ring")) == 0

  press_at(tab, 201, 200)
  expect tab.texts(css(".culprit")) == ["Pink worms carried its deepest grain 7 rows down."]
  expect ringed_cell(tab, bed, 80) == (77, 132)

  // Column 319 is behind the panel, so the corer is dragged there.
  tab.pointer_down()
  tab.point_at(css("canvas"), 798.0, 200.0)
  wait(200ms)
  tab.pointer_up()
  expect tab.has_text(css(".error"), "swapped") and tab.count(css(".ring")) == 1
  expect tab.texts(css(".culprit")) == ["No animal is to blame for its deepest grain."]
}

test "a chart that's hidden stays hidden for the next core" with test_tabs {
  set_time_limit(6m)
  tab = open_sea(1280, 720)
  for control in ["Take a core", "Hide chart", "Put the core away", "Take a core"] {
    tab.click(control)
    wait(200ms)
  }

  expect tab.is_visible("Show chart") and tab.count(css(".core-chart")) == 0
}
