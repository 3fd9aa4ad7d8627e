import random
import test_tabs { BoundingBox, BrowserTab, css, wait }
import ../helpers { flat_bed }
import ../history
import ../oxygen { Oxygen }
import ../page_helpers { is_in_window, is_inside, label_at, open_sea, play_for, point_at_cell }
import ../record { unmoved }
import ../seabed { Cell, Seabed }

with test_tabs

test "a grain at the top of the window can be read" {
  set_time_limit(6m)
  tab = open_sea()
  for _ in 0..3 { tab.click("Zoom in") }
  tab.scroll_by(css("canvas"), 0.0, 900.0)
  tab.point_at(css("canvas"), 500.0, 20.0)
  wait(200ms)
  expect tab.bounding_box(css(".label")).y >= 0.0
}

test "the label is inside the window wherever the pointer is" {
  set_time_limit(6m)
  tab = open_sea()
  for _ in 0..3 { tab.click("Zoom in") }
  tab.scroll_by(css("canvas"), 0.0, 900.0)
  for width in [960, 360] {
    tab.resize(width, 600)
    for x in [1, width / 2 - 1, width / 2 + 1, width - 1] {
      for y in [1, 70, 110, 400] {
        tab.point_at(css("canvas"), F64(x), F64(y))
        wait(100ms)
        box = tab.bounding_box(css(".label"))
        expect box.x >= 0.0 and box.x + box.width <= F64(width) and box.y >= 0.0
      }
    }
  }
}

test "a grain near the top of an airless bed isn't called safe" {
  set_time_limit(6m)
  tab = open_sea()
  tab.click("Cut off")
  play_for(tab, 7s)
  tab.point_at(css("canvas"), 250.0, 250.0)
  wait(200ms)
  expect tab.texts(css(".label small")) == ["Out of reach until the oxygen gets here"]
}

fn words_at(bed: Seabed, rows: [Int]) -> List<Text> {
  rows.map(row => "{describe(exposure_at(bed, Cell { x: 200, row }))}")
}

test "a grain is too deep from 33 rows down, whether or not the water has oxygen" {
  within = "Within the animals' reach"
  waiting = "Out of reach until the oxygen gets here"
  too_deep = "Too deep to reach, unless the bed is worn down"
  var air = Oxygen(), bed = flat_bed(100, aired: 32)
  air.supply = 0
  for _ in 0..100 { air.soak(edit bed) }
  expect words_at(bed, [99, 68, 67]) == [waiting, waiting, too_deep]

  air.supply = 100
  for _ in 0..100 { air.soak(edit bed) }
  expect words_at(bed, [99, 68, 67]) == [within, within, too_deep]
}

test "a label that's kept only says how deep its grain lies, and who moved it, while the grain is still there" {
  var world = World(1)
  world.pass_years(300)
  cells = List.filled_by(seabed.width, x => Cell { x, row: 5 })
  grains = cells.map(cell => world.bed.grain_at(cell) else panic("the bed is deeper than that"))
  world.pass_years(700)

  var stayed = 0
  for k, cell in cells {
    seen = Sighting(world, Vec2.zero(), cell, grains[k])
    expect seen.grain == grains[k] and seen.age == 1000 - grains[k].year
    has_stayed = world.bed.grain_at(cell) == grains[k]
    expect seen.exposure == if has_stayed { some(Exposure.too_deep) } else { none }
    expect seen.moves().is_empty() == not has_stayed
    if has_stayed { stayed += 1 }
  }

  expect 0 < stayed < seabed.width
}

test "a record has a line for each kind that has moved the grain, in the kinds' order" {
  expect moves_in(unmoved) == ["No animal has moved it"]

  record = unmoved
    .with_move(:rambler, 0)
    .with_move(:burier, -1)
    .with_move(:lifter, 4)
    .with_move(:lifter, -4)
    .with_move(:cucumber, 1)
  expect moves_in(record) == [
    "Sea cucumbers: 1 move, 1 row up",
    "Orange worms: 2 moves, level",
    "Green worms: 1 move, 1 row down",
    "Pink worms: 1 move, level",
  ]
}

test "the label tells who has moved the grain under the pointer" {
  set_time_limit(6m)
  (tab, world) = (open_sea(), history.world_today(1))
  expect label_at(tab, world, 214, 113) == [
    "A grain of white shell",
    "fell 476 years ago, in the year 1,774",
    "Too deep to reach, unless the bed is worn down",
    "Sea cucumbers: 1 move, 5 rows up",
    "Green worms: 4 moves, 21 rows down",
  ]

  point_at_cell(tab, world, 77, 132)
  wait(200ms)
  expect tab.texts(css(".label .moves"))
    == ["Green worms: 2 moves, 6 rows down", "Pink worms: 1 move, 7 rows down"]
}

test "a label that names all four kinds fits in a low window" {
  set_time_limit(6m)
  (tab, world) = (open_sea(800, 320), history.world_today(1))
  var places = List<(Int, Int)>()
  for x, column in world.bed.columns {
    for row, grain in column.grains {
      if moves_in(grain.record).size == 4 and row > 130 and 20 < x < 300 { places.push((row, x)) }
    }
  }

  for place in [places.min(), places.max()] {
    (row, x) = place else panic("some grains have been moved by every kind")
    point_at_cell(tab, world, x, row)
    wait(200ms)
    box = tab.bounding_box(css(".label"))
    expect tab.count(css(".label .moves")) == 4 and box.y >= 0.0 and box.y + box.height <= 320.0
  }
}

fn panels_in(tab: BrowserTab) -> List<BoundingBox> {
  tab.bounding_boxes(css(".heading, .zoom button, .core, .toolbar"))
}

fn is_clear(box: BoundingBox, panels: [BoundingBox]) -> Bool {
  not panels.any(panel => panel.overlaps(box))
}

test "on a low phone, a touched grain's label is clear of the toolbar, which still works" {
  set_time_limit(6m)
  tab = open_sea(667, 331, has_touch_screen: true)
  tab.finger_down(css("canvas"), 426.0, 155.0)
  tab.finger_up()
  wait(200ms)
  (lines, box) = (tab.texts(css(".label > *")), tab.bounding_box(css(".label")))
  expect lines.size == 6 and lines[0] == "A grain of red ash"
  expect is_clear(box, panels_in(tab)) and is_in_window(box, 667, 331)

  tab.tap("Cut off")
  expect tab.is_visible("Restore") and tab.texts(css(".label > *")) == lines
}

test "beside the core's panel, a label isn't cut off" {
  set_time_limit(6m)
  tab = open_sea(1280, 720)
  tab.click("Take a core")
  tab.point_at(css("canvas"), 885.0, 330.0)
  wait(200ms)
  (lines, box) = (tab.texts(css(".label > *")), tab.bounding_box(css(".label")))
  expect lines.has("fell 290 years ago, in the year 1,960")
  expect lines.has("Sea cucumbers: 1 move, 6 rows up")
  expect is_clear(box, panels_in(tab)) and is_in_window(box, 1280, 720)
}

// Tries every place in the window, with a pixel to spare for rounding.
fn has_room(label: BoundingBox, panels: [BoundingBox], width: Int, height: Int) -> Bool {
  for x in 0..width {
    for y in 0..height {
      box = BoundingBox {
        x: F64(x),
        y: F64(y),
        width: label.width + 1.0,
        height: label.height + 1.0,
      }

      if is_in_window(box, width, height) and is_clear(box, panels) { return true }
    }
  }

  false
}

test "anywhere in any window, a label is whole, and clear of the panels unless there's no room" {
  set_time_limit(12m)
  tab = open_sea(has_touch_screen: true)
  for _ in 0..3 { tab.press("+") }
  tab.scroll_by(css("canvas"), 0.0, 900.0)
  var rng = random.new(1), crowded = 0
  for (width, height) in [(1280, 720), (667, 331), (568, 320), (390, 780), (320, 454)] {
    tab.resize(width, height)
    for key in ["w", "c", "w", "c"] {
      tab.press(key)
      wait(200ms)
      panels = panels_in(tab)
      spots = List.filled_by(200, _ => BoundingBox {
        x: F64(rng.below(width - 1)),
        y: F64(rng.below(height - 1)),
        width: 1.0,
        height: 1.0,
      })

      controls = tab.bounding_boxes(css(".zoom, .core, .toolbar"))
      for spot in spots.filter(spot => is_clear(spot, controls))[..4] {
        tab.point_at(css("canvas"), spot.x, spot.y)
        wait(100ms)
        box = tab.bounding_box(css(".label"))
        expect (width, spot, is_in_window(box, width, height)) == (width, spot, true)
        expect not tab.overflows_horizontally(css(".label"))
        if is_clear(box, panels) { continue }
        expect (width, spot, has_room(box, panels, width, height)) == (width, spot, false)

        // What comes later in the page is drawn in front.
        expect tab.count(css(".label ~ :is(.heading, .zoom, .core, .toolbar)")) == 0
        crowded += 1
      }
    }
  }

  expect crowded > 0
}

test "a label that has room is just over the pointer, and follows it" {
  set_time_limit(6m)
  tab = open_sea()
  for (x, y) in [(480.0, 300.0), (120.0, 450.0), (900.0, 400.0)] {
    tab.point_at(css("canvas"), x, y)
    wait(100ms)
    box = tab.bounding_box(css(".label"))
    expect (box.y + box.height - (y - 16.0)).abs() < 1.0
    expect (box.x + box.width * x / 960.0 - x).abs() < 2.0
  }
}

test "a label that has to cover the controls takes no press from them" {
  set_time_limit(6m)
  tab = open_sea(has_touch_screen: true)
  tab.press("w")
  tab.finger_down(css("canvas"), 330.0, 300.0)
  tab.finger_up()
  wait(200ms)
  tab.resize(568, 320)
  wait(200ms)
  expect is_inside(tab.bounding_box("Color by date"), tab.bounding_box(css(".label")))
  tab.finger_down("Color by date", 22.0, 22.0)
  tab.finger_up()
  expect tab.attribute("Color by date", "aria-pressed") == "true" and tab.count(css(".label")) == 1
}
