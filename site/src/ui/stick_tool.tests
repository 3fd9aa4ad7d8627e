import test_tabs { BrowserTab, TestColor, css, wait }
import ../history
import ../page_helpers {
  color_of_place, colors_down, drag_through, is_ash_gold, label_at, look, middle_of, open_sea,
  pixel_of, pixel_of_cell, play_for, point_at_cell, press_at,
}
import ../seabed { ColumnId }
import ../world { World }

with test_tabs

fn cells_across(row: Int, from: ColumnId, to: ColumnId, step: Size = 1) -> List<Cell> {
  List.filled_by((to - from) / step + 1, k => Cell { x: from + k * step, row })
}

// The mouse reads each of these cells, and finds just the grain that `world` has there.
fn expect_grains(tab: BrowserTab, world: World, cells: [Cell]) {
  for cell in cells {
    grain = world.bed.grain_at(cell) else panic("it's in the mud")
    lines = label_at(tab, world, cell.x, cell.row)
    expect (cell, lines[0]) == (cell, "A grain of {grain.stuff.label}")
    expect (cell, lines[1].ends_with("year {grain.year.with_commas()}")) == (cell, true)
  }
}

fn colors_of(tab: BrowserTab, world: World, cells: [Cell]) -> List<TestColor> {
  look(tab)
  cells.map(cell => color_of_place(tab, world, middle_of(cell)))
}

fn chosen(tab: BrowserTab) -> List<Text> {
  tab.texts(css(".toolbar [aria-pressed=true]:not(.icon)"))
}

test "a press stirs once while the sea is paused, and the picture shows it" {
  set_time_limit(6m)
  tab = open_sea()
  var world = history.world_today(1)
  (inside, outside) = (cells_across(145, 166, 174), cells_across(145, 177, 185))
  tab.click("Stir")
  (inside_was, outside_was) = (colors_of(tab, world, inside), colors_of(tab, world, outside))

  point_at_cell(tab, world, 170, 145)
  tab.pointer_down()
  wait(1s)
  tab.pointer_up()
  tab.hover("Pause")
  expect colors_of(tab, world, outside) == outside_was
  inside_now = colors_of(tab, world, inside)
  expect List.filled_by(9, k => k).count(k => inside_now[k] != inside_was[k]) > 6

  world.stir_with_stick([Cell { x: 170, row: 145 }])
  expect_grains(tab, world, cells_across(145, 164, 176))
  expect tab.has_text(css(".figures"), "Year 2,250")

  // A press of the water sprinkles nothing, now or once the stick has been put away.
  point_at_cell(tab, world, 170, 190)
  wait(200ms)
  tab.pointer_down()
  tab.pointer_up()
  tab.press("1")
  wait(300ms)
  expect tab.is_visible("Press the water to sprinkle ash.")
}

test "a drag within one frame stirs all along its path, and round its corners" {
  set_time_limit(6m)
  tab = open_sea()
  var world = history.world_today(1)
  corners = [Cell { x: 100, row: 155 }, Cell { x: 250, row: 155 }, Cell { x: 270, row: 145 }]
  tab.press("s")
  drag_through(tab, world, corners.map(corner => (Int(corner.x), corner.row)))

  world.stir_with_stick(
    [corners[0]]
      + stick.path_between(corners[0], corners[1])
      + stick.path_between(corners[1], corners[2])
  )
  expect_grains(tab, world, cells_across(152, 90, 280, step: 10))
}

test "the ring is ten cells across at any zoom, and stirs nothing that the view skips" {
  set_time_limit(6m)
  tab = open_sea()
  var world = history.world_today(1)
  tab.press("s")
  pixel = pixel_of(world, vec2(170.9, 145.1))
  tab.point_at(css("canvas"), F64(pixel.x), F64(pixel.y))

  // It's on the middle of the cell, and its line is two pixels thick.
  (ring, middle) = (tab.bounding_box(css(".stick")), pixel_of(world, vec2(170.5, 145.5)))
  expect (ring.width - 29.0).abs() < 0.1 and (ring.height - 29.0).abs() < 0.1
  expect (vec2(F32(ring.x), F32(ring.y)) + vec2(14.5, 14.5) - middle).length() < 0.1

  for _ in 0..9 { tab.press("+") }
  tab.point_at(css("canvas"), 100.0, 400.0)
  expect (tab.bounding_box(css(".stick")).width - 204.0).abs() < 0.1

  // The view jumps back while the button is down, which takes the ring 130 columns to the left.
  tab.pointer_down()
  tab.press("0")
  tab.point_at(css("canvas"), 100.0, 401.0)
  tab.pointer_up()
  expect_grains(tab, world, cells_across(150, 144, 164, step: 2))
}

test "the stick, the corer and the materials put each other away, and x stirs at the crosshair" {
  set_time_limit(6m)
  tab = open_sea()
  var world = history.world_today(1)
  tab.click("Shell")
  tab.click("Take a core")
  wait(200ms)
  expect tab.count(css(".core")) == 1
  tab.press("s")
  expect chosen(tab) == ["Stir"] and tab.count(css(".core, .invitation")) == 0

  point_at_cell(tab, world, 170, 145)
  wait(200ms)
  for key in ["shift+left", "shift+right", "x"] { tab.press(key) }
  expect tab.count(css(".crosshair")) == 1 and tab.count(css(".stick")) == 1
  world.stir_with_stick([Cell { x: 170, row: 145 }])
  expect_grains(tab, world, cells_across(145, 164, 176))

  tab.press("l")
  tab.press("1")
  expect chosen(tab) == ["Ash"] and tab.count(css(".stick")) == 0
  press_at(tab, 700, 130)
  look(tab)
  expect colors_down(tab, 700, 110, 150).any(is_ash_gold)

  for key in ["s", "c"] { tab.press(key) }
  play_for(tab, 4s)
  press_at(tab, 200, 130)
  expect chosen(tab) == ["Take a core"] and tab.count(css(".stick")) == 0
  expect tab.texts(css(".true")).last() == "2,274 white shell"

  for key in ["s", "s"] { tab.press(key) }
  expect chosen(tab) == ["Ash"]
}

test "a finger stirs instead of reading, from where it lands, and a pinch stirs nothing" {
  set_time_limit(6m)
  tab = open_sea(390, 780, has_touch_screen: true)
  var world = history.world_today(1)
  (start, end) = (Cell { x: 192, row: 155 }, Cell { x: 222, row: 155 })
  ((x, y), (end_x, _)) = (pixel_of_cell(tab, world, start), pixel_of_cell(tab, world, end))
  tab.tap("Stir")

  // The first finger slides before the second lands, and rests after it has lifted.
  tab.finger_down(css("canvas"), x, y, finger: 1)
  tab.finger_move(css("canvas"), end_x, y, finger: 1)
  wait(100ms)
  tab.finger_down(css("canvas"), 100.0, y, finger: 2)
  tab.finger_move(css("canvas"), 40.0, y, finger: 2)
  expect tab.is_enabled("Zoom out") and tab.count(css(".stick")) == 0
  tab.finger_up(2)
  wait(500ms)
  tab.finger_move(css("canvas"), x, y, finger: 1)
  tab.finger_up(1)
  tab.tap("Show all")

  // Nor does a touch that the browser interrupts.
  tab.finger_down(css("canvas"), x, y)
  tab.cancel_touch()

  // A tap, a flick, and a drag that goes on after the wait for a second finger.
  for (slides, rest) in [(false, 150ms), (true, 0ms), (true, 500ms)] {
    tab.finger_down(css("canvas"), x, y)
    wait(rest)
    expect tab.count(css(".stick")) == 1 and tab.count(css(".label")) == 0
    if slides { tab.finger_move(css("canvas"), end_x, y) }
    tab.finger_up()
    wait(200ms)
    expect tab.count(css(".label")) == 0 and tab.is_disabled("Zoom out")
    world.stir_with_stick([start] + stick.path_between(start, if slides { end } else { start }))
  }

  expect_grains(tab, world, cells_across(155, 184, 232, step: 3))
}

test "mud without oxygen stays as it was left, and the heading says why" {
  set_time_limit(6m)
  (tab, world, notice) =
    (open_sea(), history.world_today(1), "Mud without oxygen can't be stirred.")
  tab.press("s")
  for (row, is_airless) in [(75, true), (155, false), (135, true), (190, false), (75, true)] {
    drag_through(tab, world, [(170, row)])
    wait(200ms)
    expect (row, tab.is_visible(notice)) == (row, is_airless)
  }

  expect_grains(tab, world, List.filled_by(11, k => Cell { x: 170, row: 70 + k }))
  tab.press("1")
  wait(200ms)
  expect not tab.is_visible(notice)
}
