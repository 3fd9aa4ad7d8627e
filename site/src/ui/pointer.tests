import shading { vec2 }
import test_tabs { BrowserTab, css, wait }
import ../core { Core }
import ../geologist/dating { marks_in }
import ../history
import ../page_helpers {
  colors_down, has_food_at, is_ash_gold, look, open_sea, pixel_of, play_for, words_at,
}
import ../seabed { Cell }

with test_tabs

test "a pinch sprinkles nothing, though one finger lands before the other" {
  set_time_limit(6m)
  tab = open_sea()
  tab.click("Food")
  tab.finger_down(css("canvas"), 700.0, 60.0, finger: 1)
  wait(100ms)
  tab.finger_down(css("canvas"), 500.0, 60.0, finger: 2)
  for finger in [1, 2] { tab.finger_up(finger) }
  expect not has_food_at(tab, 700, 60)
}

table Gesture     | uses_tool: Bool {
  tap             | true
  hold            | true
  pinch           | false
  pinch_then_rest | false
  interrupted     | false
}

table Spot | y: F64 {
  water    | 130.0
  mud      | 400.0
}

fn perform(tab: BrowserTab, gesture: Gesture, x: F64, from: Spot = :water, to: Spot = :water) {
  tab.finger_down(css("canvas"), x, from.y, finger: 1)
  if to != from { tab.finger_move(css("canvas"), x, to.y, finger: 1) }
  wait(if gesture == :hold { 500ms } else { 100ms })
  if gesture is :pinch | :pinch_then_rest {
    tab.finger_down(css("canvas"), 20.0, 400.0, finger: 2)
    tab.finger_up(2)
  }

  if gesture == :pinch_then_rest { wait(500ms) }
  if gesture == :interrupted { tab.cancel_touch() } else { tab.finger_up(1) }
  wait(500ms)
}

test "a touch uses the tool just when it's one finger that isn't interrupted" {
  set_time_limit(6m)
  tab = open_sea()
  tab.click("Food")
  for k, gesture in Gesture.all {
    perform(tab, gesture, F64(100 + k * 80))
    expect (gesture, has_food_at(tab, 100 + k * 80, 130)) == (gesture, gesture.uses_tool)
  }

  tab.click("Take a core")
  wait(200ms)
  for k, gesture in Gesture.all {
    before = tab.texts(css(".core-chart"))
    perform(tab, gesture, F64(100 + k * 80))
    expect (gesture, tab.texts(css(".core-chart")) != before) == (gesture, gesture.uses_tool)
  }
}

test "a touch sprinkles just when it begins in the water, and reads just when it begins in the mud" {
  set_time_limit(6m)
  tab = open_sea()
  tab.click("Food")
  var touches = List<(Gesture, Spot, Spot)>()
  for gesture in Gesture.all {
    for from in Spot.all {
      for to in Spot.all { touches.push((gesture, from, to)) }
    }
  }

  for k, (gesture, from, to) in touches {
    perform(tab, gesture, F64(60 + k * 45), from, to)
    reads = from == :mud and to == :mud and gesture is not :pinch | :pinch_then_rest
    expect (touches[k], tab.count(css(".label")) == 1) == (touches[k], reads)
  }

  // No drag has moved the view, so each handful is over the place where it was thrown.
  expect tab.is_disabled("Zoom out")
  look(tab)
  for k, (gesture, from, _) in touches {
    has_food = colors_down(tab, 60 + k * 45, 122, 214).any(c => c.g > max(c.r, c.b) + 40)
    expect (touches[k], has_food) == (touches[k], gesture.uses_tool and from == :water)
  }
}

test "the label follows a finger, and then keeps its grain while the bed rises and the view moves" {
  set_time_limit(6m)
  tab = open_sea()
  tab.point_at(css("canvas"), 600.0, 470.0)
  wait(200ms)
  under_mouse = tab.texts(css(".label > *"))
  expect under_mouse[..2] == ["A grain of dark mud", "fell 1,284 years ago, in the year 966"]
  tab.hover("Pause")

  tab.finger_down(css("canvas"), 200.0, 300.0)
  wait(500ms)
  expect tab.count(css(".label")) == 1 and tab.texts(css(".label > *")) != under_mouse
  tab.finger_move(css("canvas"), 600.0, 470.0)
  wait(200ms)
  expect tab.texts(css(".label > *")) == under_mouse
  tab.finger_up()

  play_for(tab, 10s)
  tab.click("Zoom in")
  tab.resize(360, 400)
  wait(200ms)
  expect tab.texts(css(".label > *"))
    == [under_mouse[0], "fell 1,384 years ago, in the year 966", under_mouse[2], under_mouse[3]]
  box = tab.bounding_box(css(".label"))
  expect box.x >= 0.0 and box.x + box.width <= 360.0 and 0.0 <= box.y <= 400.0 - box.height
}

fn tap_at(tab: BrowserTab, x: F64, y: F64) {
  tab.finger_down(css("canvas"), x, y)
  tab.finger_up()
  wait(1s)
}

test "on a phone, a tap reads a grain, sprinkles in the water, and cores with the corer" {
  set_time_limit(6m)
  (tab, world) = (open_sea(390, 800, has_touch_screen: true), history.world_today(1))
  column = world.bed.columns[196]
  row = (column.grains.find_where(grain => grain.stuff == :gold_ash) else panic("it fell")) + 1
  (spot, year) = (pixel_of(world, vec2(196.5, F32(row) + 0.5), 390, 800), column.grains[row].year)
  (x, y) = (F64(spot.x), F64(spot.y))
  tap_at(tab, x, y)
  expect tab.texts(css(".label > *")) == [
    "A grain of gold ash",
    "fell {(2250 - year).with_commas()} years ago, in the year {year.with_commas()}",
    "Too deep to reach, unless the bed is worn down",
    "No animal has moved it",
  ]
  box = tab.bounding_box(css(".label"))
  expect box.x >= 0.0 and box.x + box.width <= 390.0 and 0.0 <= box.y <= 800.0 - box.height

  // The next ash is gold, and a handful that's aimed at the mud is let go just over it.
  look(tab)
  expect not colors_down(tab, x.to_int_clamped(), 220, 290).any(is_ash_gold)
  tap_at(tab, x, 240.0)
  look(tab)
  expect colors_down(tab, x.to_int_clamped(), 220, 290).any(is_ash_gold)
  expect tab.count(css(".label")) == 0

  tab.click("Take a core")
  wait(200ms)
  tap_at(tab, x, y)
  marks = marks_in(Core(world.bed, Cell { x: 196, row }))
  expect tab.texts(css(".apparent"))
    == marks.map(mark => mark.apparent_year).sorted().map(date => date.with_commas())
  expect tab.count(css(".label")) == 0
}

test "a pinch stirs just when its second finger is over a fifth of a second late" {
  set_time_limit(6m)
  (delay, stirs) = each((100ms, false), (300ms, true))
  tab = open_sea(1280, 720, has_touch_screen: true)
  tab.tap("Stir")

  // This is in column 203.
  tab.finger_down(css("canvas"), 678.0, 310.0, finger: 1)
  wait(delay)
  tab.finger_down(css("canvas"), 300.0, 310.0, finger: 2)
  for finger in [1, 2] { tab.finger_up(finger) }
  tab.tap("Take a core")
  words = words_at(tab, history.world_today(1), 203)
  expect words[2..] == if stirs { ["You have stirred here, which may be the cause."] } else { [] }
}
