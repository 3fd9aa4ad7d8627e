import test_tabs { BrowserTab, becomes_true, css, wait }
import ../page_helpers { open_sea, play_for, press_at }

with test_tabs

// Counts the food in the top 50 rows of eleven cores, side by side around column 128.
fn count_fresh_food(tab: BrowserTab) -> Int {
  var count = 0
  tab.click("Take a core")
  for k in -5..=5 {
    press_at(tab, ((128 + k * 11) * 10 + 5) / 4, 150)
    path = tab.attribute(css(".found .stuff-food path"), "d") else panic("each stuff has a path")
    for square in path.split('M') {
      (_, some(rest)) = square.cut(' ') else continue
      if (rest.cut('h').0.to_int() else panic("a square has a row")) <= 150 { count += 1 }
    }
  }

  count
}

test "a stream that's held for five seconds lets go 1,200 grains, after its handful" {
  set_time_limit(6m)
  frame_rate = each(10, 60, 144)
  tab = open_sea()

  // Once the animals have gone, nothing eats the food.
  for key in ["3", "o", "f"] { tab.press(key) }
  play_for(tab, 6s)
  for key in ["f", "p"] { tab.press(key) }

  tab.set_frame_rate(frame_rate)
  tab.point_at(css("canvas"), 320.0, 150.0)
  wait(200ms)
  tab.pointer_down()
  wait(5s)
  tab.pointer_up()
  tab.set_frame_rate(10)
  wait(3s)
  tab.click("Pause")
  (poured, one_frame) = (count_fresh_food(tab) - handful, 240 / frame_rate)
  expect 1200 - one_frame <= poured <= 1200 + one_frame
}

test "unless the viewer prefers reduced motion, the sea opens running, and a layer falls by itself" {
  set_time_limit(6m)
  tab = open_sea(1280, 720, reduces_motion: false)
  expect becomes_true(30s, () => tab.has_text(css(".figures"), "Year 2,520"))

  // The first core comes from column 192, in the middle of the view.
  for key in ["p", "c"] { tab.press(key) }
  wait(200ms)
  expect tab.has_text(css(".figures"), "Year 2,520")
  expect tab.texts(css(".true")).last() == "2,500 white shell"
}
