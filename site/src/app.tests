// These tests open the page in a tab that has a GPU, and look at what it draws.
import test_tabs { BrowserTab, TestColor, css, open_blank_tab, open_tab, wait }

with test_tabs

// The window is two pixels to a cell. The GPU is slow, so it only draws when a test looks.
fn open_sea() -> BrowserTab {
  tab = open_blank_tab()
  tab.add_gpu()
  tab.resize(768, 480)
  tab.set_frame_rate(10)
  tab.set_gpu_drawing(false)
  tab.visit("/")
  wait(300ms)
  tab
}

fn look(tab: BrowserTab) {
  tab.set_gpu_drawing(true)
  wait(200ms)
  tab.set_gpu_drawing(false)
}

fn color_at(tab: BrowserTab, x: Int, y: Int) -> TestColor {
  tab.color_at(css("canvas"), F64(x), F64(y))
}

test "blue water lies over brown mud" {
  set_time_limit(3m)
  tab = open_sea()
  look(tab)
  (water, mud) = (color_at(tab, 260, 90), color_at(tab, 260, 215))
  expect water.b > water.r + 30 and mud.r > mud.b + 10
}

test "a browser that has no GPU is told so" {
  tab = open_tab("/")
  expect tab.is_visible("This page needs a browser that has WebGPU.")
}
