// For tests that open the page in a tab that has a GPU, and look at what it draws.
import shading { Vec2 }
import test_tabs { BoundingBox, BrowserTab, TestColor, css, open_blank_tab, wait }
import ./camera { Camera }
import ./seabed { Cell }
import ./terrain
import ./world { World }

// With reduced motion the page opens paused, so it shows just what `history.world_today(1)` has.
// There are 2.5 pixels to a cell, and the surface is 228 pixels down. The GPU is slow, so it only
// draws when a test looks.
pub fn open_sea(
  width: Int = 960,
  height: Int = 600,
  has_touch_screen: Bool = false,
  reduces_motion: Bool = true,
) -> BrowserTab {
  tab = open_blank_tab()
  tab.add_gpu()
  if has_touch_screen { tab.add_touch_screen() }
  tab.resize(width, height)
  tab.set_frame_rate(10)
  tab.set_reduced_motion(reduces_motion)
  tab.set_gpu_drawing(false)
  tab.visit("/")
  wait(300ms)
  tab
}

pub fn play_for(tab: BrowserTab, time: Duration) {
  tab.click("Pause")
  wait(time)
  tab.click("Pause")
}

pub fn look(tab: BrowserTab) {
  tab.set_gpu_drawing(true)
  wait(200ms)
  tab.set_gpu_drawing(false)
}

pub fn press_at(tab: BrowserTab, x: Int, y: Int) {
  tab.point_at(css("canvas"), F64(x), F64(y))
  tab.pointer_down()
  tab.pointer_up()
  wait(100ms)
}

// A tap by its name would scroll to the control, so the finger goes to where it is.
pub fn touch(tab: BrowserTab, control: Str) {
  box = tab.bounding_box(control)
  tab.finger_down(css("main"), box.x + box.width / 2.0, box.y + box.height / 2.0)
  tab.finger_up()
  wait(100ms)
}

pub fn is_inside(box: BoundingBox, outer: BoundingBox) -> Bool {
  outer.x <= box.x
    and box.x + box.width <= outer.x + outer.width
    and outer.y <= box.y
    and box.y + box.height <= outer.y + outer.height
}

pub fn is_in_window(box: BoundingBox, width: Int, height: Int) -> Bool {
  is_inside(box, BoundingBox { x: 0.0, y: 0.0, width: F64(width), height: F64(height) })
}

pub fn color_at(tab: BrowserTab, x: Int, y: Int) -> TestColor {
  tab.color_at(css("canvas"), F64(x), F64(y))
}

// While the sea is paused, a handful stays where it was thrown.
pub fn has_food_at(tab: BrowserTab, x: Int, y: Int) -> Bool {
  look(tab)
  color = color_at(tab, x, y)
  color.g > color.b + 50
}

// The colors down a line, at every fourth pixel.
pub fn colors_down(tab: BrowserTab, x: Int, from: Int, to: Int) -> List<TestColor> {
  List.filled_by((to - from) / 4, k => color_at(tab, x, from + k * 4))
}

pub fn pixel_of(world: World, place: Vec2, width: F32 = 960, height: F32 = 600) -> Vec2 {
  var camera = Camera()
  camera.fit(width, height, world.level, terrain.peak(world.bed))
  view = camera.view()
  (place - view.top_left) / view.size * camera.window
}

pub fn middle_of(cell: Cell) -> Vec2 { shading.vec2(F32(cell.x) + 0.5, F32(cell.row) + 0.5) }

// Where the tab shows the middle of a cell, so long as its view hasn't been moved.
pub fn pixel_of_cell(tab: BrowserTab, world: World, cell: Cell) -> (F64, F64) {
  window = tab.bounding_box(css("canvas"))
  pixel = pixel_of(world, middle_of(cell), F32(window.width), F32(window.height))
  (F64(pixel.x), F64(pixel.y))
}

// No time passes, so several moves can come within one frame.
pub fn point_at_cell(tab: BrowserTab, world: World, x: Int, row: Int) {
  (across, down) = pixel_of_cell(tab, world, Cell { x, row })
  tab.point_at(css("canvas"), across, down)
}

// The mouse is pressed on the first of these cells, and dragged through any others in that frame.
pub fn drag_through(tab: BrowserTab, world: World, cells: [(Int, Int)]) {
  for k, (x, row) in cells {
    point_at_cell(tab, world, x, row)
    if k == 0 { tab.pointer_down() }
  }

  tab.pointer_up()
  wait(100ms)
}

// The label's lines, once the mouse has rested on a cell.
pub fn label_at(tab: BrowserTab, world: World, x: Int, row: Int) -> List<Text> {
  point_at_cell(tab, world, x, row)
  wait(200ms)
  tab.texts(css(".label > *"))
}

// Presses the water over a column while the corer is chosen. Returns the verdict and what follows
// it.
pub fn words_at(tab: BrowserTab, world: World, x: Int) -> List<Text> {
  drag_through(tab, world, [(x, 190)])
  tab.texts(css(".words p"))
}

pub fn color_of_place(tab: BrowserTab, world: World, place: Vec2) -> TestColor {
  pixel = pixel_of(world, place)
  tab.color_at(css("canvas"), F64(pixel.x), F64(pixel.y))
}

// Things cross in front of each other, so any one place may be hidden.
pub fn mostly(colors: [TestColor], is_right: fn(TestColor) -> Bool) -> Bool {
  colors.count(is_right) * 2 > colors.size
}

pub fn is_ash_blue(color: TestColor) -> Bool { color.b > 150 and color.b > color.r + 80 }

pub fn is_ash_red(color: TestColor) -> Bool { color.r > 140 and color.r > color.g + 80 }

pub fn is_ash_gold(color: TestColor) -> Bool { color.r > color.g > color.b + 80 }
