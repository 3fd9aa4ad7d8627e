// These tests open the page in a tab that has a GPU, and look at what it draws.
import shading { Vec2 }
import test_tabs { BrowserTab, TestColor, css, open_blank_tab, open_tab, wait }
import ./camera { Camera }
import ./draw/cucumbers { Body }
import ./history
import ./worm { Habit }
import ./world { World }

with test_tabs

// The window is two pixels to a cell. The GPU is slow, so it only draws when a test looks.
fn open_sea() -> BrowserTab {
  tab = open_blank_tab()
  tab.add_gpu()
  tab.resize(768, 480)
  tab.set_frame_rate(10)
  tab.set_gpu_drawing(false)
  tab.visit("/")
  wait(300ms)
  tab
}

fn look(tab: BrowserTab) {
  tab.set_gpu_drawing(true)
  wait(200ms)
  tab.set_gpu_drawing(false)
}

fn color_at(tab: BrowserTab, x: Int, y: Int) -> TestColor {
  tab.color_at(css("canvas"), F64(x), F64(y))
}

test "blue water lies over brown mud" {
  set_time_limit(3m)
  tab = open_sea()
  look(tab)
  (water, mud) = (color_at(tab, 260, 90), color_at(tab, 260, 215))
  expect water.b > water.r + 30 and mud.r > mud.b + 10
}

// The same world as the page's, to say where things should be.
fn twin_world() -> World {
  var world = history.world_today(1)
  world.pass_years(4)
  world
}

fn color_of_place(tab: BrowserTab, world: World, place: Vec2) -> TestColor {
  var camera = Camera()
  camera.resize(768, 480)
  view = camera.view(world.level)
  uv = (place - view.top_left) / view.size
  tab.color_at(css("canvas"), F64(uv.x) * 768.0, F64(uv.y) * 480.0)
}

// The colors along the flanks of the worms that have this habit, where their guts don't show.
fn flanks(tab: BrowserTab, world: World, habit: Habit) -> List<TestColor> {
  var colors = List<TestColor>()
  for worm in world.fauna.worms.filter(worm => worm.habit == habit and worm.presence == :feeding) {
    for k in [7, 10, 13] {
      across = (worm.path[k] - worm.path[k + 1]).perpendicular()
      colors.push(color_of_place(tab, world, worm.path[k] + across * 1.2))
    }
  }

  colors
}

// Animals cross each other, so any one place may be hidden.
fn mostly(colors: [TestColor], is_right: fn(TestColor) -> Bool) -> Bool {
  colors.count(is_right) * 2 > colors.size
}

fn back(tab: BrowserTab, world: World, body: Body) -> TestColor {
  color_of_place(tab, world, body.middle + body.up * 0.3)
}

test "each kind of animal is drawn where it is, in its own color" {
  set_time_limit(3m)
  (tab, world) = (open_sea(), twin_world())
  look(tab)
  expect mostly(flanks(tab, world, :rambler), c => c.r > c.b > c.g > 100)
  expect mostly(flanks(tab, world, :lifter), c => c.r > c.g + 70 and c.g > c.b)
  expect mostly(flanks(tab, world, :burier), c => c.g > c.r + 60)

  [pig, sail, ..] =
    world.fauna.cucumbers.map(c => back(tab, world, Body(c))) else panic("there are two")
  expect pig.r > pig.b > pig.g > 100
  expect sail.r > sail.g > sail.b + 40 and sail.g > 150
}

test "a browser that has no GPU is told so" {
  tab = open_tab("/")
  expect tab.is_visible("This page needs a browser that has WebGPU.")
}
