import test_tabs { BoundingBox, BrowserTab, css, wait }
import ../camera { Camera }
import ../geologist/dating { marks_in }
import ../geologist/reading { Reading }
import ../helpers { surface_core }
import ../history
import ../page_helpers { colors_down, look, mostly, open_sea, play_for, press_at, words_at }
import ../seabed { ColumnId }
import ./core_panel { ringed_cell }
import ./verdict { blame }

with test_tabs

// The chart shows the core from the surface at this column.
fn shows_core_at(tab: BrowserTab, bed: Seabed, middle: ColumnId) -> Bool {
  taken = surface_core(bed, middle)
  [culprit] = blame(Reading(taken)) else panic("it has a mix-up")
  tab.texts(css(".culprit")) == [culprit]
    and tab.texts(css(".apparent"))
      == marks_in(taken).map(mark => mark.apparent_year).sorted().map(year => year.with_commas())
}

test "a tie has a ringed grain and a culprit, but isn't a swap, and the search goes on from it" {
  set_time_limit(6m)
  (tab, world) = (open_sea(1280, 720), history.world_today(1))
  tab.press("c")
  expect words_at(tab, world, 166) == [
    "The pink shell looks as old as the red ash, but it fell 35 years later, in 1,959.",
    "Green worms carried its deepest grain 17 rows down.",
  ]
  expect tab.count(css(".ring")) == 1 and tab.count(css(".tie.mixed-up")) == 0
  expect tab.has_text(css(".error"), "On average") and not tab.has_text(css(".error"), "swapped")

  tab.click("Next mix-up")
  wait(200ms)
  expect tab.texts(css(".verdict"))
    == ["The white shell looks older than the violet ash, but it fell 29 years later, in 1,773."]
  expect shows_core_at(tab, world.bed, 177)
}

test "a reading stays as it was while the years pass, until the core is taken again" {
  set_time_limit(6m)
  (tab, world) = (open_sea(1280, 720), history.world_today(1))
  tab.press("c")
  _ = words_at(tab, world, 203)
  (words, grains) =
    (tab.texts(css(".core")), tab.attribute(css(".found .stuff-pale_mud path"), "d"))
  play_for(tab, 10s)
  expect tab.has_text(css(".figures"), "Year 2,350") and tab.texts(css(".core")) == words
  expect tab.attribute(css(".found .stuff-pale_mud path"), "d") == grains
  expect tab.has_text(css(".error"), "misdates it by 27 years.")

  _ = words_at(tab, world, 203)
  expect tab.has_text(css(".error"), "misdates it by 29 years.")
}

test "after a core from the bottom of the bed, the next mix-up is from the surface" {
  set_time_limit(6m)
  (tab, world) = (open_sea(1280, 720), history.world_today(1))
  tab.press("c")
  tab.scroll_by(css("canvas"), 0.0, 900.0)
  wait(200ms)

  // This is five rows over the bedrock, in column 60.
  press_at(tab, 201, 552)
  expect tab.texts(css(".depth")) == ["40", "60", "80", "100", "120", "140", "160"]
  expect tab.texts(css(".true")).first() == "224 red ash"

  tab.click("Next mix-up")
  wait(200ms)
  expect shows_core_at(tab, world.bed, 77)
  expect tab.texts(css(".depth")) == ["0", "20", "40", "60", "80", "100", "120"]
  expect tab.texts(css(".culprit")) == ["Pink worms carried its deepest grain 7 rows down."]
}

test "each press of Next mix-up takes the next core that has one" {
  set_time_limit(6m)
  (tab, bed) = (open_sea(), history.world_today(1).bed)
  tab.click("Take a core")
  wait(200ms)
  tab.click("Next mix-up")
  wait(200ms)
  expect tab.texts(css(".words p")) == [
    "The white shell looks older than the violet ash, but it fell 30 years later, in 1,774.",
    "Green worms carried its deepest grain 20 rows down.",
  ]
  expect ringed_cell(tab, bed, 203) == (208, 106)

  // The button keeps the focus, and it has a key of its own too.
  tab.press("enter")
  wait(200ms)
  expect tab.texts(css(".culprit")) == ["Green worms carried its deepest grain 21 rows down."]
  tab.press("n")
  wait(200ms)
  expect tab.texts(css(".culprit")) == ["Orange worms carried its deepest grain 3 rows down."]

  // The view has moved to show that core, and goes back. Then column 369 isn't behind the panel.
  tab.click("Show all")
  press_at(tab, 923, 200)
  tab.click("Next mix-up")
  wait(200ms)
  expect tab.texts(css(".culprit")) == ["Pink worms carried its deepest grain 21 rows down."]
  expect not tab.is_visible("No other place has a mix-up.")

  // A key that's pressed while there's no core isn't saved up.
  for key in ["c", "n", "c"] {
    tab.press(key)
    wait(200ms)
  }

  expect tab.texts(css(".words p")) == ["All 9 events read in their true order."]
}

test "when no other place has a mix-up, the core stays, and the panel says so" {
  set_time_limit(6m)
  tab = open_sea()
  for key in ["o", "f"] { tab.press(key) }
  play_for(tab, 60s)
  expect tab.has_text(css(".figures"), "Year 5,250")
  tab.click("Take a core")
  wait(200ms)
  strips = tab.attribute(css(".found .stuff-pale_mud path"), "d")
  expect not tab.is_visible("No other place has a mix-up.")

  tab.click("Next mix-up")
  wait(200ms)
  expect tab.is_visible("No other place has a mix-up.")
  expect tab.attribute(css(".found .stuff-pale_mud path"), "d") == strips

  press_at(tab, 200, 200)
  expect not tab.is_visible("No other place has a mix-up.")
}

// The corer's cable comes down from the top of the picture. It's gray, and the water beside it is
// blue, apart from a flake here and there.
fn has_cable_at(tab: BrowserTab, x: Int) -> Bool {
  look(tab)
  is_gray = colors_down(tab, x, 0, 12).all(color => color.r > 90)
  is_gray and mostly(colors_down(tab, x + 12, 0, 12), color => color.r < 90)
}

test "on a phone, each next mix-up is brought into view" {
  set_time_limit(6m)
  (tab, world) = (open_sea(390, 780, has_touch_screen: true), history.world_today(1))
  tab.tap("Take a core")
  wait(200ms)
  var camera = Camera(), taken = surface_core(world.bed, 192)
  camera.fit(390, 780, world.level, terrain.peak(world.bed))
  var middles = List<Int>()
  while middles.last() != 11 {
    tab.tap("Next mix-up")
    wait(200ms)
    taken = survey.next_mixup(world.bed, taken) else panic("the opening sea has many")
    middles.push(taken.left + 5)

    // The view only moves for a core that it doesn't already show.
    place = vec2(F32(taken.left) + 5.5, world.level)
    if not (24 < camera.pixel_of(place).x < 366) {
      camera.follow(Vec2.zero(), vec2(195 - camera.pixel_of(place).x, 0), 1)
    }

    x = camera.pixel_of(place).x.to_int_clamped()
    expect (middles.last(), has_cable_at(tab, x)) == (middles.last(), true)
  }

  expect middles[..3] == [203, 214, 249] and middles[middles.size - 2] == 369
}

test "on a tablet, a mix-up is brought up from the depths, and out from behind the panel" {
  set_time_limit(6m)
  tab = open_sea(660, 1024)
  tab.click("Take a core")
  tab.click("Zoom in")
  tab.scroll_by(css("canvas"), 0.0, 900.0)
  wait(200ms)
  tab.click("Next mix-up")
  wait(200ms)
  expect has_cable_at(tab, 165) and tab.bounding_box(css(".core")).x > 270.0
}

const mixup_columns: List<ColumnId> = [
  203, 214, 249, 273, 284, 299, 310, 321, 332, 343, 358, 369, 11, 47, 58, 69, 80, 151, 162, 173,
]

test "twenty clicks of a mouse that doesn't move go through the mix-ups, and each can be seen" {
  set_time_limit(24m)
  (tab, world) = (open_sea(1280, 720), history.world_today(1))
  tab.click("Take a core")
  wait(200ms)
  tab.hover("Next mix-up")
  button = tab.bounding_box("Next mix-up")

  // The view slides by this many pixels when it has to, and by 400 at most.
  var slide = 0.0
  for middle in mixup_columns {
    tab.pointer_down()
    tab.pointer_up()
    wait(200ms)
    expect (middle, shows_core_at(tab, world.bed, middle)) == (middle, true)
    expect tab.bounding_box("Next mix-up") == button

    unslid = (F64(middle) + 0.5) * 1280.0 / 384.0
    if not (0.0 < unslid - slide < 877.0) { slide = (unslid - 640.0).clamp(0.0, 400.0) }
    top = BoundingBox { x: unslid - slide - 20.0, y: 230.0, width: 40.0, height: 80.0 }
    expect not tab.bounding_boxes(css(".panel")).any(panel => panel.overlaps(top))
    expect (middle, has_cable_at(tab, (unslid - slide).floor().to_int_clamped())) == (middle, true)
  }
}

test "on either side, folded or not, and on a phone, Next mix-up stays where it is" {
  set_time_limit(6m)
  (width, folds) = each((960, false), (960, true), (360, true))
  tab = open_sea(width, 680)
  tab.press("c")
  press_at(tab, width - 4, 200)
  if folds { tab.click("Hide chart") }
  button = tab.bounding_box("Next mix-up")
  expect button.x < 100.0
  for _ in 0..22 {
    tab.press("n")
    wait(100ms)
    expect tab.bounding_box("Next mix-up") == button
  }
}

test "past the wall there's rock, with no grain to read, until the core is put away" {
  set_time_limit(6m)
  tab = open_sea()
  tab.press("c")
  wait(200ms)
  tab.click("Hide chart")
  for _ in 0..12 { tab.press("n") }
  wait(200ms)

  // The wall is 400 pixels in from the window's edge.
  for (x, is_grain) in [(555.0, true), (565.0, false)] {
    tab.point_at(css("canvas"), x, 400.0)
    wait(200ms)
    expect (x, tab.count(css(".label")) == 1) == (x, is_grain)
  }

  look(tab)
  expect colors_down(tab, 565, 130, 450).all(color => color.r + color.g + color.b < 160)

  tab.press("c")
  wait(200ms)
  expect tab.count(css(".label")) == 1 and tab.is_disabled("Zoom out")
}
