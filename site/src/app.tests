// These tests open the page in a tab that has a GPU. They read its text, and look in its picture.
import shading { Vec2, vec2 }
import test_tabs { BrowserTab, TestColor, css, open_tab, wait }
import ./core { Core }
import ./draw/blob { Blob }
import ./draw/cucumbers { Body }
import ./draw/flakes { Speck }
import ./draw/palette
import ./draw/scenery
import ./geologist/dating { marks_in, mean_error }
import ./geologist/misreading { mixups_among }
import ./grain { Stuff }
import ./helpers { surface_core }
import ./history
import ./page_helpers {
  color_at, color_of_place, colors_down, is_ash_blue, is_ash_gold, is_ash_red, look, mostly,
  open_sea, pixel_of, play_for, press_at,
}
import ./record { Kind }
import ./seabed { Cell }
import ./terrain
import ./world { World }
import ./worm { Habit }

with test_tabs

// The colors of a few grains of this stuff, from across the bed.
fn grains(tab: BrowserTab, world: World, stuff: Stuff) -> List<TestColor> {
  var colors = List<TestColor>()
  for x in 10..380 by 40 {
    row = world.bed.columns[x].grains.find_last_where(grain => grain.stuff == stuff) else continue
    colors.push(color_of_place(tab, world, vec2(F32(x) + 0.5, F32(row) + 0.5)))
  }

  colors
}

test "the first screen has water, snow, mud, the oxygen's front and each layer" {
  set_time_limit(6m)
  (tab, world) = (open_sea(), history.world_today(1))
  look(tab)
  expect tab.texts(css(".heading p")) == [
    "Year 2,250 · oxygen 100%",
    "16 animals are stirring the mud.",
    "Press the water to sprinkle ash.",
  ]
  expect mostly(colors_down(tab, 320, 100, 140), c => c.b > c.r + 30)
  expect mostly(grains(tab, world, :pale_mud), c => c.r > c.g > c.b > 60)
  expect mostly(grains(tab, world, :red_ash), is_ash_red)
  expect mostly(grains(tab, world, :blue_ash), is_ash_blue)
  expect mostly(grains(tab, world, :gold_ash), is_ash_gold)

  flakes = world.snow.flakes.filter(
    flake => flake.shade > 245 and 5 < flake.at.x < 379 and 40 < flake.at.y - world.level < 80
  )
  expect mostly(
    flakes.map(flake => color_of_place(tab, world, Speck(flake).quad().center)),
    c => c.r > 90,
  )

  front = List.filled_by(40, k => color_of_place(tab, world, on_front(world, 100 + F32(k) * 4.3)))
  expect front.count(c => c.g > c.r + 30 and c.b > c.r + 30) >= 6
}

fn on_front(world: World, x: F32) -> Vec2 {
  column = terrain.column_at(x)
  vec2(x, F32(world.bed.columns[column - 3..column + 4].sum(near => near.front)) / 7)
}

test "the dashed line has a dark band under it, and so shows against bright shell" {
  set_time_limit(6m)
  tab = open_sea()
  for key in ["2", "p"] { tab.press(key) }
  for _ in 0..2 {
    for _ in 0..7 { tab.press("l") }
    wait(4s)
  }

  tab.press("p")
  look(tab)

  // Going down through the shell, a dash has a dark edge on each side.
  var dashes = 0
  for x in 300..340 by 3 {
    colors = List.filled_by(70, k => color_at(tab, x, 240 + k))
    y = colors.find_where(c => c.g > 200 and c.g > c.r + 60) else continue
    if [colors[y - 3..y], colors[y + 1..y + 5]].all(edge => edge.any(c => c.r + c.g + c.b < 250)) {
      dashes += 1
    }
  }

  expect dashes >= 5
}

// The colors along the flanks of the worms that have this habit, where their guts don't show.
fn flanks(tab: BrowserTab, world: World, habit: Habit) -> List<TestColor> {
  var colors = List<TestColor>()
  for worm in world.fauna.worms.filter(worm => worm.habit == habit and worm.presence == :feeding) {
    for k in [7, 10, 13] {
      across = (worm.path[k] - worm.path[k + 1]).perpendicular()
      colors.push(color_of_place(tab, world, worm.path[k] + across * 1.2))
    }
  }

  colors
}

fn back(tab: BrowserTab, world: World, body: Body) -> TestColor {
  color_of_place(tab, world, body.middle + body.up * 0.32)
}

test "each kind of animal is drawn where it is, in its own color" {
  set_time_limit(6m)
  (tab, world) = (open_sea(), history.world_today(1))
  look(tab)
  expect mostly(flanks(tab, world, :rambler), c => c.r > c.b > c.g > 100)
  expect mostly(flanks(tab, world, :lifter), c => c.r > c.g + 70 and c.g > c.b)
  expect mostly(flanks(tab, world, :burier), c => c.g > c.r + 60)

  (pig, sail) = (Body(world.fauna.cucumbers[0]), Body(world.fauna.cucumbers[1]))
  (pink, yellow) = (back(tab, world, pig), back(tab, world, sail))
  expect pink.r > pink.b > pink.g > 100
  expect yellow.r > yellow.g > yellow.b + 40 and yellow.g > 150

  // A sail rises above the skin, leaning back.
  sail_middle = sail.middle - sail.forward * 0.8 + sail.up * 0.6
  expect is_ash_gold(color_of_place(tab, world, sail_middle))

  // The blue ash that the sea cucumbers have swallowed shows through their skin.
  var parts = List<Blob>()
  for cucumber in world.fauna.cucumbers.filter(cucumber => cucumber.presence == :feeding) {
    Body(cucumber).add_meal(edit parts, world.bed.guts[cucumber.gut], :color)
  }

  ash = parts.filter(part => part.color.rgb() == palette.color_of(:blue_ash))
  expect mostly(
    ash.map(part => color_of_place(tab, world, part.from)),
    c => c.b > 170 and c.b > c.r,
  )
}

test "jellyfish and sea pens are drawn behind the bed, and a worm's burrow and meal show" {
  set_time_limit(6m)
  (tab, world) = (open_sea(), history.world_today(1))
  look(tab)
  jellies = scenery.jellies(world.level, F32(world.time)).filter(jelly => 5 < jelly.at.x < 379)
  expect mostly(
    jellies.map(jelly => color_of_place(tab, world, jelly.at + vec2(0.1, 0.25) * jelly.radius)),
    c => c.r > 130,
  )
  stalks = List.filled_by(
    4,
    k => scenery.pen_foot(scenery.pen_count - 1 - k, world.bed, world.level) + vec2(0, 2),
  )
  expect mostly(stalks.map(place => color_of_place(tab, world, place)), c => c.r > c.g + 15)

  diggers = world.fauna.worms.filter(worm => worm.presence == :feeding)
  burrows = diggers.map(worm => worm.path[30]).filter(place => place.y < world.level - 8)
  expect mostly(burrows.map(place => color_of_place(tab, world, place)), c => c.g < 62)
  full = diggers.filter(worm => worm.habit == :rambler)
  expect mostly(
    full.map(worm => color_of_place(tab, world, worm.path[10])),
    c => c.r < 200 or c.b < 150,
  )
}

test "a press sprinkles under the pointer, and a layer sinks and lands everywhere" {
  set_time_limit(6m)
  tab = open_sea()
  tab.click("Food")
  press_at(tab, 700, 60)
  look(tab)
  (food, water) = (color_at(tab, 700, 60), color_at(tab, 260, 110))
  expect food.g > food.b + 50 and water.g < water.b

  tab.click("Ash")
  tab.click("Drop a layer")
  play_for(tab, 1500ms)
  look(tab)
  expect [100, 330, 480, 630, 860].count(x => colors_down(tab, x, 100, 170).any(is_ash_gold)) >= 4

  play_for(tab, 2s)
  look(tab)
  expect not colors_down(tab, 330, 100, 170).any(is_ash_gold)
  expect [100, 330, 480, 630, 860].count(x => colors_down(tab, x, 200, 260).any(is_ash_gold)) >= 4
}

test "holding the pointer down pours a stream, which follows it" {
  set_time_limit(6m)
  tab = open_sea()
  tab.click("Pause")
  tab.point_at(css("canvas"), 300.0, 60.0)
  tab.pointer_down()
  wait(200ms)
  tab.point_at(css("canvas"), 600.0, 60.0)
  wait(1s)
  look(tab)
  expect colors_down(tab, 600, 64, 112).count(is_ash_gold) >= 5
}

test "cutting off the oxygen turns the water purple and empties it, until it's restored" {
  set_time_limit(6m)
  tab = open_sea()
  tab.click("Cut off")
  tab.click("Fast forward")
  play_for(tab, 6s)
  look(tab)
  expect tab.texts(css(".figures, .animals-digging"))
    == ["Year 2,550 · oxygen 0%", "Nobody is stirring, so every stripe is kept."]
  expect mostly(colors_down(tab, 320, 100, 140), c => c.r > c.g + 10)

  // Nature has dropped some shell in the meantime.
  expect [100, 330, 630, 860].count(
    x => colors_down(tab, x, 200, 260).any(c => c.r > 170 and c.b > 150)
  ) >= 3

  tab.click("Restore")
  play_for(tab, 6s)
  expect tab.has_text(css(".figures"), "oxygen 100%")
    and tab.has_text(css(".animals-digging"), "animals are")

  tab.type("Oxygen", "30")
  play_for(tab, 2s)
  expect tab.has_text(css(".figures"), "oxygen 30%")
}

test "the heading only says that every stripe is kept once no grain can move" {
  set_time_limit(6m)
  tab = open_sea()
  tab.type("Oxygen", "15")
  play_for(tab, 4500ms)

  // None of them is feeding by now, but they still have grains to put back.
  expect tab.texts(css(".figures")) == ["Year 2,295 · oxygen 15%"]
  expect tab.has_text(css(".animals-digging"), "animals are stirring the mud.")

  // With this much oxygen, a steep heap can still crumble onto younger mud.
  tab.click("Fast forward")
  play_for(tab, 3s)
  expect tab.texts(css(".animals-digging")) == ["Nobody is stirring."]
}

test "a core is read where it's taken, and its tube is drawn there" {
  set_time_limit(6m)
  (tab, world) = (open_sea(), history.world_today(1))
  x = List
      .filled_by(100, k => k + 110)
      .first_where(x => mixups_among(marks_in(surface_core(world.bed, x))).size == 1)
    else panic("the first screen should have a mix-up to find")
  (sample, pixel) =
    (surface_core(world.bed, x), pixel_of(world, vec2(F32(x) + 0.5, 0)).x.to_int_clamped())
  tab.click("Take a core")
  wait(1s)
  press_at(tab, pixel, 150)
  [mixup] = mixups_among(marks_in(sample)) else panic("there's just one")
  (earlier, later) = (mixup.earlier, mixup.later)
  gap = later.true_year - earlier.true_year
  expect tab.texts(css(".verdict")) == [
    "The {later.stuff.label} looks older than the {earlier.stuff.label}, but it fell {gap} years later, in {later.true_year.with_commas()}.",
  ]
  expect tab.texts(css(".error")) == [
    "1 pair of events is swapped. On average, a grain's depth misdates it by {mean_error(sample)} years.",
  ]
  expect tab.count(css(".tie.mixed-up")) == 2
  expect tab.texts(css(".core-chart .title")).chunks(2).map(lines => lines.join(" "))
    == ["Depth in rows", "Apparent year", "As found", "As it fell", "True year"]
  expect tab.texts(css(".depth")) == ["0", "20", "40", "60", "80", "100", "120"]
  expect tab.attribute(css(".found .stuff-violet_ash path"), "d")
    != tab.attribute(css(".fallen .stuff-violet_ash path"), "d")

  expect tab.texts(css(".true"))
    == marks_in(sample).map(mark => "{mark.true_year.with_commas()} {mark.stuff.label}")
  expect tab.texts(css(".apparent"))
    == marks_in(sample).map(mark => mark.apparent_year).sorted().map(year => year.with_commas())

  wall = vec2(F32(sample.left) - 0.4, world.level - 60)
  look(tab)
  expect color_of_place(tab, world, wall).b > 170
  expect tab.bounding_box(css(".core")).x > 480.0
  tab.point_at(css("canvas"), 300.0, 150.0)
  tab.pointer_down()
  tab.point_at(css("canvas"), 900.0, 150.0)
  wait(200ms)
  tab.pointer_up()
  expect tab.bounding_box(css(".core")).x < 100.0

  tab.click("Put the core away")
  look(tab)
  expect tab.count(css(".core")) == 0 and color_of_place(tab, world, wall).b < 140
}

test "a core that's aimed deep in the bed starts there, and reads the oldest events" {
  set_time_limit(6m)
  (tab, world) = (open_sea(), history.world_today(1))
  tab.click("Take a core")
  tab.scroll_by(css("canvas"), 0.0, 900.0)
  wait(200ms)
  from_surface = tab.texts(css(".true"))

  // This is just above the bedrock, in the middle of column 100.
  press_at(tab, 251, 477)
  marks = marks_in(Core(world.bed, Cell { x: 100, row: 0 }))
  expect marks[0].stuff == :red_ash and marks[0].true_year < 250
  expect tab.texts(css(".true"))
    == marks.map(mark => "{mark.true_year.with_commas()} {mark.stuff.label}")
  expect tab.texts(css(".true")) != from_surface
  expect tab.texts(css(".depth")) == ["40", "60", "80", "100", "120", "140", "160"]
}

test "a grain tells its date to the pointer, and shows it as a color" {
  set_time_limit(6m)
  (tab, world) = (open_sea(), history.world_today(1))
  column = world.bed.columns[100]
  row = (column.grains.find_where(grain => grain.stuff == :gold_ash) else panic("it fell")) + 1
  (place, year) = (vec2(100.5, F32(row) + 0.5), column.grains[row].year)
  pixel = pixel_of(world, place)
  tab.point_at(css("canvas"), F64(pixel.x), F64(pixel.y))
  wait(200ms)
  expect tab.texts(css(".label > *")) == [
    "A grain of gold ash",
    "fell {(2250 - year).with_commas()} years ago, in the year {year.with_commas()}",
    "Too deep to reach, unless the bed is worn down",
    "No animal has moved it",
  ]

  tab.point_at(css("canvas"), 250.0, 262.0)
  wait(200ms)
  expect tab.texts(css(".label small")) == ["Within the animals' reach"]

  // The gold ash fell in about 1,064, which is between the rainbow's blue and its purple.
  tab.click("Color by date")
  look(tab)
  expect tab.count(css(".label")) == 0 and tab.is_visible("Each turn of the rainbow is 600 years.")
  expect mostly(grains(tab, world, :gold_ash), c => c.b > c.r > c.g)
  expect mostly(grains(tab, world, :food), c => c.b > c.g > c.r)
}

// The colors of a few grains that this kind was the last to move, from under the worms.
fn last_moved_by(tab: BrowserTab, world: World, kind: Kind?) -> List<TestColor> {
  var colors = List<TestColor>()
  for x in 10..380 by 40 {
    row = world.bed.columns[x].grains[100..130].find_where(grain => grain.record.last == kind)
      else continue
    colors.push(color_of_place(tab, world, vec2(F32(x) + 0.5, F32(row + 100) + 0.5)))
  }

  colors
}

fn is_worm_green(color: TestColor) -> Bool { color.g > color.r + 60 and color.g > color.b }

test "each grain can be shown in the color of the kind that moved it last, or gray" {
  set_time_limit(6m)
  (tab, world) = (open_sea(), history.world_today(1))
  tab.click("Color by who stirred")
  look(tab)
  expect tab.texts(css(".legend li"))
    == ["Sea cucumbers", "Orange worms", "Green worms", "Pink worms", "No animal"]
  expect mostly(last_moved_by(tab, world, :cucumber), c => c.r > c.g > c.b + 50)
  expect mostly(last_moved_by(tab, world, :lifter), c => c.r > c.g + 70 and c.g < c.b + 40)
  expect mostly(last_moved_by(tab, world, :burier), is_worm_green)
  expect mostly(last_moved_by(tab, world, :rambler), c => c.r > c.g > 120 and c.b > c.g)
  expect mostly(grains(tab, world, :gold_ash), c => c.b < 120 and (c.r - c.b).abs() < 20)

  // Pink worms have moved this one furthest, but a green worm moved it last.
  expect is_worm_green(color_of_place(tab, world, vec2(77.5, 132.5)))
}

test "the two ways to color the grains turn each other off" {
  set_time_limit(6m)
  tab = open_sea()
  for (key, pressed, legends) in [
    ("w", [false, true], 1),
    ("d", [true, false], 1),
    ("w", [false, true], 1),
    ("w", [false, false], 0),
  ] {
    tab.press(key)
    expect ["Color by date", "Color by who stirred"].map(
      name => tab.attribute(name, "aria-pressed") == "true"
    ) == pressed
    expect tab.count(css(".legend")) == legends
  }
}

test "scrolling down finds the bedrock, and zooming in makes the layers thicker" {
  set_time_limit(6m)
  tab = open_sea()
  tab.scroll_by(css("canvas"), 0.0, 900.0)
  look(tab)
  rock = color_at(tab, 20, 580)
  expect rock.r + rock.g + rock.b < 160 and color_at(tab, 20, 462).r > 50

  tab.click("Show all")
  tab.click("Zoom in")
  tab.click("Zoom in")
  look(tab)
  expect colors_down(tab, 480, 160, 360).count(is_ash_blue) >= 6
}

test "the keys work the toolbar and the view, and open the field guide" {
  set_time_limit(6m)
  tab = open_sea()
  for key in ["2", "o", "d", "f", "p"] { tab.press(key) }
  expect tab.texts(css(".segmented [aria-pressed=true]")) == ["Shell"] and tab.is_visible("Restore")
  expect ["Color by date", "Fast forward", "Pause"].map(
    name => tab.attribute(name, "aria-pressed") == "true"
  ) == [true, true, false]

  tab.press("+")
  expect tab.is_enabled("Zoom out")
  tab.press("c")
  wait(200ms)
  expect tab.is_visible("What the geologist reads")
  tab.press("?")
  expect tab.count(css(".guide .entries li")) == 5 and tab.has_text(css(".guide"), "Drop a layer")
  expect tab.has_text(css(".guide"), "A finger that starts on the mud only reads")
  expect tab.has_text(css(".guide"), "Switch off all but the green worms")
  expect tab.has_text(css(".guide"), "Choose Stir, drag the ring through two layers")
  tab.click("Back to the sea")
  expect tab.count(css(".guide")) == 0
}

test "the world outlasts the loss of the GPU" {
  set_time_limit(6m)
  tab = open_sea()
  play_for(tab, 1s)
  tab.lose_gpu()
  wait(10s)
  look(tab)
  expect tab.has_text(css(".figures"), "Year 2,260")
  expect colors_down(tab, 480, 480, 548).any(is_ash_blue)
}

test "while the GPU is away, the viewer is told to wait, and not to find another browser" {
  set_time_limit(6m)
  tab = open_sea()
  for _ in 0..2 {
    tab.lose_gpu()
    wait(3s)
    expect tab.texts(css(".notice"))
      == ["The browser has paused its graphics. The sea will carry on when they're back."]
    wait(7s)
    expect tab.count(css(".notice")) == 0
  }
}

test "a browser that has no GPU is told so" {
  set_time_limit(2m)
  tab = open_tab("/")
  expect tab.is_visible("This page needs a browser that has WebGPU.")
}

test "scrolling up shows the top of a mound, with 20 rows of water over it" {
  set_time_limit(6m)
  tab = open_sea()
  tab.click("Cut off")
  tab.click("Pause")
  tab.point_at(css("canvas"), 1.0, 130.0)
  tab.pointer_down()
  wait(2m)
  tab.pointer_up()
  wait(3s)
  tab.click("Pause")
  tab.scroll_by(css("canvas"), 0.0, -900.0)

  // Twenty rows are 50 pixels, and the label shows just where there's a grain.
  for (y, is_grain) in [(48.0, false), (58.0, true)] {
    tab.point_at(css("canvas"), 1.0, y)
    wait(200ms)
    expect (y, tab.count(css(".label")) == 1) == (y, is_grain)
  }

  tab.hover("Pause")
  look(tab)
  expect mostly(colors_down(tab, 6, 100, 140), is_ash_gold)
}

test "the example in README.md gives its words, paused at once or after twenty seconds" {
  set_time_limit(6m)
  tab = open_sea(1280, 720, reduces_motion: false)
  wait(each(0s, 20s))
  for control in ["Pause", "Take a core"] { tab.click(control) }
  wait(200ms)
  expect tab.texts(css(".words p")) == ["All 9 events read in their true order."]

  tab.click("Next mix-up")
  wait(200ms)
  expect tab.texts(css(".words p")) == [
    "The white shell looks older than the violet ash, but it fell 30 years later, in 1,774.",
    "Green worms carried its deepest grain 20 rows down.",
  ]
}
