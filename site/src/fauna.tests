import random
import ./chronicle { Material }
import ./grain { Grain }
import ./oxygen { Percent }
import ./stick
import ./terrain
import ./world { World }

test "each half of the bed has worms of every habit" {
  var world = World(1), seen = Set<(Habit, Bool)>()
  world.pass_years(300)
  for worm in world.fauna.worms.filter(worm => worm.presence == :feeding) {
    seen.add((worm.habit, worm.head.x < F32(seabed.width / 2)))
  }

  expect seen.size == 6
}

type Meddling = layer(Material) | heap(Material, x: u8) | oxygen(Percent)

fn meddle(edit world: World, meddling: Meddling) {
  match meddling {
    :layer(material) => world.drop_layer(material)
    :heap(material, x) => world.sprinkle(material, shading.vec2(F32(x) * 1.5, 0), 900)
    :oxygen(supply) => world.supply_oxygen(supply)
  }
}

fn meddle_at_random(edit world: World, edit rng: random.Rng) {
  material = rng.choice(Material.all) else panic("there are materials")
  choices: List<Meddling> = [
    :layer(material),
    :heap(material, u8(rng.below(256))),
    :oxygen(rng.below(3) * 50),
  ]
  meddle(edit world, rng.choice(choices) else panic("there are choices"))
}

// Every mineral grain in the bed or in a gut, without its record, in a fixed order.
fn minerals(bed: Seabed) -> List<Grain> {
  all = bed.columns.flat_map(column => column.grains)
    + bed.guts.flat_map(gut => gut.map(morsel => morsel.grain))
  all
    .filter(grain => grain.is_mineral())
    .map(grain => grain.as_fallen())
    .sorted_by(grain => (grain.year, grain.shade, Int(grain.stuff), grain.event else -1))
}

// All of the animals work the same bed at once here.
test "however the viewer meddles, the animals keep the rules" {
  set_time_limit(2m)
  seed = each(1..5)
  var world = World(seed), rng = random.new(seed)
  world.pass_years(300)
  for _ in 0..16 {
    meddle_at_random(edit world, edit rng)
    world.pass_years(40)

    var bed = copy world.bed, fauna = copy world.fauna
    for _ in 0..30 { fauna.step(edit bed, world.oxygen, 0.05) }
    expect minerals(bed) == minerals(world.bed)
    for x, column in world.bed.columns {
      expect bed.columns[x].grains[..column.front] == column.grains[..column.front]
    }

    for worm in fauna.worms.filter(worm => worm.presence != :away) {
      expect worm.head.y >= F32(bed.columns[terrain.column_at(worm.head.x)].front)
    }
  }

  world.supply_oxygen(0)
  world.pass_years(400)
  expect world.bed.guts.all(gut => gut.is_empty()) and world.fauna.feeding_count() == 0
}

// Bumps and new mounds add a few rows to the oxygen's 32. The most that has been seen is 42.
test "in an old sea, a front is never more than 42 rows under its column's top" {
  set_time_limit(2m)
  seed = each(1..3)
  var world = World(seed), rng = random.new(seed), deepest = 0
  for year in 0..7000 {
    if year % 100 == 0 { meddle_at_random(edit world, edit rng) }
    world.pass_years(1)
    for column in world.bed.columns { deepest = max(deepest, column.height() - column.front) }
  }

  expect world.level > 450 and 32 <= deepest <= 42
}

test "an animal that stays passes all that it has swallowed, even in thin oxygen" {
  set_time_limit(2m)
  var world = World(each(1..4))
  world.supply_oxygen(each(100, 40, 20))
  world.pass_years(600)
  expect world.bed.guts.any(gut => not gut.is_empty())
  expect still_swallowed(edit world, 500, (edit _) => {}) == 0 and world.fauna.feeding_count() > 0
}

// Lets time pass, and returns how many of the grains that were in a gut have never left it.
fn still_swallowed(edit world: World, years: Size, each_year: fn(edit World)) -> Int {
  var waiting = copy world.bed.guts
  for _ in 0..years {
    each_year(edit world)
    world.pass_years(1)
    for gut, edit meal in waiting { meal.retain(morsel => world.bed.guts[gut].has(morsel)) }
  }

  waiting.sum(gut => gut.size)
}

test "animals pass what they've swallowed, though the basin is full and its top has rotted" {
  var world = World(1, brim: 40)
  while world.level < 39 { world.pass_years(1) }
  for _ in 0..7 { world.drop_layer(:food) }
  world.pass_years(100)
  expect world.is_full() and world.bed.guts.any(gut => not gut.is_empty())
  expect still_swallowed(edit world, 800, (edit _) => {}) == 0
}

test "a worm whose tail is buried again and again still empties its gut, and leaves" {
  var world = World(1)
  world.pass_years(300)
  world.supply_oxygen(0)
  expect still_swallowed(edit world, 400, (edit sea) => sea.drop_layer(:ash)) == 0
  expect world.fauna.worms.all(worm => worm.presence is :departing | :away)
}

fn moves_by(kind: Kind, bed: Seabed) -> Int {
  bed.columns.sum(column => column.grains.sum(grain => grain.record.of(kind).moves))
    + bed.guts.sum(gut => gut.sum(morsel => morsel.grain.record.of(kind).moves))
}

// The other kinds go on working the same bed. There's no food, so no grain's record is digested.
test "once a kind is switched off, its only moves are of the grains that were inside it" {
  (kind, seed) = (each(Kind.cucumber, Kind.lifter, Kind.burier, Kind.rambler), each(1..4))
  var world = World(seed)
  world.pass_years(500)
  guts = if kind == :cucumber {
    world.fauna.cucumbers.map(cucumber => cucumber.gut)
  } else {
    world.fauna.worms.filter(worm => worm.habit.kind == kind).map(worm => worm.gut)
  }

  (before, inside) = (moves_by(kind, world.bed), guts.sum(gut => world.bed.guts[gut].size))
  world.switch_animals(kind, false)
  world.pass_years(300)
  expect inside > 0 and moves_by(kind, world.bed) == before + inside
  expect world.fauna.digging_count_of(kind) == 0
}

type Pause = Int where 10 <= it <= 100

test "whatever the viewer keeps doing, a swallowed grain is out within 800 years" (
  supply: Percent,
  habit: (Meddling, Meddling),
  pause: Pause,
  fills_up: Bool,
) {
  set_time_limit(2m)
  var world = World(1, brim: if fills_up { 30 } else { 5000 })
  world.supply_oxygen(supply)
  world.pass_years(300)
  left = still_swallowed(edit world, 800, (edit sea) => {
    if sea.year % pause == 0 {
      meddle(edit sea, habit.0)
      meddle(edit sea, habit.1)
    }
  })

  expect left == 0
}

test "however the oxygen comes and goes, every animal stays between the walls" (
  seed: u8,
  pauses: (Pause, Pause),
  low: Percent,
) {
  set_time_limit(2m)
  var world = World(seed)
  for _ in 0..15 {
    for (supply, years) in [(100, pauses.0), (low, pauses.1)] {
      world.supply_oxygen(supply)
      world.pass_years(years)
      expect world.fauna.cucumbers.all(cucumber => 0 <= cucumber.at.x <= F32(seabed.width))
      expect world.fauna.worms.all(worm => 0 <= worm.head.x <= F32(seabed.width))
    }
  }
}

test "the animals carry on in mud that's being stirred, and the airless layers stay as they were" {
  set_time_limit(2m)
  seed = each(1..3)
  var world = World(seed), rng = random.new(seed)
  world.pass_years(1000)
  for _ in 0..40 {
    before = world.bed
    from = seabed.Cell { x: rng.below(seabed.width), row: rng.below(70) }
    to = seabed.Cell { x: rng.below(seabed.width), row: rng.below(70) }
    world.stir_with_stick(stick.path_between(from, to))
    expect minerals(world.bed) == minerals(before)

    world.pass_years(1)
    for x, column in before.columns {
      expect world.bed.columns[x].grains[..column.front] == column.grains[..column.front]
    }
  }

  expect world.fauna.feeding_count() == 16
}
