import ./helpers { count_in_bed, swaps_of_last_two }
import ./history
import ./seabed

test "a second is ten years, however short the steps are" {
  var world = World(1)
  for _ in 0..603 { world.step(1.0 / 60.0) }
  expect world.year == 100
}

test "the bed builds up, and the view's level rises with it" {
  var world = World(1)
  world.pass_years(400)
  swallowed_rows = F32(world.bed.guts.sum(gut => gut.size)) / F32(seabed.width)
  expect 19 < terrain.mean_height(world.bed) + swallowed_rows < 20
  expect (world.level - terrain.mean_height(world.bed)).abs() < 1
}

// How many grains lie on top of one that's more than a century younger.
fn inversions(world: World, from_row: Size) -> Int {
  var count = 0
  for column in world.bed.columns {
    for row in from_row + 1..column.height() {
      if column.grains[row].year < column.grains[row - 1].year - 100 { count += 1 }
    }
  }

  count
}

test "the animals stir the record" {
  var world = World(1)
  world.pass_years(1000)
  expect world.fauna.feeding_count() == 16 and inversions(world, 0) > 3 * seabed.width
}

test "cutting off the oxygen sends every animal away empty, and then the record is perfect" {
  var world = World(each(1..4))
  world.pass_years(700)
  world.supply_oxygen(0)
  world.pass_years(300)
  expect world.fauna.worms.all(worm => worm.presence == :away)
  expect world.fauna.cucumbers.all(cucumber => cucumber.presence == :away)
  expect world.bed.guts.all(gut => gut.is_empty())

  before = world.bed
  world.pass_years(300)
  for x, column in world.bed.columns {
    height = before.columns[x].height()
    expect column.grains[..height] == before.columns[x].grains
    expect column.grains[height..] == column.grains[height..].sorted_by(grain => grain.year)
  }

  world.supply_oxygen(100)
  world.pass_years(250)
  expect world.fauna.feeding_count() == 16
}

test "thin oxygen keeps fewer animals" {
  var world = World(1)
  world.supply_oxygen(30)
  world.pass_years(400)
  expect world.fauna.feeding_count() == 9
}

test "sea cucumbers seldom stand in the same place" {
  var world = World(1), crowded_years = 0
  world.pass_years(200)
  for _ in 0..1000 {
    world.pass_years(1)
    places = world.fauna.cucumbers[..3].map(cucumber => cucumber.at.x).sorted_by(x => x)
    if min(places[1] - places[0], places[2] - places[1]) < 25 { crowded_years += 1 }
  }

  expect crowded_years < 50
}

test "a feast brings more animals, which eat it" {
  var world = World(1)
  world.pass_years(200)
  world.drop_layer(:food)
  world.pass_years(200)
  expect world.fauna.feeding_count() > 22
  world.pass_years(400)
  expect count_in_bed(world.bed, :food) < seabed.width
}

test "nothing more falls into a full basin" {
  var world = World(1, brim: 10)
  world.pass_years(500)
  world.drop_layer(:ash)
  world.sprinkle(:shell, shading.vec2(100, 50), 10)
  expect world.is_full() and world.snow.flakes.is_empty() and world.level < 16
}

test "the usual basin is full at 5,000 rows, and not before" {
  expect not World { ..World(1), level: 4999 }.is_full()
  expect World { ..World(1), level: 5000 }.is_full()
}

test "the water only holds so many layers at once, and the animals dig their way out" {
  var world = World(1)
  world.pass_years(300)
  for _ in 0..500 { world.drop_layer(:ash) }
  expect world.chronicle.events.size == 7

  world.pass_years(100)
  expect world.fauna.feeding_count() == 16
  expect world.fauna.cucumbers[..3].all(cucumber => (cucumber.at.y - world.level).abs() < 10)
}

test "in an old sea, a handful is still dated with the years in which it lands" {
  set_time_limit(2m)
  var world = World(1)
  world.pass_years(5000)
  world.sprinkle(:shell, shading.vec2(100, world.level + 60), 200)
  world.pass_years(40)
  grains = world.bed.columns.flat_map(column => column.grains)
    + world.bed.guts.flat_map(gut => gut.map(morsel => morsel.grain))
  shells = grains.filter(grain => grain.stuff == :white_shell)
  expect shells.size == 200 and shells.all(grain => 5010 < grain.year < 5030)
}

fn is_in_water(flake: snow.Flake, bed: Seabed) -> Bool {
  flake.at.y > F32(bed.columns[terrain.column_at(flake.at.x)].height())
}

test "a layer begins above a mound that has been poured against a wall" {
  set_time_limit(2m)
  var world = history.world_today(1)
  world.supply_oxygen(0)
  for _ in 0..1200 {
    world.sprinkle(:ash, shading.vec2(0, world.level + 60), 24)
    world.pass_years(1)
  }

  expect 110 < F32(world.bed.columns[0].height()) - world.level < 130

  sinking = world.snow.flakes.size
  world.drop_layer(:ash)
  expect world.snow.flakes[sinking..].count(flake => is_in_water(flake, world.bed))
    == 4 * seabed.width
}

// A calm sea whose bed has these towers on it, each ten columns wide.
fn sea_with_towers(towers: [(seabed.ColumnId, u8)]) -> World {
  var bed = Seabed()
  for (left, rows) in towers {
    for x in left..min(left + 10, seabed.width) {
      for _ in 0..Int(rows) { bed.settle(x, Grain { stuff: :pale_mud, year: 0 }) }
    }
  }

  World { ..World(1), bed, level: terrain.mean_height(bed) }
}

test "whatever the bed's shape, a layer and the everyday mud are seen to fall before they land" (
  towers: List<(seabed.ColumnId, u8)>,
  material: Material,
) {
  set_time_limit(2m)
  var world = sea_with_towers(towers)
  world.drop_layer(material)
  expect world.snow.flakes.all(flake => is_in_water(flake, world.bed))

  // A year sheds 23 flakes of mud.
  world.pass_years(1)
  expect world.snow.flakes.size == material.layer_rows * seabed.width + 23
}

fn head_counts(world: World) -> List<Int> {
  Kind.all.map(kind => world.fauna.digging_count_of(kind))
}

fn have_green_worms_gone(world: World) -> Bool {
  world.fauna.worms.all(
    worm => worm.habit != :burier
      or (worm.presence == :away and world.bed.guts[worm.gut].is_empty())
  )
}

test "a kind that's switched off leaves, and only its switch brings it back" {
  set_time_limit(2m)
  var world = history.world_today(1)
  expect head_counts(world) == [3, 4, 5, 4] and world.fauna.digging_count() == 16

  world.switch_animals(:burier, false)
  world.pass_years(200)
  expect have_green_worms_gone(world) and head_counts(world) == [3, 4, 0, 4]

  var crowd = 0
  for _ in 0..8 {
    world.drop_layer(:food)
    world.pass_years(50)
    crowd = max(crowd, world.fauna.digging_count())
    expect have_green_worms_gone(world) and head_counts(world).sum() == world.fauna.digging_count()
  }

  expect crowd > 11
  for supply in [0, 100] {
    world.supply_oxygen(supply)
    world.pass_years(300)
    expect have_green_worms_gone(world) and (world.fauna.digging_count() > 0) == (supply > 0)
  }

  world.switch_animals(:burier, true)
  world.pass_years(200)
  expect world.fauna.digging_count_of(:burier) >= 5
}

test "a kind that's switched on again while it's leaving comes back" {
  var world = World(1)
  world.pass_years(300)
  (kind, years_off) = (each(Kind.cucumber, Kind.lifter, Kind.burier, Kind.rambler), each(5, 40, 90))
  world.switch_animals(kind, false)
  world.pass_years(years_off)
  world.switch_animals(kind, true)
  world.pass_years(200)
  expect world.fauna.feeding_count() == 16 and head_counts(world) == [3, 4, 5, 4]
}

// Ash and then shell fall on the opening sea, long after all but these kinds were switched off.
fn experiment_with(kinds: [Kind]) -> World {
  var world = history.world_today(1)
  for kind in Kind.all { world.switch_animals(kind, kinds.has(kind)) }
  world.pass_years(200)
  world.drop_layer(:ash)
  world.pass_years(30)
  world.drop_layer(:shell)
  world.pass_years(600)
  world
}

fn movers_of_new_grains(world: World) -> List<Kind> {
  grains = world.bed.columns.flat_map(column => column.grains).filter(grain => grain.year > 2450)
  Kind.all.filter(kind => grains.any(grain => grain.record.of(kind).moves > 0))
}

test "green worms alone swap two layers, and no other kind is in the new grains' records" {
  set_time_limit(2m)
  world = experiment_with([:burier])
  expect movers_of_new_grains(world) == [:burier] and not swaps_of_last_two(world).is_empty()
}

test "with every kind switched off, no new grain is moved, and no core swaps the two layers" {
  set_time_limit(2m)
  world = experiment_with([])
  expect movers_of_new_grains(world).is_empty() and swaps_of_last_two(world).is_empty()
  expect world.fauna.digging_count() == 0 and not world.is_still()
}
