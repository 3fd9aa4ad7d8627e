import ./core { Core, mixups_among }
import ./grain { Stuff }
import ./seabed { Cell, width }

// The most grains of this stuff that any one row has.
fn richest_row(world: World, stuff: Stuff) -> Int {
  counts = List.filled_by(
    200,
    row => world.bed.columns.count(column => column.grains.get(row)?.stuff == stuff),
  )
  counts.max() else 0
}

test "the past leaves ash that's crisp from the airless age, and smeared from the lively one" {
  set_time_limit(2m)
  world = world_today(1)
  expect world.year == present and world.oxygen.level == 100
  expect richest_row(world, :blue_ash) > width * 3 / 5
  expect 0 < richest_row(world, :violet_ash) < width * 2 / 5
}

test "wherever a core is taken, it dates the airless age exactly, and somewhere it's misled" {
  set_time_limit(2m)
  world = world_today(1)
  readings = List.filled_by(38, k => Core(world.bed, Cell { x: k * 10 + 5, row: 999 }).marks())
  for marks in readings {
    still = marks.filter(mark => 700 < mark.true_year < 1200)
    expect still.map(mark => mark.stuff) == [:blue_ash, :pink_shell, :food, :gold_ash]
    expect still.all(mark => mark.apparent_year == mark.true_year)
  }

  expect readings.count(marks => not mixups_among(marks).is_empty()) >= 8
}
