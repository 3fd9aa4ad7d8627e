import ./grain { Stuff }
import ./seabed { width }

// The most grains of this stuff that any one row has.
fn richest_row(world: World, stuff: Stuff) -> Int {
  counts = List.filled_by(
    200,
    row => world.bed.columns.count(column => column.grains.get(row)?.stuff == stuff),
  )
  counts.max() else 0
}

test "the past leaves ash that's crisp from the airless age, and smeared from the lively one" {
  set_time_limit(2m)
  world = world_today(1)
  expect world.year == present and world.oxygen.level == 100
  expect richest_row(world, :blue_ash) > width * 3 / 5
  expect 0 < richest_row(world, :violet_ash) < width * 2 / 5
}
