test "a second is ten years, however short the steps are" {
  var world = World(1)
  for _ in 0..603 { world.step(1.0 / 60.0) }
  expect world.year == 100
}

test "the bed builds up, and the view's level rises with it" {
  var world = World(1)
  world.pass_years(400)
  expect 18 < terrain.mean_height(world.bed) < 21 and 17 < world.level < 21
}
