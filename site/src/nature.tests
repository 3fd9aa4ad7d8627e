import shading { vec2 }

fn watch(edit nature: Nature, edit world: World, years: Size) {
  for _ in 0..years {
    world.pass_years(1)
    nature.take_its_course(edit world)
  }
}

test "layers fall by themselves, but wait for a viewer who is busy" {
  var nature = Nature(), world = World(1)
  world.drop_layer(:ash)
  watch(edit nature, edit world, 500)
  world.drop_layer(:shell)
  watch(edit nature, edit world, 270)
  expect world.chronicle.events.map(event => (event.last_year, event.material))
    == [(0, :ash), (260, :shell), (430, :ash), (500, :shell), (760, :food)]
}

test "a handful that joins one of nature's own falls makes it wait too" {
  var nature = Nature { turn: 3 }, world = World(1)
  world.drop_layer(:shell)
  delay = each(0, 20)
  watch(edit nature, edit world, 260 + delay)
  world.sprinkle(:ash, vec2(100, 60), 60)
  watch(edit nature, edit world, 270)
  expect world.chronicle.events.map(event => (event.last_year, event.material))
    == [(0, :shell), (260 + delay, :ash), (520 + delay, :shell)]
}
