import ./geologist/dating { marks_in }
import ./geologist/misreading { mixups_among }
import ./grain { Stuff }
import ./helpers { surface_core }
import ./record { Kind, unmoved }
import ./seabed { width }

// How many columns have all of their grains of this stuff within five rows.
fn crisp_columns(world: World, stuff: Stuff) -> Int {
  world.bed.columns.count(column => {
    lowest = column.grains.find_where(grain => grain.stuff == stuff) else return false
    not column.grains[lowest + 5..].any(grain => grain.stuff == stuff)
  })
}

test "the past leaves ash that's crisp from the airless age, and smeared from the lively one" {
  set_time_limit(2m)
  world = world_today(1)
  expect world.year == present and world.oxygen.level == 100
  expect crisp_columns(world, :gold_ash) > width * 9 / 10
  expect crisp_columns(world, :violet_ash) < width * 2 / 5
}

test "wherever a core is taken, it dates the airless age exactly, and somewhere it's misled" {
  set_time_limit(2m)
  world = world_today(1)
  readings = List.filled_by(38, k => marks_in(surface_core(world.bed, k * 10 + 5)))
  for marks in readings {
    still = marks.filter(mark => 700 < mark.true_year < 1200)
    expect still.map(mark => mark.stuff) == [:blue_ash, :pink_shell, :food, :gold_ash]
    expect still.all(mark => mark.apparent_year == mark.true_year)
  }

  expect readings.count(marks => not mixups_among(marks).is_empty()) >= 8
}

test "the opening sea is always the same, grain for grain" {
  set_time_limit(2m)
  var checksum = 0
  for column in world_today(1).bed.columns {
    for grain in column.grains {
      checksum = (checksum * 31 + grain.year * 4096 + Int(grain.stuff) * 256 + Int(grain.shade))
        % 1_000_000_007
    }
  }

  expect checksum == 81203510
}

test "the opening sea's grains have their records" {
  set_time_limit(2m)
  grains = world_today(1).bed.columns.flat_map(column => column.grains)
  expect grains.count(grain => grain.record == unmoved) == 42_713
  expect grains.count(grain => grain.record == unmoved and grain.stuff == :gold_ash) == 1536
  expect grains.count(grain => grain.stuff == :gold_ash) == 1536
  expect Kind.all.map(kind => grains.count(grain => grain.record.last == kind))
    == [1720, 4257, 7345, 8303]
}
