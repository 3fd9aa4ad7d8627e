import shading
import ./grain { Grain, Stuff }
import ./history
import ./seabed { Cell, Seabed, width }
import ./world { World }

// Adds whole rows to a bed. Each grain's year is its row, and its shade tells its column.
pub fn add_rows(edit bed: Seabed, stuff: Stuff, rows: Size, event: Int? = none) {
  for x in 0..width {
    for _ in 0..rows {
      bed.settle(x, Grain { stuff, year: bed.columns[x].height(), shade: u8.wrap(x), event })
    }
  }
}

// A flat bed of mud, whose top `aired` rows have oxygen.
pub fn flat_bed(rows: Size, aired: Size = 0) -> Seabed {
  var bed = Seabed()
  add_rows(edit bed, :pale_mud, rows)
  for x in 0..width {
    for _ in 0..aired { bed.move_front_toward(Cell { x, row: 0 }) }
  }

  bed
}

pub fn count_in_bed(bed: Seabed, stuff: Stuff) -> Int {
  bed.columns.sum(column => column.grains.count(grain => grain.stuff == stuff))
}

// The opening sea, after two minutes of pouring ash at x with the oxygen cut off.
pub fn sea_with_mound(x: F32) -> World {
  var world = history.world_today(1)
  world.supply_oxygen(0)
  for _ in 0..1200 {
    world.sprinkle(:ash, shading.vec2(x, world.level + 60), 24)
    world.pass_years(1)
  }

  world
}
