import ./grain { Grain, Stuff }
import ./seabed { Cell, Seabed, width }

// Adds whole rows to a bed. Each grain's year is its row, and its shade tells its column.
pub fn add_rows(edit bed: Seabed, stuff: Stuff, rows: Size, event: Int? = none) {
  for x in 0..width {
    for _ in 0..rows {
      bed.settle(x, Grain { stuff, year: bed.columns[x].height(), shade: u8.wrap(x), event })
    }
  }
}

// A flat bed of mud, whose top `aired` rows have oxygen.
pub fn flat_bed(rows: Size, aired: Size = 0) -> Seabed {
  var bed = Seabed()
  add_rows(edit bed, :pale_mud, rows)
  for x in 0..width {
    for _ in 0..aired { bed.move_front_toward(Cell { x, row: 0 }) }
  }

  bed
}

pub fn count_in_bed(bed: Seabed, stuff: Stuff) -> Int {
  bed.columns.sum(column => column.grains.count(grain => grain.stuff == stuff))
}
