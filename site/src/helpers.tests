import ./core { Core }
import ./geologist/dating { marks_in }
import ./geologist/misreading { mixups_among }
import ./grain { Grain, Stuff }
import ./seabed { Cell, ColumnId, Seabed, width }
import ./world { World }

// Adds whole rows to a bed. Each grain's year is its row, and its shade tells its column.
pub fn add_rows(edit bed: Seabed, stuff: Stuff, rows: Size, event: Int? = none) {
  for x in 0..width {
    for _ in 0..rows {
      bed.settle(x, Grain { stuff, year: bed.columns[x].height(), shade: u8.wrap(x), event })
    }
  }
}

// A flat bed of mud, whose top `aired` rows have oxygen.
pub fn flat_bed(rows: Size, aired: Size = 0) -> Seabed {
  var bed = Seabed()
  add_rows(edit bed, :pale_mud, rows)
  for x in 0..width {
    for _ in 0..aired { bed.move_front_toward(Cell { x, row: 0 }) }
  }

  bed
}

// Red ash fell in the years 10 and 11, and white shell in 16 and 17. The bed is 20 rows deep.
pub fn layered_bed() -> Seabed {
  var bed = flat_bed(10)
  add_rows(edit bed, :red_ash, 2, event: 0)
  add_rows(edit bed, :pale_mud, 4)
  add_rows(edit bed, :white_shell, 2, event: 1)
  add_rows(edit bed, :pale_mud, 2)
  for _ in 0..20 { bed.move_front_toward(Cell { x: 50, row: 0 }) }
  bed
}

pub fn count_in_bed(bed: Seabed, stuff: Stuff) -> Int {
  bed.columns.sum(column => column.grains.count(grain => grain.stuff == stuff))
}

// A core that's aimed at the water runs down from the surface. No test's bed is this high.
const row_in_the_water = 999

pub fn surface_core(bed: Seabed, middle: ColumnId) -> Core {
  Core(bed, Cell { x: middle, row: row_in_the_water })
}

// The columns where a core reads the last two events the wrong way round.
pub fn swaps_of_last_two(world: World) -> List<Int> {
  first = world.chronicle.events.size - 2
  List.filled_by(width, x => x).filter(x => {
    marks = marks_in(surface_core(world.bed, x))
    mixups_among(marks).any(pair => (pair.earlier.event, pair.later.event) == (first, first + 1))
  })
}
